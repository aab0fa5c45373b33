// Puts dares, and how they stand, into words.
import ../rules/dares { Dare, Dares, Muddle, Standing }
import ../rules/day { Day }
import ../rules/errands { Errands }
import ./chronicle { by_way_of, whose_alarm }
import ./phrases { clock_time, listed }

pub table kind_of(dare: Dare) -> Str {
  :muddle(_) => "muddle"
  :rumor(_)  => "rumor"
  :secret(_) => "secret"
}

pub fn challenge(dare: Dare) -> Text {
  match dare {
    :muddle([first, second, third]) => "Have {first.who.label} expect {first.meaning.label}, {second.who.label} {second.meaning.label} "
      + "and {third.who.label} {third.meaning.label}, all at once."
    :rumor(rumor) => {
      (who, meaning) = (rumor.errand.who.label, rumor.errand.meaning.label)
      "Have {who} take {whose_alarm(rumor.alarm.raised_for())} for {meaning}."
    }
    :secret(signal) => "Never let {signal.who.label} expect {signal.meaning.label}."
  }
}

pub fn standing_in_words(standing: Standing, day: Day) -> Text {
  match standing {
    :open => "Open"
    :won(strike) => "Won by strike {strike}"
    :lost(by) => "Lost by strike {by.strike}{by_way_of(day.strikes[by.strike - 1], by)}"
    :kept => "Kept"
    :not_won => "Not won"
  }
}

pub fn score(dares: Dares, day: Day) -> Text { "You won {dares.count_won(day)} of 3 dares." }

// Who's on their errand, if anyone is, with the soonest to leave it first.
pub fn progress(muddle: Muddle, errands: Errands) -> Text? {
  running = muddle.filter(one => errands.is_running(one)).filter_map(one => errands.of(one.who))
  if running.is_empty() { return none }
  spells = running
    .sorted_by(errand => errand.until)
    .map(errand => "{errand.signal.who.label} until {clock_time(errand.until)}")
  "So far: {listed(spells)}."
}
