// Tells what came of a strike.
import ../rules/day { Move }
import ../rules/notes { Chord }
import ../rules/strikes { Disturbance, Strike }
import ../rules/villagers { Signal, alarm_raised_by }
import ./lines { deed }
import ./phrases { capitalized, listed, strokes_in_words }

// What a move's button is called.
pub fn move_in_words(move: Move) -> Text {
  match move {
    :walk(to) => "Hop to the {to.label}"
    :strike(thing, strokes) => capitalized("{strokes_in_words(strokes)} on the {thing.label}")
    :rest => "Lie still for an hour"
    :stay_for_good => "Stay for good"
  }
}

pub fn headline(strike: Strike) -> Text { move_in_words(:strike(strike.thing, strike.strokes)) }

pub fn clue(strike: Strike, memory: Chord) -> Text {
  if strike.notes == memory.notes() { return "Every note is yours. This is the chord." }
  shared = strike.notes.filter(note => memory.notes().has(note))
  if shared.is_empty() { return "Nothing in you answers." }
  "Something in you hums along with {listed(shared.map(note => Text(note.label)))}."
}

pub fn whose_alarm(signal: Signal) -> Text {
  alarm = alarm_raised_by(signal) else panic("only an alarm can cause a wave")
  "{signal.who.label}'s {alarm.name}"
}

pub fn account(strike: Strike, disturbance: Disturbance) -> Text {
  (wave, signal) = (strike.waves[disturbance.wave], disturbance.signal)
  sound = if wave.cause is some(cause) { whose_alarm(cause.signal) } else { "it" }
  (who, meaning) = (signal.who.label, signal.meaning.label)
  is_renewed = strike.is_renewal(disturbance)
  if alarm_raised_by(signal) is some(alarm) {
    if is_renewed and strike.is_passed_on(disturbance) {
      return "{who} heard {sound}, was surer than ever of {meaning}, and sounded the {alarm.name} again."
    }

    // The deed would say that they had raised it.
    if not is_renewed and not strike.is_passed_on(disturbance) {
      return "{who} took {sound} for {meaning}, but didn't get to pass the word on."
    }
  }

  if is_renewed {
    return "{who} heard {sound}, and was surer than ever of {meaning}."
  }

  "{who} took {sound} for {meaning}, and {deed(signal)}."
}

fn alarms_behind(strike: Strike, disturbance: Disturbance) -> Text {
  listed(strike.chain_to(disturbance.wave).map(whose_alarm))
}

// This is empty if they heard the strike itself.
pub fn by_way_of(strike: Strike, disturbance: Disturbance) -> Text {
  alarms = alarms_behind(strike, disturbance)
  if alarms.is_empty() { "" } else { ", by way of {alarms}" }
}

pub fn blame(strike: Strike, disturbance: Disturbance) -> Text {
  first = strike.beginning(disturbance)
  rest: Text = if first != disturbance.strike {
    ", renewed by strike {disturbance.strike}{by_way_of(strike, disturbance)}"
  } else if strike.is_renewal(disturbance) {
    // Only an alarm can renew an errand within the strike that began it.
    ", renewed by way of {alarms_behind(strike, disturbance)}"
  } else {
    by_way_of(strike, disturbance)
  }

  "Begun by strike {first}{rest}"
}
