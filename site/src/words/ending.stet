// Sums up a finished day.
import ../rules/dares { Dares }
import ../rules/day { Day }
import ../rules/villagers { Meaning, Signal, Villager }
import ./challenges { challenge, score, standing_in_words }
import ./chronicle { account, blame, headline }
import ./phrases { clock_time, listed }

// Each errand counts once, however often it was renewed.
fn signals_taken(day: Day) -> List<Signal> {
  day.strikes
    .flat_map(strike => strike.disturbances().filter(one => not strike.is_renewal(one)))
    .map(disturbance => disturbance.signal)
}

pub fn arrival(day: Day) -> Text {
  "At {clock_time(day.time)} the {day.tuning.home.name} bell had its tongue back, and the valley had some explaining to do."
}

fn counted(meaning: Meaning, count: Int) -> Text {
  count.with_noun(meaning.name, if meaning == :wolf { "wolves" } else { "{meaning.name}s" })
}

pub fn reckoning(day: Day) -> Text {
  taken = signals_taken(day)
  var reports = List<Text>()
  for meaning in Meaning.all {
    count = taken.count(signal => signal.meaning == meaning)
    if count > 0 { reports.push(counted(meaning, count)) }
  }

  spared = Villager.all.filter(villager => not taken.any(signal => signal.who == villager))
  names = listed(spared.map(villager => Text(villager.label)))
  peace = if spared.is_empty() { "Nobody was spared." } else { "{names} had a quiet day." }
  "There were reports of {listed(reports)}. It was all you. {peace}"
}

// The whole ending as plain text, to send to a friend.
pub fn tale(day: Day, dares: Dares? = none) -> Text {
  var lines: List<Text> = ["A Clapper Without a Bell", "", arrival(day), reckoning(day)]
  if dares is some(three) {
    lines.push("\n{score(three, day)}")
    for dare in three.each() {
      lines.push("- {challenge(dare)} ({standing_in_words(dare.standing(day), day)})")
    }
  }

  for strike in day.strikes {
    lines.push("\nStrike {strike.number}, {clock_time(strike.time)}: {headline(strike)}")
    if strike.disturbances().is_empty() { lines.push("Nobody heard it.") }
    for disturbance in strike.disturbances() {
      lines.push("- {account(strike, disturbance)} ({blame(strike, disturbance)})")
    }
  }

  lines.join("\n")
}
