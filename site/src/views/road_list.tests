import ../rules/errands { Errand }
import ../rules/villagers { Signal, Villager, road_closed_by, road_opened_by }

// Each villager is at their post, or on one of their errands until one of a few times, so that some
// tie.
fn errands_from(choices: [u8]) -> List<Errand> {
  Villager.all.filter_map(villager => {
    choice = Int(choices[Int(villager)])
    signal = try villager.signals().get(choice % 4)
    some(Errand { signal, until: 430 + 10 * (choice / 4 % 3), begun_by: 1 })
  })
}

test "a shut road gives every reason, in order, and no others" (choices: [u8; 10]) {
  busy = errands_from(choices)
  errands = Errands { by_villager: Map.of(busy, errand => (errand.signal.who, errand)) }
  for road in Road.all {
    var reasons = List<Text>()
    if road.obstacle is some(obstacle) and not busy.any(one => road_opened_by(one.signal) == road) {
      reasons.push("{obstacle} {hint_for(road)}")
    }

    for (until, time) in [(430, "7:10 am"), (440, "7:20 am"), (450, "7:30 am")] {
      for errand in busy.filter(one => one.until == until and road_closed_by(one.signal) == road) {
        (who, meaning) = (errand.signal.who.label, errand.signal.meaning.label)
        reasons.push("{who} is blocking {road.label} until {time}, on account of {meaning}.")
      }
    }

    line = condition(road, errands)
    expect line.contains(" is open") == reasons.is_empty()
    if not reasons.is_empty() { expect line == reasons.join(" ") }
  }
}
