import ./model { Model }
import ./villagers { alarm_raised_by }

test "each outing is allowed, does what it says and leaves the valley quiet, in the model" {
  set_time_limit(120s)
  for outing in all_outings(2) {
    for (to, moves) in outing.endings {
      var model = Model { tuning: cast_bells(7), stop: outing.from }
      for move in moves {
        earlier = model.time
        model.play(move)
        expect model.time > earlier
      }

      expect model.stop == to and Villager.all.all(villager => model.errand(villager) is none)
      reactions = model.story.flat_map(chapter => chapter.reactions)
      expect outing.stir == Stir {
        strike_count: model.story.size,
        taken: reactions.map(one => one.signal),
        rumors: reactions.filter(one => not one.is_renewed).filter_map(one => {
          alarm = try alarm_raised_by(try one.by_way_of.last())
          some(Rumor { alarm, errand: one.signal })
        }),
        at_once: model.aftermaths.last() else [],
      }
    }
  }
}

test "outings lead from every stop to every other" {
  outings = all_outings(2)
  for start in Stop.all {
    var reached = Set.of([start])
    for _ in Stop.all {
      for outing in outings {
        if not reached.has(outing.from) { continue }
        for (to, _) in outing.endings { reached.add(to) }
      }
    }

    expect reached.size == Stop.all.size
  }
}
