import ./casting { cast_bells }
import ./errands { Errand }
import ./model { Model, chapter_of }

fn in_quiet_valley(thing: Thing, strokes: Strokes) -> Strike {
  Strike(7, 360, thing, strokes, cast_bells(1), Errands {}, 420)
}

test "one tap on a barrel reaches the ferryman, by way of a horn and a gong" {
  strike = in_quiet_valley(:barrel, 1)
  expect strike.waves.map(wave => wave.reactions) == [
    [:marta_funeral, :bram_dinner, :tam_storm],
    [:marta_dinner, :quill_storm, :ives_dinner],
    [:bram_dinner, :osk_flood],
  ]
  expect strike.chain_to(0).is_empty() and strike.chain_to(2) == [:tam_storm, :marta_dinner]
  expect strike.disturbances().size == 8
  expect strike.disturbances().last() == Disturbance { strike: 7, wave: 2, signal: :osk_flood }
  expect strike.outcome().is_running(:osk_flood) and strike.outcome().is_running(:tam_storm)
}

test "two alarms that one strike sets off aren't blamed on each other" {
  strike = in_quiet_valley(:barrel, 2)
  expect strike.chain_to(1) == [:marta_dinner] and strike.chain_to(2) == [:tam_storm]
}

test "nobody reacts to their own alarm" {
  expect in_quiet_valley(:horseshoe, 5).waves[1].reactions == [:marta_wedding, :bram_wedding]
}

test "someone who changes their mind before their turn raises no alarm" {
  // Hob's rattle sends Sister Agnes off to a wedding before she can ring for dinner.
  expect in_quiet_valley(:crowbar, 1).waves.map(wave => wave.reactions)
    == [[:hob_fire, :agnes_dinner], [:osk_wedding, :agnes_wedding]]
}

// No strike does this with today's tables, so each signal is sounded right in Marta's ear.
test "an alarm is blamed on what roused its maker, and not on something they'd since dismissed" {
  var waves = List<Wave>(), errands = Errands {}
  for signal in [Signal.marta_dinner, Signal.marta_wedding, Signal.marta_dinner] {
    sound = Sound { call: signal.call, from: errands.position(:marta), reach: 0 }
    waves.push(Wave(sound, none, errands, 1, 430))
    errands = waves[waves.size - 1].after
  }

  expect next_alarm(waves)?.0 == Cause { wave: 2, signal: :marta_dinner }
}

test "an alarm from an earlier strike isn't raised again" {
  errands = in_quiet_valley(:trough, 2).outcome()
  expect Strike(8, 370, :slab, 1, cast_bells(1), errands, 430).waves.size == 1
}

test "wherever people stand, each strike spreads as in the model" (seed: Int, busy: List<Signal>) {
  tuning = cast_bells(seed)
  errands = Errands {
    by_villager: Map.of(busy, signal => (signal.who, Errand { signal, until: 420, begun_by: 1 })),
  }

  heard = Map.of(busy, signal => (signal.who, (signal, 350)))
  for thing in Thing.all {
    for strokes in 1..=5 {
      var expected = Model { tuning, stop: thing.stop, heard }
      expected.play(:strike(thing, strokes))
      expect chapter_of(Strike(2, 360, thing, strokes, tuning, errands, 430)) == expected.story[0]
    }
  }
}
