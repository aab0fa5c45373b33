import ./casting { cast_bells }
import ./day { Move, play_all, way_home }
import ./model { Model, Outcome, model_after, wander }

// Most tests use these.
pub const usual_dares = Dares {
  muddle: [:wren_wolf, :bram_fire, :osk_flood],
  rumor: Rumor { alarm: :horn, errand: :bram_dinner },
  secret: :marta_funeral,
}

fn standings(moves: [Move], dares: Dares = usual_dares) -> List<Standing> {
  day = play_all(cast_bells(1), moves)
  dares.each().map(dare => dare.standing(day))
}

const wolf_cry = Move.strike(:horseshoe, 4)
const round_trip: List<Move> = [:walk(:ditch), :walk(:forge)]

test "a muddle isn't won if an errand runs out just as the strike ends" {
  start: List<Move> = [wolf_cry, :walk(:forge)]
  expect standings(start + round_trip + round_trip + [:strike(:barrel, 5)]) == [:open, :open, :open]
  expect standings(start + round_trip + [:strike(:barrel, 5)])[0] == :won(2)
  expect standings(start + round_trip + [:strike(:barrel, 5), :rest])[0] == :won(2)
}

test "a muddle isn't won by errands that are only under way for a moment" {
  expect standings([:walk(:inn), :strike(:soup_pot, 2), :walk(:forge), :strike(:anvil, 5)])[0]
    == :open
}

test "a rumor is won by beginning its errand, and not by renewing it" {
  dares = Dares { ..usual_dares, rumor: Rumor { alarm: :whistle, errand: :marta_wedding } }
  renewal: List<Move> = [:strike(:churn, 4), wolf_cry]
  expect standings(renewal, dares: dares)[1] == :open
  expect standings(renewal + [:rest, wolf_cry], dares: dares)[1] == :won(3)
}

test "a secret is lost however briefly it's believed" {
  lost = Standing.lost(Disturbance { strike: 1, wave: 0, signal: :marta_funeral })
  expect standings([:walk(:forge), :strike(:barrel, 1)]) == [:open, :open, lost]
}

test "the clapper's own bell can lose the secret" {
  expect standings(way_home) == [:not_won, :not_won, :kept]
  expect standings(way_home, dares: Dares { ..usual_dares, secret: :hob_dinner })[2]
    == :lost(Disturbance { strike: 3, wave: 0, signal: :hob_dinner })
}

// Every rumor and secret that can be written down, and muddles of errands that the day has seen.
fn dares_to_try(model: Model) -> List<Dare> {
  var dares = Signal.all.map(signal => Dare.secret(signal))
  for alarm in Alarm.all {
    dares.append(Signal.all.map(errand => Dare.rumor(Rumor { alarm, errand })))
  }

  seen = model.story.flat_map(chapter => chapter.reactions.map(one => one.signal))
  for i in 2..seen.size by 3 { dares.push(:muddle([seen[i - 2], seen[i - 1], seen[i]])) }

  dares
}

fn outcome_of(standing: Standing, day: Day) -> Outcome {
  match standing {
    :open => :open
    :won(strike) => :won(strike)
    :lost(by) => :lost(by.strike, day.strikes[by.strike - 1].chain_to(by.wave))
    :kept => :kept
    :not_won => :not_won
  }
}

test "after a long day, any dare stands as it does in the model" (seed: Int) {
  set_time_limit(120s)
  tuning = cast_bells(seed)
  moves = wander(tuning, seed, 80)
  (day, model) = (play_all(tuning, moves), model_after(tuning, moves))
  for dare in dares_to_try(model) {
    expect outcome_of(dare.standing(day), day) == model.outcome(dare)
  }
}
