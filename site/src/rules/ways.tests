import ./bells { Bell }
import ./casting { cast_bells }
import ./dares { Rumor, usual_dares }
import ./model { Model }
import ./notes { all_chords }

// The model's own verdict on a way to win.
pub fn expect_to_win(way: List<Move>?, dares: Dares, tuning: Tuning) {
  moves = way else panic("no way was found")
  expect moves.size <= 40 and moves.last() == :stay_for_good
  var model = Model { tuning }
  for move in moves {
    earlier = model.time
    expect not model.is_over
    model.play(move)
    expect model.time > earlier or model.is_over
  }

  expect dares.each().map(dare => model.outcome(dare)) is [:won(_), :won(_), :kept]
}

// Each of the five bells as home, with each of the 81 chords.
pub fn every_tuning() -> List<Tuning> {
  chords = all_chords()
  chords.flat_map(memory => Bell.all.map(home => Tuning(memory, home, chords)))
}

test "the usual dares can be won, whichever bell is home and whatever its chord" {
  trips = Trips(usual_dares, all_outings(2))
  for tuning in every_tuning() { expect_to_win(trips.way_home(tuning), usual_dares, tuning) }
}

test "a way is found for dares that weren't drawn, even one that needs a longer outing" {
  set_time_limit(120s)
  dares = each(
    Dares { ..usual_dares, rumor: Rumor { alarm: :whistle, errand: :marta_wedding } },
    Dares { ..usual_dares, secret: :marta_wedding },
  )
  expect_to_win(way_to_win(dares, cast_bells(1)), dares, cast_bells(1))
}

test "no way is offered for dares that can't be won" {
  set_time_limit(120s)

  // Tam blows his horn only for a storm.
  expect way_to_win(Dares { ..usual_dares, secret: :tam_storm }, cast_bells(1)) is none
}

// These win the usual dares, if home is the chapel.
pub const winning_moves: List<Move> = [
  :strike(:horseshoe, 4), :walk(:forge), :strike(:barrel, 5), :strike(:anvil, 3), :walk(:pasture),
  :strike(:trough, 1), :walk(:quarry), :walk(:mill), :strike(:scoop, 1), :strike(:wheel, 1),
  :walk(:chapel), :strike(:chapel_bell, 1), :stay_for_good,
]

test "a way doesn't count if it's too long, has a refused move, or stops short" {
  tuning = cast_bells(1)
  expect wins(List.filled(27, Move.rest) + winning_moves, usual_dares, tuning)
  expect not wins(List.filled(28, Move.rest) + winning_moves, usual_dares, tuning)
  expect not wins([Move.walk(:abbey)] + winning_moves, usual_dares, tuning)
  expect not wins(winning_moves[..12], usual_dares, tuning)
  expect not wins(winning_moves, Dares { ..usual_dares, secret: :tam_wolf }, tuning)
}

test "a way has no move that could be left out" {
  tuning = cast_bells(each(0..5))
  moves = way_to_win(usual_dares, tuning) else panic("no way was found")
  for i in 0..moves.size {
    expect not wins(moves[..i] + moves[i + 1..], usual_dares, tuning)
  }
}
