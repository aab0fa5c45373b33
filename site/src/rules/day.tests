import ./casting { cast_bells }
import ./model { Model, chapter_of, wander }
import ./things { things_at }
import ./valley { Road }
import ./villagers { Signal, Villager }

fn after(moves: [Move]) -> Day { play_all(cast_bells(1), moves) }

test "a move that isn't possible takes no time" {
  day = after([:walk(:orchard), :walk(:abbey), :walk(:ditch), :strike(:anvil, 1), :stay_for_good])
  expect day.time == 360 and day.stop == :ditch and day.strikes.is_empty() and not day.is_over
}

test "an errand holds a road open for six moves" {
  var day = after([
    :strike(:horseshoe, 1), :walk(:inn), :walk(:forge), :walk(:ditch), :walk(:inn), :walk(:ditch),
  ])
  expect day.time == 420 and day.allows(:walk(:orchard))
  day.play(:walk(:orchard))
  expect day.stop == :orchard and not day.allows(:walk(:ditch))
}

// The walks come first. Bells are left out, since their pitch differs from game to game.
fn sure_moves(day: Day) -> List<Move> {
  var moves = Stop.all.map(stop => Move.walk(stop)).filter(move => day.allows(move))
  for thing in things_at(day.stop) {
    if thing.tone is :bell(_) { continue }
    for strokes in 1..=5 { moves.push(:strike(thing, strokes)) }
  }

  moves
}

fn route_within(day: Day, goal: Stop, limit: Int) -> List<Move>? {
  if day.stop == goal { return [] }
  if limit == 0 { return none }
  for move in sure_moves(day) {
    var next = day
    next.play(move)
    if route_within(next, goal, limit - 1) is some(rest) { return [move] + rest }
  }

  none
}

// This leads from the Ditch to the chapel and rings its bell, once the valley is quiet.
pub const way_to_ring_chapel: List<Move> = [
  :walk(:inn), :strike(:copper_pan, 3), :walk(:mill), :strike(:wheel, 1), :walk(:chapel),
  :strike(:chapel_bell, 1),
]

// With seed 1, the chapel is home.
pub const way_home: List<Move> = way_to_ring_chapel + [:stay_for_good]

const to_pasture: List<Move> = [:walk(:forge), :strike(:anvil, 3), :walk(:pasture)]
const to_mill: List<Move> = [:walk(:inn), :strike(:copper_pan, 4), :walk(:mill)]

// A way from the ditch to each bell, as it's meant to be found.
fn way_to(bell: Thing) -> List<Move> {
  match bell {
    :hermitage_bell => to_pasture + [:strike(:trough, 2), :walk(:hermitage)]
    :tower_bell => to_pasture + [:strike(:shears, 5), :strike(:shears, 1), :walk(:tower)]
    :abbey_bell =>
      to_mill + [:walk(:quarry), :strike(:crowbar, 4), :strike(:slab, 1), :walk(:abbey)]
    :chapel_bell => to_mill + [:strike(:wheel, 1), :walk(:chapel)]
    else => [
      :walk(:forge), :strike(:anvil, 5), :walk(:ditch), :strike(:churn, 1),
      :walk(:orchard), :strike(:cider_vat, 5), :walk(:school),
    ]
  }
}

test "every bell can be reached, and only the true one is home" (seed: Int) {
  tuning = cast_bells(seed)
  for bell in Thing.all.filter(thing => thing.tone is :bell(_)) {
    var day = play_all(tuning, way_to(bell))
    expect day.stop == bell.stop and not day.allows(:stay_for_good)
    day.play(:strike(bell, 1))
    day.play(:stay_for_good)
    expect day.is_over == (bell.name == "{tuning.home.name}_bell")
    expect day.is_over == (day.strikes.last()?.notes == tuning.memory.notes())
  }
}

// Each road's `from` is no further from the village than its `to`, so with the next test this shows
// that nobody can be stranded.
test "in a quiet valley, every road can be taken back toward the village" {
  for road in Road.all {
    expect route_within(Day { tuning: cast_bells(1), stop: road.to }, road.from, 3) is not none
  }
}

test "a rest always quiets the valley" (choices: List<u8>) {
  var day = after([])
  for choice in choices {
    moves = sure_moves(day)
    day.play(moves[Int(choice) % moves.size])
  }

  day.play(:rest)
  expect day.errands == Errands {}
}

test "a long day agrees with the model after every move" (seed: Int) {
  tuning = cast_bells(seed)
  var day = Day(tuning), expected = Model { tuning }
  for move in wander(tuning, seed, 300) {
    day.play(move)
    expected.play(move)
    expect (day.time, day.stop, day.is_over) == (expected.time, expected.stop, expected.is_over)
    expect Road.all.filter(road => day.errands.is_open(road)) == expected.open_roads()
    for road in Road.all.filter(road => day.stop == road.from or day.stop == road.to) {
      expect day.errands.next_change(road) == expected.next_change(road)
    }

    for villager in Villager.all {
      expect day.errands.of(villager)?.signal == expected.errand(villager)
      expect day.errands.position(villager) == expected.place(villager)
    }
  }

  expect day.strikes.map(chapter_of) == expected.story
}

// Without this, the test above would go on passing if its days never left the village.
test "the long days make every kind of move, strike everything, and start every errand" {
  var made = Set<Move>(), started = Set<Signal>(), refusals = 0
  for seed in 0..20 {
    var day = Day(cast_bells(seed))
    for move in wander(day.tuning, seed, 300) {
      if day.allows(move) { made.add(move) } else { refusals += 1 }
      day.play(move)
      for _, errand in day.errands.by_villager { started.add(errand.signal) }
    }
  }

  expect made.has(:rest) and made.has(:stay_for_good) and refusals > 0
  for stop in Stop.all { expect made.has(:walk(stop)) }
  for thing in Thing.all {
    expect any strokes in 1..=5 { made.has(:strike(thing, strokes)) }
  }

  expect Signal.all.filter(signal => not started.has(signal)) == []
}
