import random
import ./casting { cast_bells }
import ./sounds { Call, Sound }
import ./things { things_at }
import ./valley { Road }
import ./villagers { Signal, Villager, alarm_raised_by }

fn after(moves: [Move]) -> Day { play_all(cast_bells(1), moves) }

test "a move that isn't possible takes no time" {
  day = after([:walk(:orchard), :walk(:abbey), :walk(:ditch), :strike(:anvil, 1), :stay_for_good])
  expect day.time == 360 and day.stop == :ditch and day.strikes.is_empty() and not day.is_over
}

test "an errand holds a road open for six moves" {
  var day = after([
    :strike(:horseshoe, 1), :walk(:inn), :walk(:forge), :walk(:ditch), :walk(:inn), :walk(:ditch),
  ])
  expect day.time == 420 and day.allows(:walk(:orchard))
  day.play(:walk(:orchard))
  expect day.stop == :orchard and not day.allows(:walk(:ditch))
}

// The walks come first. Bells are left out, since their pitch differs from game to game.
fn sure_moves(day: Day) -> List<Move> {
  var moves = Stop.all.map(stop => Move.walk(stop)).filter(move => day.allows(move))
  for thing in things_at(day.stop) {
    if thing.tone is :bell(_) { continue }
    for strokes in 1..=5 { moves.push(:strike(thing, strokes)) }
  }

  moves
}

fn route_within(day: Day, goal: Stop, limit: Int) -> List<Move>? {
  if day.stop == goal { return [] }
  if limit == 0 { return none }
  for move in sure_moves(day) {
    var next = day
    next.play(move)
    if route_within(next, goal, limit - 1) is some(rest) { return [move] + rest }
  }

  none
}

const to_pasture: List<Move> = [:walk(:forge), :strike(:anvil, 3), :walk(:pasture)]
const to_mill: List<Move> = [:walk(:inn), :strike(:copper_pan, 4), :walk(:mill)]

// A way from the ditch to each bell, as it's meant to be found.
fn way_to(bell: Thing) -> List<Move> {
  match bell {
    :hermitage_bell => to_pasture + [:strike(:trough, 2), :walk(:hermitage)]
    :tower_bell => to_pasture + [:strike(:shears, 5), :strike(:shears, 1), :walk(:tower)]
    :abbey_bell =>
      to_mill + [:walk(:quarry), :strike(:crowbar, 4), :strike(:slab, 1), :walk(:abbey)]
    :chapel_bell => to_mill + [:strike(:wheel, 1), :walk(:chapel)]
    else => [
      :walk(:forge), :strike(:anvil, 5), :walk(:ditch), :strike(:churn, 1),
      :walk(:orchard), :strike(:cider_vat, 5), :walk(:school),
    ]
  }
}

test "every bell can be reached, and only the true one is home" (seed: Int) {
  tuning = cast_bells(seed)
  for bell in Thing.all.filter(thing => thing.tone is :bell(_)) {
    var day = play_all(tuning, way_to(bell))
    expect day.stop == bell.stop and not day.allows(:stay_for_good)
    day.play(:strike(bell, 1))
    day.play(:stay_for_good)
    expect day.is_over == (bell.name == "{tuning.home.name}_bell")
    expect day.is_over == (day.strikes.last()?.notes == tuning.memory.notes())
  }
}

// Each road's `from` is no further from the village than its `to`, so with the next test this shows
// that nobody can be stranded.
test "in a quiet valley, every road can be taken back toward the village" {
  for road in Road.all {
    expect route_within(Day { tuning: cast_bells(1), stop: road.to }, road.from, 3) is not none
  }
}

test "a rest always quiets the valley" (choices: List<u8>) {
  var day = after([])
  for choice in choices {
    moves = sure_moves(day)
    day.play(moves[Int(choice) % moves.size])
  }

  day.play(:rest)
  expect day.errands == Errands {}
}

// A plain model of the valley, which shares only the tables with the real rules. `doing` has the
// signal that each villager last acted on, and when.
type Model {
  doing: Map<Villager, (Signal, Int)> = Map(),
  story: List<(Int, List<Signal>, Signal)> = [],
}

fn Model.errand(self, villager: Villager, now: Int) -> Signal? {
  (signal, since) = try @doing.get(villager)
  if now - since <= 60 { signal } else { none }
}

fn nearest_known(villager: Villager, call: Call) -> Signal {
  for gap in 0..20 {
    for signal in Signal.all {
      notes_out = (Int(signal.call.pitch) - Int(call.pitch)).abs()
      strokes_out = (signal.call.strokes - call.strokes).abs()
      if signal.who == villager and notes_out + 2 * strokes_out == gap { return signal }
    }
  }

  panic("no signal is near")
}

fn Model.strike(edit self, number: Int, first: Sound, now: Int) {
  var queue: List<(Sound, List<Signal>)> = [(first, [])], criers = Set<Villager>()
  while not queue.is_empty() {
    (sound, chain) = queue.remove(0)
    if chain.last() is some(cause) {
      if criers.has(cause.who) or @errand(cause.who, now) != cause { continue }
      criers.add(cause.who)
    }

    for villager in Villager.all {
      at = @errand(villager, now)?.to else villager.post
      paces = F64(at.x - sound.from.x).hypot(F64(at.y - sound.from.y))
      if paces > F64(sound.reach) or chain.last()?.who == villager { continue }
      signal = nearest_known(villager, sound.call)
      @doing[villager] = (signal, now)
      @story.push((number, chain, signal))
      if alarm_raised_by(signal) is some(alarm) {
        queue.push(
          (Sound { call: alarm.call, from: signal.to, reach: alarm.reach }, chain + [signal])
        )
      }
    }
  }
}

test "a long day has the same disturbances, from the same causes, as in the model" (seed: Int) {
  var day = Day(cast_bells(seed)), model = Model {}, rng = random.new(seed), count = 0
  for _ in 0..60 {
    moves = sure_moves(day)
    move = moves[if rng.chance(0.5) { rng.below(4) } else { rng.below(moves.size) }]
    if move is :strike(thing, strokes) {
      count += 1
      model.strike(count, thing.sound(day.tuning, strokes), day.time)
    }

    day.play(move)
  }

  expect model.story == day.strikes.flat_map(strike => {
    strike.disturbances().map(one => (one.strike, strike.chain_to(one.wave), one.signal))
  })
}
