// What can be done between one quiet hour and the next. Lying still sends everyone back to their
// post, so any outing can follow any other that ends where it starts.
//
// No bell is struck on an outing, so each goes the same way on every day.
import ./casting { cast_bells }
import ./dares { Rumor, rumor_in }
import ./day { Move, errand_length, move_length }
import ./errands { Errands, reactions_to }
import ./sounds { max_strokes }
import ./strikes { Strike }
import ./things { things_at }
import ./valley { Road, Stop }
import ./villagers { Signal, Villager }

// A strike needs some tuning, though only a bell would notice which.
const any_tuning = cast_bells(0)

// All that an outing's strikes brought about. `at_once` has the errands that the last one left
// under way, in the villagers' order.
pub data Stir {
  strike_count: Int = 0,
  taken: List<Signal> = [],
  rumors: List<Rumor> = [],
  at_once: List<Signal> = [],
}

// Each ending is a stop that the outing can finish at, and all of its moves if it does.
pub data Outing { from: Stop, stir: Stir, endings: List<(Stop, List<Move>)> }

// A moment partway through an outing.
data Spot { stop: Stop, time: Int = 0, errands: Errands = Errands {}, moves: List<Move> = [] }

fn Spot.after(self, move: Move, stop: Stop, take errands: Errands) -> Spot {
  time = @time + move_length
  errands.finish_by(time)
  Spot { stop, time, errands, moves: @moves + [move] }
}

// This spot, and the soonest that each other stop can be hopped to from it.
fn Spot.within_reach(self) -> List<Spot> {
  var spots: List<Spot> = [self], next = 0
  while next < spots.size {
    for road in Road.all {
      to = road.other_end(spots[next].stop) else continue
      if spots.any(spot => spot.stop == to) or not spots[next].errands.is_open(road) { continue }
      spots.push(spots[next].after(:walk(to), to, spots[next].errands))
    }

    next += 1
  }

  spots
}

// One of each kind of strike that somebody would hear from here.
fn Spot.strikes(self) -> List<Strike> {
  var found = List<Strike>()
  until = @time + move_length + errand_length
  for thing in things_at(@stop) {
    if thing.tone is :bell(_) { continue }
    var heard_as: List<List<Signal>> = [[]]
    for strokes in 1..=max_strokes {
      reactions = reactions_to(thing.sound(any_tuning, strokes), @errands)
      if heard_as.has(reactions) { continue }
      heard_as.push(reactions)
      found.push(Strike(1, @time, thing, strokes, any_tuning, @errands, until))
    }
  }

  found
}

fn Stir.after(self, strike: Strike, errands: Errands) -> Stir {
  disturbances = strike.disturbances()
  Stir {
    strike_count: @strike_count + 1,
    taken: @taken + disturbances.map(one => one.signal),
    rumors: @rumors + disturbances.filter_map(one => rumor_in(strike, one)),
    at_once: Villager.all.filter_map(villager => errands.of(villager)?.signal),
  }
}

fn explore(from: Stop, spot: Spot, stir: Stir, most_strikes: Int, edit found: List<Outing>) {
  spots = spot.within_reach()
  rest: List<Move> = if stir.strike_count == 0 { [] } else { [:rest] }
  found.push(Outing { from, stir, endings: spots.map(end => (end.stop, end.moves + rest)) })
  if stir.strike_count == most_strikes { return }

  for here in spots {
    // Hops before the first strike are an outing of their own.
    if stir.strike_count == 0 and here.stop != from { continue }
    for strike in here.strikes() {
      next = here.after(:strike(strike.thing, strike.strokes), here.stop, strike.outcome())
      explore(from, next, stir.after(strike, next.errands), most_strikes, edit found)
    }
  }
}

// There are some 700 with up to two strikes, and 13,000 with up to three.
pub fn all_outings(most_strikes: Int) -> List<Outing> {
  var found = List<Outing>()
  for stop in Stop.all {
    explore(stop, Spot { stop }, Stir {}, most_strikes, edit found)
  }

  found
}
