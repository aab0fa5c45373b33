// Draws the dares for a new day. It's never told of that day's bells, so it can't hint at them.
import random
import ./bells { Bell, Tuning }
import ./dares { Dares, Muddle, Rumor }
import ./notes { Band, all_chords }
import ./outings { Outing, all_outings }
import ./villagers { Signal }
import ./ways { Trips }

// Villagers hear only a bell's lowest note, so these stand for every home and every chord.
fn trial_tunings() -> List<Tuning> {
  chords = all_chords()
  memories = Band.hum.notes().filter_map(hum => chords.first_where(chord => chord.hum == hum))
  memories.flat_map(memory => Bell.all.map(home => Tuning(memory, home, chords)))
}

fn muddles_in(outings: [Outing]) -> Set<Muddle> {
  var found = Set<Muddle>()
  for outing in outings {
    errands = outing.stir.at_once
    for third in 0..errands.size {
      for second in 0..third {
        for first in 0..second { found.add([errands[first], errands[second], errands[third]]) }
      }
    }
  }

  found
}

// The dares that are worth trying together.
pub type Deck {
  outings: List<Outing>,
  muddles: List<Muddle>,
  rumors: List<Rumor>,
  secrets: List<Signal>,
}

pub fn Deck.new() -> Deck {
  outings = all_outings(2)

  // It takes a strike to get out of the village, so a day's first is always made there.
  openings = outings.filter(one => one.stir.strike_count == 1 and one.from.is_in_village())
  too_easy = muddles_in(openings)
  muddles = muddles_in(outings).keys().filter(muddle => not too_easy.has(muddle))
  rumors = Set.of(outings.flat_map(outing => outing.stir.rumors)).keys()
  secrets = Signal.all.filter(signal => openings.any(one => one.stir.taken.has(signal)))
  Deck { outings, muddles, rumors, secrets }
}

// About one try in three makes sense, and can be won from every bell.
pub fn Deck.draw(self, luck: Int, last: Dares?) -> Dares {
  claim result.make_sense()
  claim if last is some(earlier) {
    any errand in result.muddle { not earlier.muddle.has(errand) }
  }

  claim every tuning in trial_tunings() { Trips(result, @outings).way_home(tuning) is not none }

  var rng = random.new(luck)
  tunings = trial_tunings()
  loop {
    dares = Dares {
      muddle: @muddles[rng.below(@muddles.size)],
      rumor: @rumors[rng.below(@rumors.size)],
      secret: @secrets[rng.below(@secrets.size)],
    }

    if last is some(earlier) and dares.muddle.all(one => earlier.muddle.has(one)) { continue }
    if not dares.make_sense() { continue }
    trips = Trips(dares, @outings)
    if tunings.all(tuning => trips.way_home(tuning) is not none) { return dares }
  }
}
