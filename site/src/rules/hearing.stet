// What the claims mean by "within earshot" and "closest". This reads only fields and tables, so
// that a slip in the code can't change the claims too. Don't have either call the other.
import ./errands { Errands }
import ./sounds { Call, Sound }
import ./valley { Point }
import ./villagers { Signal, Villager }

spec fn squared(paces: Int) -> Int { paces * paces }

pub spec fn is_in_circle(point: Point, sound: Sound) -> Bool {
  squared(sound.from.x - point.x) + squared(sound.from.y - point.y) <= squared(sound.reach)
}

pub spec fn whereabouts(villager: Villager, errands: Errands) -> Point {
  match errands.by_villager.get(villager) {
    none => villager.post
    some(errand) => errand.signal.to
  }
}

pub spec fn can_hear(villager: Villager, sound: Sound, errands: Errands) -> Bool {
  sound.maker != villager and is_in_circle(whereabouts(villager, errands), sound)
}

spec fn apart(a: Int, b: Int) -> Int { max(a, b) - min(a, b) }

pub spec fn mismatch(heard: Call, known: Call) -> Int {
  apart(Int(heard.pitch), Int(known.pitch)) + apart(2 * heard.strokes, 2 * known.strokes)
}

// Whoever knows this signal knows none that's closer to what they heard.
pub spec fn is_closest(signal: Signal, heard: Call) -> Bool {
  every other: Signal {
    if other.who == signal.who { mismatch(heard, signal.call) <= mismatch(heard, other.call) }
  }
}
