// A sound, as a villager hears it.
import ./hearing { is_in_circle, mismatch }
import ./notes { Note }
import ./valley { Paces, Point }
import ./villagers { Villager }

pub const max_strokes = 5

pub type Strokes = Int where 1 <= it <= max_strokes

// Villagers have no ear for overtones. They notice only the lowest note, and count the strokes.
pub data Call { pitch: Note, strokes: Strokes }

pub fn Call.new(pitch: Note, strokes: Strokes) -> Call { Call { pitch, strokes } }

// One stroke too many or too few is as far off as two notes of the scale.
pub fn Call.distance(self, other: Call) -> Int {
  claim result == mismatch(self, other)
  claim result >= 0 and (result == 0) == (self == other)

  (Int(@pitch) - Int(other.pitch)).abs() + 2 * (@strokes - other.strokes).abs()
}

// `maker` is none for a sound that the clapper made.
pub data Sound { call: Call, from: Point, reach: Paces, maker: Villager? = none }

pub fn Sound.reaches(self, point: Point) -> Bool {
  claim result == is_in_circle(point, self)

  // It never carries further than its reach, or misses someone who could walk there in less.
  claim if result {
    (point.x - @from.x).abs() <= @reach and (point.y - @from.y).abs() <= @reach
  }

  claim if (point.x - @from.x).abs() + (point.y - @from.y).abs() <= @reach { result }

  (across, down) = (point.x - @from.x, point.y - @from.y)
  spec walk = across.abs() + down.abs()
  prove across * across + down * down <= walk * walk
  across * across + down * down <= @reach * @reach
}
