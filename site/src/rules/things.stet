// Everything that can be struck.
import ./bells { Bell, Tuning }
import ./notes { Note }
import ./sounds { Call, Sound, Strokes }
import ./valley { Paces, Stop }

// An ordinary thing has a pitch and one overtone. A bell's notes differ from game to game.
pub type Tone = plain(pitch: Note, overtone: Note) | bell(Bell)

pub type Timbre = bronze | iron | tin | stone | wood | breath

pub table Thing | label: Str | stop: Stop | tone: Tone | reach: Paces = 330
    | timbre: Timbre = :bronze {
  churn          | "milk churn"     | :ditch     | :plain(:e4, :e5) | 180 | :tin
  horseshoe      | "horseshoe"      | :ditch     | :plain(:e5, :a5) | 130 | :iron
  soup_pot       | "soup pot"       | :inn       | :plain(:a3, :e4) | 130 | :tin
  copper_pan     | "copper pan"     | :inn       | :plain(:a4, :e5) | 185 | :tin
  anvil          | "anvil"          | :forge     | :plain(:a4, :a5) | 235 | :iron
  barrel         | "water barrel"   | :forge     | :plain(:a3, :a4) | 135 | :wood
  cider_vat      | "cider vat"      | :orchard   | :plain(:g3, :g4) | 185 | :wood
  watering_can   | "watering can"   | :orchard   | :plain(:c5, :g5) | 150 | :tin
  trough         | "trough"         | :pasture   | :plain(:c4, :c5) | 110 | :stone
  shears         | "shears"         | :pasture   | :plain(:d5, :g5) | 175 | :iron
  wheel          | "mill wheel"     | :mill      | :plain(:g3, :d4) | 190 | :wood
  scoop          | "flour scoop"    | :mill      | :plain(:d5, :a5) | 170 | :tin
  slab           | "ringing stone"  | :quarry    | :plain(:c4, :g4) | 120 | :stone
  crowbar        | "crowbar"        | :quarry    | :plain(:g5, :a5) | 255 | :iron
  school_bell    | "school bell"    | :school    | :bell(:school)
  scuttle        | "coal scuttle"   | :school    | :plain(:g4, :d5) | 160 | :tin
  hermitage_bell | "hermitage bell" | :hermitage | :bell(:hermitage)
  bowl           | "begging bowl"   | :hermitage | :plain(:d4, :c5) | 130 | :wood
  tower_bell     | "tower bell"     | :tower     | :bell(:tower)
  helmet         | "helmet"         | :tower     | :plain(:c5, :g5) | 100 | :tin
  abbey_bell     | "abbey bell"     | :abbey     | :bell(:abbey)
  font           | "font"           | :abbey     | :plain(:d4, :d5) | 110 | :stone
  chapel_bell    | "chapel bell"    | :chapel    | :bell(:chapel)
  anchor         | "anchor"         | :chapel    | :plain(:g3, :g4) | 195 | :iron
}

pub fn things_at(stop: Stop) -> List<Thing> { Thing.all.filter(thing => thing.stop == stop) }

// The notes are in order, from the lowest.
pub fn Thing.notes(self, tuning: Tuning) -> List<Note> {
  claim (result == tuning.memory.notes()) == (@tone == :bell(tuning.home))
  claim every note in result { Int(result[0]) <= Int(note) }

  match @tone {
    :plain(pitch, overtone) => [pitch, overtone]
    :bell(bell) => tuning.chord_of(bell).notes()
  }
}

pub fn Thing.sound(self, tuning: Tuning, strokes: Strokes) -> Sound {
  // It goes out from where the thing is, with the strokes that were struck and its lowest note.
  claim (result.from, result.reach, result.call.strokes) == (@stop.at, @reach, strokes)
  claim result.maker is none and @notes(tuning).has(result.call.pitch)
  claim every note in @notes(tuning) { Int(result.call.pitch) <= Int(note) }

  Sound { call: Call(@notes(tuning)[0], strokes), from: @stop.at, reach: @reach }
}
