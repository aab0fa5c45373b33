// The five empty bells, what each one sounds, and which of them is home.
import ./notes { Chord }

pub table Bell | label: Str {
  school       | "School"
  hermitage    | "Hermitage"
  tower        | "Tower"
  abbey        | "Abbey"
  chapel       | "Chapel"
}

const stranger_count = 4

// `memory` is the chord that the clapper carries, and `strangers` are the other bells' chords.
pub type Tuning { pub readonly memory: Chord, pub readonly home: Bell, strangers: List<Chord> }
  claim @strangers.size == stranger_count and not @strangers.has(@memory)

// The other bells get the first four of the `offered` chords that aren't the remembered one.
pub fn Tuning.new(memory: Chord, home: Bell, offered: [Chord]) -> Tuning {
  require offered.count(chord => chord != memory) >= stranger_count

  var strangers = offered.filter(chord => chord != memory)
  strangers.truncate(stranger_count)
  Tuning { memory, home, strangers }
}

pub fn Tuning.chord_of(self, bell: Bell) -> Chord {
  // The true bell always sounds the remembered chord, and no other bell does.
  claim (result == @memory) == (bell == @home)

  if bell == @home { return @memory }
  @strangers[if Int(bell) < Int(@home) { Int(bell) } else { Int(bell) - 1 }]
}
