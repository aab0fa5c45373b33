// The twelve notes that anything in the valley can sound, and the chords that bells are cast to.
// The scale is pentatonic, so that even a valley in uproar stays in tune.

// A chord has one note from each band.
pub type Band = hum | prime | quint | crown

pub table Note | label: Str | hertz: F64 | band: Band {
  g3           | "G3"       | 196.00     | :hum
  a3           | "A3"       | 220.00     | :hum
  c4           | "C4"       | 261.63     | :hum
  d4           | "D4"       | 293.66     | :prime
  e4           | "E4"       | 329.63     | :prime
  g4           | "G4"       | 392.00     | :prime
  a4           | "A4"       | 440.00     | :quint
  c5           | "C5"       | 523.25     | :quint
  d5           | "D5"       | 587.33     | :quint
  e5           | "E5"       | 659.26     | :crown
  g5           | "G5"       | 783.99     | :crown
  a5           | "A5"       | 880.00     | :crown
}

// The rules compare notes by their places in the table, so those have to follow their pitches.
claim every i in 1..Note.all.size { Note.all[i - 1].hertz < Note.all[i].hertz }

pub fn Band.notes(self) -> List<Note> { Note.all.filter(note => note.band == self) }

pub data Chord { hum: Note, prime: Note, quint: Note, crown: Note }
  where hum.band == :hum and prime.band == :prime and quint.band == :quint and crown.band == :crown

// The notes are in order, from the lowest.
pub fn Chord.notes(self) -> List<Note> {
  claim result.size == 4
  claim every i in 1..4 { Int(result[i - 1]) < Int(result[i]) }

  [@hum, @prime, @quint, @crown]
}

pub fn Chord.note_in(self, band: Band) -> Note {
  claim result.band == band and @notes().has(result)

  match band {
    :hum => @hum
    :prime => @prime
    :quint => @quint
    :crown => @crown
  }
}

pub fn all_chords() -> List<Chord> {
  var chords = List<Chord>()
  for hum in Band.hum.notes() {
    for prime in Band.prime.notes() {
      for quint in Band.quint.notes() {
        for crown in Band.crown.notes() { chords.push(Chord { hum, prime, quint, crown }) }
      }
    }
  }

  chords
}
