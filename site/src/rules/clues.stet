// What the clapper has learned about its chord. It hums along with any note of the chord that it
// strikes.
import ./day { Day }
import ./notes { Chord, Note }

pub type Verdict = unknown | yours | not_yours

pub type Clues { memory: Chord, struck: List<Note> }

pub fn Clues.new(day: Day) -> Clues {
  claim result.memory == day.tuning.memory

  Clues { memory: day.tuning.memory, struck: day.strikes.flat_map(strike => strike.notes) }
}

// A chord has just one note in each band, so finding that one rules out the other two.
pub fn Clues.verdict(self, note: Note) -> Verdict {
  // A clue never lies, and every note that's struck gives one.
  claim (result == :yours) == (@memory.notes().has(note) and @struck.has(note))
  claim if result == :not_yours { not @memory.notes().has(note) }
  claim if @struck.has(note) { result != :unknown }

  remembered = @memory.note_in(note.band)
  if not @struck.has(note) and not @struck.has(remembered) { return :unknown }
  if note == remembered { :yours } else { :not_yours }
}

pub fn Clues.rule_out(self, chord: Chord) -> Bool {
  // However the clues fall, they never turn the clapper away from its own bell.
  claim if result { chord != @memory }

  chord.notes().any(note => @verdict(note) == :not_yours)
}
