// Casts the bells for a new game.
import random
import ./bells { Bell, Tuning }
import ./notes { Chord, Note, all_chords }
import ./things { Thing }

const chords = all_chords()
const village_notes = notes_in_village()

fn notes_in_village() -> List<Note> {
  var found = List<Note>()
  for thing in Thing.all {
    if thing.stop.is_in_village() and thing.tone is :plain(pitch, overtone) {
      found.extend([pitch, overtone])
    }
  }

  found
}

fn village_tells_apart(a: Chord, b: Chord) -> Bool {
  village_notes.any(note => (a.note_in(note.band) == note) != (b.note_in(note.band) == note))
}

fn lookalikes(chord: Chord) -> List<Chord> {
  chords.filter(other => other != chord and not village_tells_apart(chord, other))
}

// The village's pots and pans rule out two of the strange bells. The other two take a journey.
pub fn cast_bells(seed: Int) -> Tuning {
  var rng = random.new(seed)
  memory = rng.sample(chords.filter(chord => lookalikes(chord).size >= 2), 1)[0]
  unlike = chords.filter(chord => village_tells_apart(memory, chord))
  var strangers = rng.sample(lookalikes(memory), 2) + rng.sample(unlike, 2)
  rng.shuffle(edit strangers)
  Tuning(memory, Bell.all[rng.below(Bell.all.size)], strangers)
}
