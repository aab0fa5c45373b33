import ../rules/casting { cast_bells }
import ../rules/things { Thing }
import ../rules/villagers { Alarm }

// How strong one frequency is in a fifth of a second, just after the stroke.
fn strength(samples: [F32], hertz: F64) -> F64 {
  window = sample_rate / 5
  var real = 0.0, imaginary = 0.0
  for i in 0..window {
    tapered = F64(samples[window + i]) * (1.0 - (tau * F64(i) / F64(window)).cos())
    real += tapered * (tau * hertz * F64(i) / sample_rate).cos()
    imaginary += tapered * (tau * hertz * F64(i) / sample_rate).sin()
  }

  (real * real + imaginary * imaginary).sqrt()
}

fn notes_heard(samples: [F32]) -> List<Note> {
  strengths = Note.all.map(note => strength(samples, note.hertz))
  Note.all.filter(note => strengths.all(other => strengths[Int(note)] > other / 10.0))
}

test "the true bell's samples hold the remembered chord, and no other note" {
  tuning = cast_bells(each(1..5))
  bell = Thing.all.first_where(thing => thing.tone == :bell(tuning.home)) else panic("no bell")
  expect notes_heard(render(bell.notes(tuning), bell.timbre)) == tuning.memory.notes()
}

test "each thing sounds just its own notes, doesn't clip, and fades to silence" {
  thing = Thing.all[each(0..Thing.all.size)]
  notes = thing.notes(cast_bells(1))
  samples = render(notes, thing.timbre)
  expect notes_heard(samples) == notes
  expect samples.all(sample => sample.abs() < 0.81) and samples.any(sample => sample.abs() > 0.79)
  expect samples[0] == 0.0 and samples[samples.size - 1].abs() < 0.005
}

// A horn keeps its harmonics, as a real one does, and an alarm gives no clues.
test "each alarm's lowest note is its pitch" {
  for alarm in Alarm.all {
    expect notes_heard(render([alarm.call.pitch], alarm.timbre)).first() == alarm.call.pitch
  }
}
