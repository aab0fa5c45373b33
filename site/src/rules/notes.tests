test "the notes rise through a pentatonic scale, in equal temperament" {
  semitones_from_a4 = [-14, -12, -9, -7, -5, -2, 0, 3, 5, 7, 10, 12]
  for i, note in Note.all {
    expect (note.hertz - 440.0 * (2.0).pow(F64(semitones_from_a4[i]) / 12.0)).abs() < 0.01
  }
}

test "there are 81 different chords" {
  expect all_chords().size == 81 and Set.of(all_chords()).size == 81
}
