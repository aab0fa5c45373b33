test "the five bells differ, and the village can rule out just two" (seed: Int) {
  tuning = cast_bells(seed)
  cast = Bell.all.map(bell => tuning.chord_of(bell))
  expect Set.of(cast).size == 5
  expect cast.count(chord => village_tells_apart(chord, tuning.memory)) == 2
}

test "any bell may be home" {
  expect Set.of(List.filled_by(40, seed => cast_bells(seed).home)).size == 5
}

test "the village has five notes, and the other seven can be found without reaching a bell" {
  expect Note.all.filter(note => village_notes.has(note)) == [:a3, :e4, :a4, :e5, :a5]
  belfries = Thing.all.filter(thing => thing.tone is :bell(_)).map(thing => thing.stop)
  tuning = cast_bells(1)
  on_the_way = Thing.all.filter(thing => not belfries.has(thing.stop))
  for note in Note.all {
    expect on_the_way.any(thing => thing.notes(tuning).has(note))
  }
}

test "a thing is heard as its lowest note" (seed: Int, thing: Thing) {
  tuning = cast_bells(seed)
  expect thing.sound(tuning, 1).call.pitch == thing.notes(tuning).min_by(note => Int(note))
}
