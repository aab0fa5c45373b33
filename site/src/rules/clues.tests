import ./bells { Bell }
import ./casting { cast_bells }
import ./day { play_all }

const chord = Chord { hum: :g3, prime: :e4, quint: :c5, crown: :a5 }

test "a match settles its whole band, and a miss settles only itself" {
  clues = Clues { memory: chord, struck: [:e4, :e5] }
  expect Note.all.filter(note => clues.verdict(note) == :yours) == [:e4]
  expect Note.all.filter(note => clues.verdict(note) == :not_yours) == [:d4, :g4, :e5]
  expect clues.rule_out(Chord { ..chord, prime: :d4 })
    and clues.rule_out(Chord { ..chord, crown: :e5 })
  expect not clues.rule_out(Chord { ..chord, hum: :a3, crown: :g5 })
}

test "striking around the village leaves three bells of five" (seed: Int) {
  tuning = cast_bells(seed)
  expect not Bell.all.any(bell => Clues(Day(tuning)).rule_out(tuning.chord_of(bell)))
  day = play_all(tuning, [
    :strike(:churn, 1), :strike(:horseshoe, 1), :walk(:forge), :strike(:barrel, 1),
  ])
  expect Bell.all.count(bell => not Clues(day).rule_out(tuning.chord_of(bell))) == 3
}
