import ./notes { Note }
import ./sounds { Strokes }

test "a signal that's sounded exactly is never mistaken" {
  for signal in Signal.all { expect signal.who.interpret(signal.call) == signal }
}

test "everyone makes something of every call" (villager: Villager, pitch: Note, strokes: Strokes) {
  expect villager.interpret(Call(pitch, strokes)).who == villager
}

test "both the pitch and the count matter" {
  expect Villager.wren.interpret(Call(:e4, 2)) == :wren_dinner
  expect Villager.wren.interpret(Call(:e4, 4)) == :wren_flood
  expect Villager.wren.interpret(Call(:e5, 4)) == :wren_wolf
}

test "a tie goes to the signal that's listed first" {
  // Three strokes of E4 are two notes and a stroke from both her dinner and her flood.
  expect Villager.wren.interpret(Call(:e4, 3)) == :wren_dinner
}

test "just one villager can clear each obstacle" {
  for road in Road.all {
    keepers = Signal.all.filter(signal => road_opened_by(signal) == road).map(signal => signal.who)
    expect Set.of(keepers).size == (if road.obstacle is none { 0 } else { 1 })
  }
}
