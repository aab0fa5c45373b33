// The game that's being played.
import ./rules/casting { cast_bells }
import ./rules/day { Day, Move }

pub var today = Day(cast_bells(Random.below(1_000_000)))

pub fn play(move: Move) { @today.play(move) }
