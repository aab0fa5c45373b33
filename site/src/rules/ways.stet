// Finds a way to win a day's dares. A search strings outings together, and the day's own rules
// judge what it proposes.
import ./bells { Tuning }
import ./dares { Dares }
import ./day { Day, Move, play_all }
import ./outings { Outing, all_outings }
import ./sounds { max_strokes }
import ./things { Thing }
import ./valley { Stop }

const most_moves = 40

fn are_allowed(moves: [Move], tuning: Tuning) -> Bool {
  var day = Day(tuning)
  for move in moves {
    if not day.allows(move) { return false }
    day.play(move)
  }

  true
}

// Whether these moves from dawn are few enough, end at home, win every dare and are each allowed.
fn wins(moves: [Move], dares: Dares, tuning: Tuning) -> Bool {
  spec ending = play_all(tuning, moves)
  claim if result {
    moves.size <= 40 and ending.is_over and dares.count_won(ending) == 3
  }

  day = play_all(tuning, moves)
  moves.size <= most_moves
    and day.is_over
    and dares.count_won(day) == 3
    and are_allowed(moves, tuning)
}

// Where a day has got to between outings.
data Stage { stop: Stop, has_muddle: Bool, has_rumor: Bool }

// The fewest moves from dawn to each stage that keep the secret. They don't depend on the bells.
pub type Trips { pub readonly dares: Dares, by_stage: Map<Stage, List<Move>> }

pub fn Trips.new(dares: Dares, outings: [Outing]) -> Trips {
  claim result.dares == dares

  discreet = outings.filter(outing => not outing.stir.taken.has(dares.secret))
  dawn = Stage { stop: :ditch, has_muddle: false, has_rumor: false }
  var by_stage = Map<Stage, List<Move>>(), improved: List<Stage> = [dawn]
  by_stage[dawn] = []
  while not improved.is_empty() {
    stage = improved.remove(0)
    so_far = copy by_stage.get(stage) else panic("a stage is improved by a trip to it")
    for outing in discreet {
      if outing.from != stage.stop { continue }
      has_muddle = stage.has_muddle or dares.muddle.all(one => outing.stir.at_once.has(one))
      has_rumor = stage.has_rumor or outing.stir.rumors.has(dares.rumor)
      for (stop, moves) in outing.endings {
        next = Stage { stop, has_muddle, has_rumor }
        if by_stage.get(next) is some(best) and best.size <= so_far.size + moves.size { continue }
        by_stage[next] = so_far + moves
        if not improved.has(next) { improved.push(next) }
      }
    }
  }

  Trips { dares, by_stage }
}

// Finishes the trip to the true bell, with a count of strokes that keeps the secret.
pub fn Trips.way_home(self, tuning: Tuning) -> List<Move>? {
  claim if result is some(moves) { wins(moves, @dares, tuning) }

  bell = try Thing.all.first_where(thing => thing.tone == :bell(tuning.home))
  trip = try @by_stage.get(Stage { stop: bell.stop, has_muddle: true, has_rumor: true })
  for strokes in 1..=max_strokes {
    moves = trip + [:strike(bell, strokes), :stay_for_good]
    if wins(moves, @dares, tuning) { return moves }
  }

  none
}

// Every outing ends by lying still, which would look as if it mattered where it doesn't.
fn trimmed(take moves: List<Move>, dares: Dares, tuning: Tuning) -> List<Move> {
  claim if wins(old moves, dares, tuning) { wins(result, dares, tuning) }

  for i in reverse 0..moves.size {
    shorter = moves[..i] + moves[i + 1..]
    if wins(shorter, dares, tuning) { moves = shorter }
  }

  moves
}

// Outings of two strikes are enough for any dares that are drawn. Listing those of three takes
// twenty times as long, so it's left for a save that names others.
pub fn way_to_win(dares: Dares, tuning: Tuning) -> List<Move>? {
  claim if result is some(moves) { wins(moves, dares, tuning) }
  claim if Trips(dares, all_outings(2)).way_home(tuning) is not none { result is not none }

  for most_strikes in 2..=3 {
    if Trips(dares, all_outings(most_strikes)).way_home(tuning) is some(moves) {
      return trimmed(moves, dares, tuning)
    }
  }

  none
}
