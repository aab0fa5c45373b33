// The game that's being played, which the browser keeps.
import json { Json }
import storage
import widgets/dialog
import widgets/toasts
import ./playback
import ./rules/casting { cast_bells }
import ./rules/clues { Clues }
import ./rules/day { Move, play_all }
import ./rules/valley { Stop, road_between }
import ./words/phrases { capitalized }

// The day is worked out afresh from these, so a saved game can't hold what the rules forbid.
data SavedGame { seed: Int, moves: List<Move> = [] }
SavedGame is Json

fn new_game() -> SavedGame { SavedGame { seed: Random.below(1_000_000_000) } }

var first_game = new_game()

live saved = storage.slot("clapper", @first_game, on.outside_change: playback.skip())

// The chord can be heard before the first move, so it has to be kept from the start.
task keep_first_game {
  if @saved.found is none { @saved.set(@first_game) }
}

pub live today = play_all(cast_bells(@saved.value.seed), @saved.value.moves)
pub live clues = Clues(@today)

// These differ from the day's own while a strike is being played out.
pub live shown_stop = playback.progress?.strike.thing.stop else @today.stop
pub live shown_errands = playback.errands else @today.errands

pub fn play(move: Move) {
  playback.skip()
  if not @today.allows(move) {
    if move is :walk(to) { explain_refusal(to) }
    return
  }

  @saved.change(it => it.moves.push(move))
  if move is :strike(_, _) and @today.strikes.last() is some(strike) { playback.show([strike]) }
}

fn explain_refusal(to: Stop) {
  if to == @today.stop or @today.is_over { return }
  if road_between(@today.stop, to) is some(road) {
    toasts.show("{capitalized(road.label)} is shut.", duration: 3s)
  } else {
    toasts.show("No road runs straight from here to the {to.label}.", duration: 3s)
  }
}

pub action start_new_day() {
  skip if running

  question = if @today.is_over { "Forget this day and its tale?" } else { "Give up on this day?" }
  detail = "You'll wake in the ditch with a different chord, and today will be forgotten."
  if await dialog.confirm(question, detail: detail, accept: "Start again") { forget_day() }
}

pub fn forget_day() {
  var next = new_game()
  while cast_bells(next.seed).memory == @today.tuning.memory { next = new_game() }

  playback.skip()
  @saved.set(next)
}
