// The game that's being played.
import widgets/toasts
import ./playback
import ./rules/casting { cast_bells }
import ./rules/clues { Clues }
import ./rules/day { Day, Move }
import ./rules/valley { Stop, road_between }
import ./words/phrases { capitalized }

pub var today = Day(cast_bells(Random.below(1_000_000)))
pub live clues = Clues(@today)

// These lag behind the day's own errands while a strike is playing out.
pub live shown_errands = playback.errands else @today.errands

pub fn play(move: Move) {
  playback.skip()
  if not @today.allows(move) {
    if move is :walk(to) { explain_refusal(to) }
    return
  }

  @today.play(move)
  if move is :strike(_, _) and @today.strikes.last() is some(strike) { playback.show([strike]) }
}

fn explain_refusal(to: Stop) {
  if to == @today.stop or @today.is_over { return }
  if road_between(@today.stop, to) is some(road) {
    toasts.show("{capitalized(road.label)} is shut.", duration: 3s)
  } else {
    toasts.show("No road runs straight from here to the {to.label}.", duration: 3s)
  }
}
