// The day that's being played, and what the player can do to it: make a move, begin a new day, or
// try this one again.
import widgets/dialog
import widgets/toasts
import ./keeping
import ./playback
import ./rules/casting { cast_bells }
import ./rules/clues { Clues }
import ./rules/dares { Dares }
import ./rules/day { Move, play_all }
import ./rules/drawing { Deck }
import ./rules/valley { Stop, road_between }
import ./saves { SavedGame, rules_version }
import ./words/phrases { capitalized }
import ./words/questions { AtStake, Question }

pub live today = play_all(cast_bells(keeping.playing.seed), keeping.playing.moves)
pub live dares = keeping.playing.dares
pub live clues = Clues(@today)

// These count what the player has done in this tab, for the files that wait for them to do more.
// `days_given_up` counts each yes to another day, even one that had to spare the kept day.
pub var moves_made = 0
pub var tries = 0
pub var days_given_up = 0
pub var days_begun = 0

pub fn play(move: Move) {
  playback.skip()

  // The move is judged by the kept day, which another tab may have played on.
  keeping.catch_up()
  if not keeping.has_day { return }

  // A move that's made while a new day is drawn would be taken for another tab's.
  if start_new_day.running { return }
  if not @today.allows(move) {
    if move is :walk(to) { explain_refusal(to) }
    return
  }

  keeping.add_move(move)
  @moves_made += 1
  if move is :strike(_, _) and @today.strikes.last() is some(strike) { playback.show([strike]) }
}

fn explain_refusal(to: Stop) {
  if to == @today.stop or @today.is_over { return }
  if road_between(@today.stop, to) is some(road) {
    toasts.show("{capitalized(road.label)} is shut.", duration: 3s)
  } else {
    toasts.show("No road runs straight from here to the {to.label}.", duration: 3s)
  }
}

pub live at_stake: AtStake = if keeping.is_unreadable {
  :unreadable_save
} else if @today.is_over {
  :ending
} else {
  :day
}

pub fn agrees_to(question: Question) -> Bool {
  await dialog.confirm(question.title, detail: question.detail, accept: "Start again")
}

fn tell_of_spared_day() {
  toasts.show("Another tab has just changed your kept day, so it hasn't been forgotten.")
}

// The player has said yes to this day, which is a new one or a link's.
pub fn give_up_day_for(next: SavedGame, save_when_asked: Text?) {
  @days_given_up += 1
  if keeping.replace_day(next, save_when_asked) { @days_begun += 1 } else { tell_of_spared_day() }
}

// This is worked out when it's first needed, and kept for later days.
live deck = Deck()

pub fn new_seed() -> Int { Random.below(1_000_000_000) }

// The dares have a seed of their own, so they say nothing about the bells.
pub fn new_game(seed: Int, last: Dares?) -> SavedGame {
  SavedGame { version: rules_version, seed, dares: @deck.draw(new_seed(), last) }
}

pub action start_new_day() {
  skip if running

  save_when_asked = keeping.look_before_asking()
  if not await agrees_to(questions.about_new_day(@at_stake)) { return }
  var seed = new_seed()
  while cast_bells(seed).memory == @today.tuning.memory { seed = new_seed() }

  next = new_game(seed, @dares)
  await keeping.hear_other_tabs()
  give_up_day_for(next, save_when_asked)
}

pub action try_again() {
  skip if running

  save_when_asked = keeping.look_before_asking()
  if not keeping.has_day { return }
  if not await agrees_to(questions.about_another_try(@dares is not none)) { return }
  if keeping.forget_moves(save_when_asked) { @tries += 1 } else { tell_of_spared_day() }
}
