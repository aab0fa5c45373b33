// The game that's being played, which the browser keeps.
import browser { window }
import widgets/dialog
import widgets/toasts
import ./keeping
import ./links { Address, is_link, link_to, read_link, split_address }
import ./playback
import ./rules/casting { cast_bells }
import ./rules/clues { Clues }
import ./rules/dares { Dares }
import ./rules/day { Move, play_all }
import ./rules/drawing { Deck }
import ./rules/valley { Stop, road_between }
import ./saves { SavedGame, rules_version }
import ./words/phrases { capitalized }
import ./words/questions { AtStake, Question }

// This is worked out when it's first needed, and kept for later days.
live deck = Deck()

fn new_seed() -> Int { Random.below(1_000_000_000) }

// The dares have a seed of their own, so they say nothing about the bells.
fn new_game(seed: Int, last: Dares?) -> SavedGame {
  SavedGame { version: rules_version, seed, dares: @deck.draw(new_seed(), last) }
}

// The router won't do for this. It drops a lone `#`, and it tells of a pasted link so early that a
// question about that would be declined at once, as it is by Back.
fn current_address() -> Address { split_address(window.location.href) }

var address = current_address()

task follow_address {
  loop {
    await Window.wait_for(["hashchange"])
    keeping.catch_up()
    @address = current_address()
  }
}

pub fn link_to_today() -> Text { current_address().plain + link_to(keeping.playing) }

live linked_game = read_link(@address.added)

// The chord can be heard before the first move, so it has to be kept from the start.
task begin_first_day {
  run while not keeping.has_day and not keeping.is_unreadable

  (link, linked) = (@address, @linked_game)
  game = linked else new_game(new_seed(), none)
  await keeping.hear_other_tabs()
  if keeping.keep_first_game(game) and linked is not none { guard_link(link, game) }
}

// Two tabs can each find nothing kept and save in the same instant, and the later one wins. If that
// loses a link's day, the link goes back in the address, to be asked about.
action guard_link(link: Address, linked: SavedGame) {
  restart if running

  await race(() => await sleep(1s), () => { await until keeping.playing != linked })
  keeping.catch_up()
  if not keeping.has_day or keeping.playing.is_same_day(linked) or is_link(@address.added) {
    return
  }

  window.history.replace_state(window.history.state, "", link.plain + link.added)
  @address = link
}

pub live today = play_all(cast_bells(keeping.playing.seed), keeping.playing.moves)
pub live dares = keeping.playing.dares
pub live clues = Clues(@today)

// These differ from the day's own while a strike is being played out, so they're only for
// villagers and scenery. What the page offers has to come from `today`.
pub live shown_stop = playback.progress?.strike.thing.stop else @today.stop
pub live shown_errands = playback.errands else @today.errands

// Only a replay turns the clock back.
pub live shown_time = if @today.is_over and playback.progress is some(now) {
  now.strike.time
} else {
  @today.time
}

pub fn play(move: Move) {
  playback.skip()
  keeping.catch_up()
  if not keeping.has_day { return }

  // A move that's made while a new day is drawn would be taken for another tab's.
  if start_new_day.running { return }
  if not @today.allows(move) {
    if move is :walk(to) { explain_refusal(to) }
    return
  }

  tell_of_bad_link.stop()
  keeping.add_move(move)
  if move is :strike(_, _) and @today.strikes.last() is some(strike) { playback.show([strike]) }
}

fn explain_refusal(to: Stop) {
  if to == @today.stop or @today.is_over { return }
  if road_between(@today.stop, to) is some(road) {
    toasts.show("{capitalized(road.label)} is shut.", duration: 3s)
  } else {
    toasts.show("No road runs straight from here to the {to.label}.", duration: 3s)
  }
}

live at_stake: AtStake = if keeping.is_unreadable {
  :unreadable_save
} else if @today.is_over {
  :ending
} else {
  :day
}

fn agrees_to(question: Question) -> Bool {
  await dialog.confirm(question.title, detail: question.detail, accept: "Start again")
}

fn tell_of_spared_day() {
  toasts.show("Another tab has just changed your kept day, so it hasn't been forgotten.")
}

// The player has said yes to this day, which is a new one or a link's.
fn give_up_day_for(game: SavedGame, save_when_asked: Text?) {
  guard_link.stop()
  if not keeping.replace_day(game, save_when_asked) { return tell_of_spared_day() }
  tell_of_bad_link.stop()
}

pub action start_new_day() {
  skip if running

  keeping.catch_up()
  save_when_asked = keeping.kept_text()
  if not await agrees_to(questions.about_new_day(@at_stake)) { return }
  var seed = new_seed()
  while cast_bells(seed).memory == @today.tuning.memory { seed = new_seed() }

  game = new_game(seed, @dares)
  await keeping.hear_other_tabs()
  give_up_day_for(game, save_when_asked)
}

pub action try_again() {
  skip if running

  keeping.catch_up()
  if not keeping.has_day { return }
  save_when_asked = keeping.kept_text()
  if not await agrees_to(questions.about_another_try(@dares is not none)) { return }
  if not keeping.forget_moves(save_when_asked) { return tell_of_spared_day() }
  scroll_to_top()
  Window.focus("here")
}

// A phone scrolls the page, and a laptop scrolls its panel.
pub fn scroll_to_top() {
  Window.scroll("html", 0, 0)
  Window.scroll("panel", 0, 0)
}

// On a first visit there's nothing to ask, as `begin_first_day` has already kept the link's day.
task follow_link {
  run while is_link(@address.added) and (keeping.has_day or keeping.is_unreadable)
  restart on @address

  if @linked_game is some(linked) {
    save_when_asked = keeping.kept_text()
    if keeping.has_day and keeping.playing == linked {
      tell_of_bad_link.stop()
    } else if await agrees_to(questions.about_link(@at_stake)) {
      give_up_day_for(linked, save_when_asked)
    }
  } else {
    tell_of_bad_link()
  }

  // A link is followed once, and not at each reload. But another may have just been pasted over it.
  if current_address() != @address { return }
  window.history.replace_state(window.history.state, "", @address.plain)
  @address.added = ""
}

// Nobody may be looking at this tab yet, so the message stays until it's closed or this is stopped.
// Only a toast with a button goes with its caller.
action tell_of_bad_link() {
  restart if running

  _ = await toasts.show_with_button("That link doesn't hold a day.", "OK", duration: 0s)
}
