// The game that's being played, which the browser keeps.
import browser { window }
import storage
import widgets/dialog
import widgets/toasts
import ./links { Address, is_link, link_to, read_link, split_address }
import ./playback
import ./rules/casting { cast_bells }
import ./rules/clues { Clues }
import ./rules/dares { Dares }
import ./rules/day { Move, play_all }
import ./rules/drawing { Deck }
import ./rules/valley { Stop, road_between }
import ./saves { SavedGame, read_save, rules_version }
import ./words/phrases { capitalized }
import ./words/questions { AtStake, Question }

const save_key = "clapper"

// This is worked out when it's first needed, and kept for later days.
live deck = Deck()

fn new_seed() -> Int { Random.below(1_000_000_000) }

// The dares have a seed of their own, so they say nothing about the bells.
fn new_game(seed: Int, last: Dares?) -> SavedGame {
  SavedGame { version: rules_version, seed, dares: @deck.draw(new_seed(), last) }
}

// Drawing dares takes a tenth of a second, so a new game is made only if there's none to go on
// with.
const stand_in = SavedGame { seed: 0 }

// A slot that fails to save stops following other tabs, and can't be told to drop what it holds. So
// `saved` is only read, and always has what the browser keeps, while `writer` does the saving.
live saved = storage.slot(
  save_key,
  stand_in,
  from_text: read_save,
  on.outside_change: if @unsaved is none { playback.skip() },
)

live writer = storage.slot(save_key, stand_in, from_text: read_save)

// A game that there was no room for, which this tab plays all the same. `last_kept` is what the
// browser kept when the tab stopped showing that.
data Unsaved { game: SavedGame, last_kept: Text? }

var unsaved: Unsaved? = none

live playing = @unsaved?.game else @saved.value

pub live is_unreadable = @unsaved is none and @saved.is_unreadable

// While this is false, `today` is a stand-in that mustn't be shown or played.
pub live has_day = @unsaved is not none or (@saved.found is not none and not @is_unreadable)

fn kept_text() -> Text? { Storage.get(:local, save_key) }

// The browser tells of other tabs' saves only between tasks, so until this returns, `kept_text` is
// as old as the work that came before it.
fn hear_other_tabs() {
  await sleep(0s)
  @saved.read_again()
}

fn keep(game: SavedGame) {
  last_kept = kept_text()
  @writer.set(game)
  @saved.read_again()
  @unsaved = if @writer.has_failed { Unsaved { game, last_kept } } else { none }
}

// An unsaved game stays so if another tab has saved in the meantime.
fn keep_moves(moves: List<Move>) {
  game = SavedGame { ..@playing, moves }
  if @unsaved is some(apart) and kept_text() != apart.last_kept {
    @unsaved = Unsaved { ..apart, game }
  } else {
    keep(game)
  }
}

// Whether the browser keeps nothing but what this tab has shown.
fn has_shown_kept_day() -> Bool {
  apart = @unsaved else return true
  text = kept_text() else return true
  text == apart.last_kept or (read_save(text) is some(other) and other.leads_to(apart.game))
}

// The router won't do for this. It drops a lone `#`, and it tells of a pasted link so early that a
// question about that would be declined at once, as it is by Back.
fn current_address() -> Address { split_address(window.location.href) }

var address = current_address()

task follow_address {
  loop {
    await Window.wait_for(["hashchange"])
    @saved.read_again()
    @address = current_address()
  }
}

pub fn link_to_today() -> Text { current_address().plain + link_to(@playing) }

live linked_game = read_link(@address.added)

// The chord can be heard before the first move, so it has to be kept from the start.
task keep_first_game {
  run while not @has_day and not @is_unreadable

  (link, linked) = (@address, @linked_game)
  game = linked else new_game(new_seed(), none)
  await hear_other_tabs()
  if kept_text() is not none { return }
  keep(game)
  if linked is not none { guard_link(link, game) }
}

// Two tabs can each find nothing kept and save in the same instant, and the later one wins. If that
// loses a link's day, the link goes back in the address, to be asked about.
action guard_link(link: Address, linked: SavedGame) {
  restart if running

  await race(() => await sleep(1s), () => { await until @playing != linked })
  @saved.read_again()
  if not @has_day or @playing.is_same_day(linked) or is_link(@address.added) { return }
  window.history.replace_state(window.history.state, "", link.plain + link.added)
  @address = link
}

// The slot doesn't count an unreadable save as an outside change.
task stop_playback {
  run while @is_unreadable

  playback.skip()
}

pub live today = play_all(cast_bells(@playing.seed), @playing.moves)
pub live dares = @playing.dares
pub live clues = Clues(@today)

// These differ from the day's own while a strike is being played out, so they're only for
// villagers and scenery. What the page offers has to come from `today`.
pub live shown_stop = playback.progress?.strike.thing.stop else @today.stop
pub live shown_errands = playback.errands else @today.errands

// Only a replay turns the clock back.
pub live shown_time = if @today.is_over and playback.progress is some(now) {
  now.strike.time
} else {
  @today.time
}

pub fn play(move: Move) {
  playback.skip()

  // A tab that was frozen may have missed another's save.
  @saved.read_again()
  if not @has_day { return }

  // A move that's made while a new day is drawn would be taken for another tab's.
  if start_new_day.running { return }
  if not @today.allows(move) {
    if move is :walk(to) { explain_refusal(to) }
    return
  }

  tell_of_bad_link.stop()
  keep_moves(@playing.moves + [move])
  if move is :strike(_, _) and @today.strikes.last() is some(strike) { playback.show([strike]) }
}

fn explain_refusal(to: Stop) {
  if to == @today.stop or @today.is_over { return }
  if road_between(@today.stop, to) is some(road) {
    toasts.show("{capitalized(road.label)} is shut.", duration: 3s)
  } else {
    toasts.show("No road runs straight from here to the {to.label}.", duration: 3s)
  }
}

live at_stake: AtStake = if @is_unreadable {
  :unreadable_save
} else if @today.is_over {
  :ending
} else {
  :day
}

fn agrees_to(question: Question) -> Bool {
  await dialog.confirm(question.title, detail: question.detail, accept: "Start again")
}

fn spare_kept_day() {
  @saved.read_again()
  toasts.show("Another tab has just changed your kept day, so it hasn't been forgotten.")
}

pub action start_new_day() {
  skip if running

  @saved.read_again()
  asked_about = kept_text()
  if await agrees_to(questions.about_new_day(@at_stake)) { await forget_day(asked_about) }
}

pub fn forget_day(asked_about: Text?) {
  var seed = new_seed()
  while cast_bells(seed).memory == @today.tuning.memory { seed = new_seed() }

  game = new_game(seed, @dares)
  await hear_other_tabs()
  forget_day_for(game, asked_about)
}

// The player hasn't agreed to forget anything that was saved since they were asked, or that this
// tab never showed.
pub fn forget_day_for(game: SavedGame, asked_about: Text?) {
  playback.skip()
  guard_link.stop()
  if kept_text() == asked_about and has_shown_kept_day() {
    tell_of_bad_link.stop()
    keep(game)
  } else {
    @unsaved = none
    spare_kept_day()
  }
}

pub action try_again() {
  skip if running

  @saved.read_again()
  if not @has_day { return }
  asked_about = kept_text()
  if not await agrees_to(questions.about_another_try(@dares is not none)) { return }
  if kept_text() != asked_about { return spare_kept_day() }
  forget_moves()
  scroll_to_top()
  Window.focus("here")
}

// A phone scrolls the page, and a laptop scrolls its panel.
pub fn scroll_to_top() {
  Window.scroll("html", 0, 0)
  Window.scroll("panel", 0, 0)
}

pub fn forget_moves() {
  playback.skip()
  keep_moves([])
}

// On a first visit there's nothing to ask, as `keep_first_game` has already kept the link's day.
task follow_link {
  run while is_link(@address.added) and (@has_day or @is_unreadable)
  restart on @address

  if @linked_game is some(linked) {
    asked_about = kept_text()
    if @has_day and @playing == linked {
      tell_of_bad_link.stop()
    } else if await agrees_to(questions.about_link(@at_stake)) {
      forget_day_for(linked, asked_about)
    }
  } else {
    tell_of_bad_link()
  }

  // A link is followed once, and not at each reload. But another may have just been pasted over it.
  if current_address() != @address { return }
  window.history.replace_state(window.history.state, "", @address.plain)
  @address.added = ""
}

// Nobody may be looking at this tab yet, so the message stays until it's closed or this is stopped.
// Only a toast with a button goes with its caller.
action tell_of_bad_link() {
  restart if running

  _ = await toasts.show_with_button("That link doesn't hold a day.", "OK", duration: 0s)
}
