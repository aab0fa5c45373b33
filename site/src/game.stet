// The game that's being played, which the browser keeps.
import browser { window }
import json { Json }
import storage
import widgets/dialog
import widgets/toasts
import ./links { Address, Dawn, is_link, is_playable, link_reads_back, read_link, split_address }
import ./playback
import ./rules/casting { cast_bells }
import ./rules/clues { Clues }
import ./rules/dares { Dares }
import ./rules/day { Move, play_all }
import ./rules/drawing { Deck }
import ./rules/valley { Stop, road_between }
import ./words/phrases { capitalized }

const save_key = "clapper"

// A change to what a seed and its moves mean needs a new version.
const rules_version = 2

// The day is worked out afresh from these, so a saved game can't hold what the rules forbid.
// `version` is that of the rules that the day was begun under, and version 1 had no dares.
data SavedGame { version: Int = 1, seed: Int, dares: Dares? = none, moves: List<Move> = [] }
SavedGame is Json

// This is worked out when it's first needed, and kept for later days.
live deck = Deck()

fn new_seed() -> Int { Random.below(1_000_000_000) }

// The dares have a seed of their own, so they say nothing about the bells.
fn new_game(seed: Int, last: Dares?) -> SavedGame {
  SavedGame { version: rules_version, seed, dares: @deck.draw(new_seed(), last) }
}

fn SavedGame.dawn(self) -> Dawn { Dawn { version: @version, seed: @seed, dares: @dares } }

fn game_at(dawn: Dawn) -> SavedGame {
  SavedGame { version: dawn.version, seed: dawn.seed, dares: dawn.dares }
}

fn read_save(text: Str) -> SavedGame? {
  claim if result is some(save) {
    match save.dares {
      none => save.version == 1
      some(dares) => save.version == 2 and dares.make_sense()
    }
  }

  save = try json.try_decode<SavedGame>(text)

  // Dares in a save of version 1 mean that its version was garbled.
  if save.version != (if save.dares is none { 1 } else { rules_version }) { return none }
  if save.dares is some(dares) and not dares.make_sense() { return none }
  if not save.moves.is_empty() { return save }

  // A garbled field is skipped, and a null is taken for an empty list, so lost moves could pass for
  // a day that hasn't begun. json.decode_strict would tell, but adds a quarter to the download.
  fields = try json.try_decode<Map<Text, json.RawJson>>(text)
  is_intact = fields.all((name, _) => name is "version" | "seed" | "dares" | "moves")
  if is_intact and not text.contains("null") { save } else { none }
}

// However many moves it has, a save never reads back with other dares.
pub proof fn dares_read_back(save: SavedGame) {
  claim if read_save(json.encode(save)) is some(again) { again.dares == save.dares }
}

// A link gives the whole of a day but its moves.
pub proof fn link_holds_same_day(save: SavedGame) {
  claim if is_playable(save.version, save.dares) {
    read_link(save.dawn().link()) is some(dawn) and game_at(dawn) == SavedGame { ..save, moves: [] }
  }

  link_reads_back(save.dawn())
}

// Drawing dares takes a tenth of a second, so a new game is made only if there's none to go on
// with.
const stand_in = SavedGame { seed: 0 }

live saved =
  storage.slot(save_key, stand_in, from_text: read_save, on.outside_change: playback.skip())

// A new day that there was no room to save over the unreadable text is played all the same.
pub live is_unreadable = @saved.is_unreadable and not @saved.has_failed

// While this is false, `today` is a stand-in that mustn't be shown or played.
pub live has_day = @saved.found is not none and not @is_unreadable

// The router won't do for this. It drops a lone `#`, and it tells of a pasted link so early that a
// question about that would be declined at once, as it is by Back.
fn current_address() -> Address { split_address(window.location.href) }

var address = current_address()

task follow_address {
  loop {
    await Window.wait_for(["hashchange"])
    @saved.read_again()
    @address = current_address()
  }
}

pub fn link_to_today() -> Text { current_address().plain + @saved.value.dawn().link() }

live linked_game = read_link(@address.added).map(game_at)

// The chord can be heard before the first move, so it has to be kept from the start.
task keep_first_game {
  run while not @has_day and not @is_unreadable

  @saved.set(@linked_game else new_game(new_seed(), none))
}

// The slot doesn't count an unreadable save as an outside change.
task stop_playback {
  run while @is_unreadable

  playback.skip()
}

pub live today = play_all(cast_bells(@saved.value.seed), @saved.value.moves)
pub live dares = @saved.value.dares
pub live clues = Clues(@today)

// These differ from the day's own while a strike is being played out, so they're only for
// villagers and scenery. What the page offers has to come from `today`.
pub live shown_stop = playback.progress?.strike.thing.stop else @today.stop
pub live shown_errands = playback.errands else @today.errands

// Only a replay turns the clock back.
pub live shown_time = if @today.is_over and playback.progress is some(now) {
  now.strike.time
} else {
  @today.time
}

pub fn play(move: Move) {
  playback.skip()

  // A tab that was frozen may have missed another's save.
  @saved.read_again()
  if not @has_day { return }
  if not @today.allows(move) {
    if move is :walk(to) { explain_refusal(to) }
    return
  }

  @saved.change(it => it.moves.push(move))
  if move is :strike(_, _) and @today.strikes.last() is some(strike) { playback.show([strike]) }
}

fn explain_refusal(to: Stop) {
  if to == @today.stop or @today.is_over { return }
  if road_between(@today.stop, to) is some(road) {
    toasts.show("{capitalized(road.label)} is shut.", duration: 3s)
  } else {
    toasts.show("No road runs straight from here to the {to.label}.", duration: 3s)
  }
}

fn agrees_to_forget(question: Str, detail: Str) -> Bool {
  kept = Storage.get(:local, save_key)
  if not await dialog.confirm(question, detail: detail, accept: "Start again") { return false }

  // The player hasn't agreed to forget anything that was saved since they were asked.
  if Storage.get(:local, save_key) == kept { return true }
  @saved.read_again()
  toasts.show("Another tab has just changed your kept day, so it hasn't been forgotten.")
  false
}

pub action start_new_day() {
  skip if running

  @saved.read_again()
  (question, detail) = warning()
  if await agrees_to_forget(question, detail) { forget_day() }
}

fn warning() -> (Text, Text) {
  if @is_unreadable {
    return ("Give up on your kept day?", "You'll wake in the ditch, and a new day will replace it.")
  }

  question = if @today.is_over { "Forget this day and its tale?" } else { "Give up on this day?" }
  (question, "You'll wake in the ditch with a different chord, and today will be forgotten.")
}

pub fn forget_day() {
  var seed = new_seed()
  while cast_bells(seed).memory == @today.tuning.memory { seed = new_seed() }

  playback.skip()
  @saved.set(new_game(seed, @dares))
}

pub action try_again() {
  skip if running

  @saved.read_again()
  if not @has_day { return }
  same = if @dares is none { "bells" } else { "bells and dares" }
  detail = "You'll wake in the ditch with the same {same}, and your moves will be forgotten."
  if not await agrees_to_forget("Go back to dawn?", detail) { return }
  forget_moves()
  Window.scroll("html", 0, 0)
  Window.focus("here")
}

pub fn forget_moves() {
  playback.skip()
  @saved.change(it => it.moves.clear())
}

// On a first visit there's nothing to ask, as `keep_first_game` has already kept the link's day.
task follow_link {
  run while is_link(@address.added) and (@has_day or @is_unreadable)
  restart on @address

  if @linked_game is some(linked) {
    if @saved.found != linked and await agrees_to_link() { forget_day_for(linked) }
  } else {
    toasts.show("That link doesn't hold a day.")
  }

  // A link is followed once, and not at each reload. But another may have just been pasted over it.
  if current_address() != @address { return }
  window.history.replace_state(window.history.state, "", @address.plain)
  @address.added = ""
}

fn agrees_to_link() -> Bool {
  (question, _) = warning()
  detail =
    "You'll wake in the ditch at dawn of the link's day, which will replace the one you have."
  await agrees_to_forget(question, detail)
}

pub fn forget_day_for(linked: SavedGame) {
  playback.skip()
  @saved.set(linked)
}
