// The day that the browser keeps, which all of its tabs share. Only this file writes the save, and
// the claims in app.stet say when it may.
import storage
import ./playback
import ./rules/day { Move }
import ./saves { SavedGame, read_save }

const save_key = "clapper"

// Drawing dares takes a tenth of a second, so a new game is made only if there's none to go on
// with.
const stand_in = SavedGame { seed: 0 }

// A slot that fails to save stops following other tabs, and can't be told to drop what it holds. So
// `saved` is only read, and always has what the browser keeps, while `writer` does the saving.
live saved = storage.slot(
  save_key,
  stand_in,
  from_text: read_save,
  on.outside_change: if @unsaved is none { playback.skip() },
)

live writer = storage.slot(save_key, stand_in, from_text: read_save)

// A game that there was no room for, which this tab plays all the same. `last_kept` is what the
// browser kept when the tab stopped showing that.
data Unsaved { game: SavedGame, last_kept: Text? }

var unsaved: Unsaved? = none

pub live playing = @unsaved?.game else @saved.value

pub live is_unreadable = @unsaved is none and @saved.is_unreadable

// While this is false, `playing` is a stand-in that mustn't be shown or played.
pub live has_day = @unsaved is not none or (@saved.found is not none and not @is_unreadable)

// The slot doesn't count an unreadable save as an outside change.
task stop_playback {
  run while @is_unreadable

  playback.skip()
}

// This asks the browser itself, so it needs no `catch_up`.
pub fn kept_text() -> Text? { Storage.get(:local, save_key) }

// The live values above follow the save by its events, which a frozen tab misses. So whatever is
// about to decide something by them calls this first.
pub fn catch_up() { @saved.read_again() }

// A question has to be about the day that's kept now. This returns the text to check a yes against.
pub fn look_before_asking() -> Text? {
  catch_up()
  kept_text()
}

// The browser tells of other tabs' saves only between tasks. So after slow work, such as drawing
// dares, even `kept_text` is out of date until this returns.
pub fn hear_other_tabs() {
  await sleep(0s)
  catch_up()
}

fn keep(game: SavedGame) {
  last_kept = kept_text()
  @writer.set(game)

  // The caller goes on to use `playing`, so `saved` can't wait to be told of this.
  catch_up()
  @unsaved = if @writer.has_failed { Unsaved { game, last_kept } } else { none }
}

// Returns false, and saves nothing, if the browser already keeps something.
pub fn keep_first_game(game: SavedGame) -> Bool {
  if kept_text() is not none { return false }
  keep(game)
  true
}

// An unsaved game stays so if another tab has saved in the meantime.
fn keep_moves(moves: List<Move>) {
  game = SavedGame { ..@playing, moves }
  if @unsaved is some(apart) and kept_text() != apart.last_kept {
    @unsaved = Unsaved { ..apart, game }
  } else {
    keep(game)
  }
}

pub fn add_move(move: Move) { keep_moves(@playing.moves + [move]) }

// Whether the browser keeps nothing but what this tab has shown.
fn has_shown_kept_day() -> Bool {
  apart = @unsaved else return true
  text = kept_text() else return true
  text == apart.last_kept or (read_save(text) is some(other) and other.leads_to(apart.game))
}

// Carries out a yes to another day. The player hasn't agreed to forget anything that was saved
// since they were asked, or that this tab never showed. If that's what is kept, this returns false,
// and the tab shows the kept day in place of its own.
pub fn replace_day(game: SavedGame, save_when_asked: Text?) -> Bool {
  playback.skip()
  if kept_text() != save_when_asked or not has_shown_kept_day() {
    @unsaved = none
    catch_up()
    return false
  }

  keep(game)
  true
}

// Carries out a yes to another try. If the save has changed since the question, this returns false,
// and a tab that follows the kept day shows the change.
//
// This is meant to check less than `replace_day`. As with a move, `keep_moves` never writes over a
// day that this tab didn't show, so a tab that couldn't save is free to try its own day again.
pub fn forget_moves(save_when_asked: Text?) -> Bool {
  if kept_text() != save_when_asked {
    catch_up()
    return false
  }

  playback.skip()
  keep_moves([])
  true
}
