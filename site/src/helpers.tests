// What the page tests share.
import json
import test_tabs { BrowserTab, css, open_blank_tab, wait }
import ./audio/speaker { Cue, Speaker }
import ./rules/dares { Dares }
import ./rules/day { Move }
import ./words/chronicle { move_in_words }

pub data SilentSpeaker {}

pub SilentSpeaker is Speaker {
  fn play(self, _cue: Cue) {}
  fn hush(self) {}
}

// With seed 1 the chord is C4 D4 D5 E5, and home is the chapel. The other bells are:
// school C4 D4 C5 E5, hermitage A3 D4 C5 A5, tower C4 D4 A4 G5, and abbey G3 G4 D5 E5.
// The usual day has those bells, and the usual dares of rules/dares.tests.
pub const usual_save: Text =
  `{"version":2,"seed":1,"dares":{"muddle":["wren_wolf","bram_fire","osk_flood"],`
    + `"rumor":{"alarm":"horn","errand":"bram_dinner"},"secret":"marta_funeral"},"moves":[]}`

// What a link to that day adds to the page's address.
pub const usual_link = "#day=2.1.wren_wolf.bram_fire.osk_flood.horn.bram_dinner.marta_funeral.end"

pub const usual_challenges: List<Text> = [
  "Have Wren expect a wolf, Bram a fire and Osk a flood, all at once.",
  "Have Bram take Tam's horn for dinner.",
  "Never let Marta expect a funeral.",
]

// These two days have no dares.
pub const at_the_inn = `{"seed":1,"moves":[{"walk":"inn"}]}`
pub const other_link = "#day=1.987656102.end"

// The page can read neither of these.
pub const nine_strokes = `{"seed":1,"moves":[{"walk":"inn"},{"strike":["soup_pot",9]}]}`
pub const from_the_future = `{"version":99,"seed":1,"moves":[{"walk":"inn"}]}`

pub const spared = "Another tab has just changed your kept day, so it hasn't been forgotten."

// This doesn't use the page's own writer, so it goes on giving the saves that players have.
pub fn save_text(seed: Int, moves: [Move], dares: Dares? = none) -> Text {
  three = dares else return json.fill(`{"seed":?,"moves":?}`, seed, moves)
  json.fill(`{"version":2,"seed":?,"dares":?,"moves":?}`, seed, three, moves)
}

pub fn save_in(tab: BrowserTab) -> Text? { tab.stored(:local, "clapper") }

// A page that's open takes this for another tab's doing. One that's frozen wouldn't hear of it.
pub fn put_save(tab: BrowserTab, save: Str?, is_heard: Bool = true) {
  tab.store(:local, "clapper", save, is_heard: is_heard)
}

pub fn open_saved_game(save: Str) -> BrowserTab {
  tab = open_blank_tab()
  put_save(tab, save)
  tab.visit("/")
  tab
}

pub fn open_day(seed: Int, moves: [Move], dares: Dares? = none) -> BrowserTab {
  open_saved_game(save_text(seed, moves, dares: dares))
}

// It has the usual day's bells, and no dares.
pub fn open_known_game() -> BrowserTab { open_saved_game(`{"seed": 1}`) }

pub fn open_phone(save: Str) -> BrowserTab {
  tab = open_blank_tab()
  tab.add_touch_screen()
  tab.resize(390, 800)
  put_save(tab, save)
  tab.visit("/")
  tab
}

// Clicks each button in turn, and lets what it starts play out.
pub fn follow(tab: BrowserTab, buttons: [Str]) {
  for button in buttons {
    tab.click(button)
    wait(20s)
  }
}

pub fn make_moves(tab: BrowserTab, moves: [Move]) {
  for move in moves { follow(tab, [move_in_words(move)]) }
}

// The stop's heading, and the clock.
pub fn whereabouts(tab: BrowserTab) -> List<Text> { tab.texts(css("#here, .clock")) }

pub fn standings(tab: BrowserTab) -> List<Text> { tab.texts(css(".dares .standing")) }

pub fn expect_usual_dawn(tab: BrowserTab) {
  expect whereabouts(tab) == ["The Ditch", "6:00 am"]
  expect tab.is_visible("5 bells could be yours.") and tab.count(css(".upshot, dialog")) == 0
  expect tab.texts(css(".challenge")) == usual_challenges
  expect tab.texts(css(".standing")) == ["Open", "Open", "Open"]
}

pub fn is_drawn_at(tab: BrowserTab, selector: Str, x: Int, y: Int) -> Bool {
  tab.attribute(css(selector), "style") is some(style) and style.contains("{x}px {y}px")
}

// At 390 by 800, all three are below the map, on the screen and ahead of every strike button.
pub fn expect_dares_first(tab: BrowserTab) {
  (map, dares) = (tab.bounding_box(css(".valley")), tab.bounding_box(css(".dares")))
  expect standings(tab) == ["Open", "Open", "Open"]
  expect map.y + map.height <= dares.y and dares.y + dares.height <= 800.0
  expect tab.bounding_boxes(css(".things button")).all(button => button.y >= dares.y + dares.height)

  // A screen reader meets them in that order too.
  expect tab.texts(css(".dares, .things"))[0].contains("Never let")
}
