// What the page tests share.
import test_tabs { BrowserTab, css, open_blank_tab, wait }
import ./audio/speaker { Cue, Speaker }

pub data SilentSpeaker {}

pub SilentSpeaker is Speaker {
  fn play(self, _cue: Cue) {}
  fn hush(self) {}
}

// Clicks each button in turn, and lets what it starts play out.
pub fn follow(tab: BrowserTab, buttons: [Str]) {
  for button in buttons {
    tab.click(button)
    wait(20s)
  }
}

pub fn open_saved_game(save: Str) -> BrowserTab {
  tab = open_blank_tab()
  tab.store(:local, "clapper", save)
  tab.visit("/")
  tab
}

pub fn open_phone(save: Str) -> BrowserTab {
  tab = open_blank_tab()
  tab.add_touch_screen()
  tab.resize(390, 800)
  tab.store(:local, "clapper", save)
  tab.visit("/")
  tab
}

// In this game the chord is C4 D4 D5 E5, and home is the chapel. The other bells are:
// school C4 D4 C5 E5, hermitage A3 D4 C5 A5, tower C4 D4 A4 G5, and abbey G3 G4 D5 E5.
pub fn open_known_game() -> BrowserTab { open_saved_game(`{"seed": 1}`) }

// The same bells at dawn, with the usual dares of rules/dares.tests.
pub const daring_save: Text =
  `{"version":2,"seed":1,"dares":{"muddle":["wren_wolf","bram_fire","osk_flood"],`
    + `"rumor":{"alarm":"horn","errand":"bram_dinner"},"secret":"marta_funeral"},"moves":[]}`

// What a link to that day adds to the page's address.
pub const daring_link = "#day=2.1.wren_wolf.bram_fire.osk_flood.horn.bram_dinner.marta_funeral.end"

pub fn is_drawn_at(tab: BrowserTab, selector: Str, x: Int, y: Int) -> Bool {
  tab.attribute(css(selector), "style") is some(style) and style.contains("{x}px {y}px")
}

// At 390 by 800, all three are below the map, on the screen and ahead of every strike button.
pub fn expect_dares_first(tab: BrowserTab) {
  (map, dares) = (tab.bounding_box(css(".valley")), tab.bounding_box(css(".dares")))
  expect tab.texts(css(".dares .standing")) == ["Open", "Open", "Open"]
  expect map.y + map.height <= dares.y and dares.y + dares.height <= 800.0
  expect tab.bounding_boxes(css(".things button")).all(button => button.y >= dares.y + dares.height)

  // A screen reader meets them in that order too.
  expect tab.texts(css(".dares, .things"))[0].contains("Never let")
}
