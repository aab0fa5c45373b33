import test_tabs { BrowserTab, css, open_blank_tab, wait }
import ../audio/speaker { Speaker }
import ../helpers {
  SilentSpeaker, expect_dares_first, follow, make_moves, open_known_game, open_phone,
  open_saved_game, usual_link, usual_save,
}
import ../links { link_to }
import ../rules/day { way_home }
import ../rules/drawing { wordiest_dares }
import ../saves { SavedGame }

with test_tabs, Speaker = SilentSpeaker {}

// From the top of the left column to the foot of the right one.
fn order_of_parts(tab: BrowserTab) -> Text {
  parts = [
    ("choices", ".things"),
    ("news", ".prologue, .reactions"),
    ("dares", ".dares"),
    ("extras", ".day-buttons"),
  ]
  var boxes = parts.map(((name, selector)) => (Text(name), tab.bounding_box(css(selector))))
  boxes.sort_with(((_, a), (_, b)) => a.x < b.x or (a.x == b.x and a.y < b.y))
  boxes.map(((name, _)) => name).join(" ")
}

test "each window has its order at dawn, after a hop, and after a strike" {
  set_time_limit(120s)
  (dares_first, news_first) = ("news dares choices extras", "news choices dares extras")
  plain = "choices news dares extras"
  (width, height, at_dawn, after_hop) = each(
    (390, 800, dares_first, news_first),
    (999, 700, dares_first, news_first),
    (1000, 700, dares_first, plain),
    (1359, 600, dares_first, plain),
    (1360, 681, dares_first, plain),
    (1360, 680, plain, plain),
  )
  tab = open_saved_game(usual_save)
  tab.resize(width, height)
  expect order_of_parts(tab) == at_dawn
  follow(tab, ["Hop to the Inn"])
  expect order_of_parts(tab) == after_hop
  follow(tab, ["One stroke on the soup pot"])
  expect order_of_parts(tab) == plain
}

test "another try goes back to the top, even if there are no dares to show" {
  set_time_limit(120s)
  tab = open_known_game()
  (width, height) = each((390, 800), (1024, 700))
  tab.resize(width, height)
  top = tab.bounding_box(css("#here")).y
  for _ in 0..2 {
    follow(tab, List.filled(3, "Three strokes on the milk churn") + ["Earlier strikes"])
    tab.click("Try this day again")
    expect tab.bounding_box(css("#here")).y < top
    tab.click("Start again")
    expect tab.bounding_box(css("#here")).y == top and tab.is_focused(css("#here"))
  }
}

test "a phone shows even wordy dares before the strike buttons, until the first move" {
  set_time_limit(120s)
  tab = open_phone(
    usual_save
      .replace(`"wren_wolf","bram_fire","osk_flood"`, `"quill_storm","ives_flood","agnes_wedding"`)
      .replace(`"horn","errand":"bram_dinner"`, `"whistle","errand":"marta_wedding"`)
  )
  expect_dares_first(tab)
  tab.tap(each("One stroke on the horseshoe", "Hop to the Inn", "Lie still for an hour"))
  expect tab.bounding_box(css(".dares")).y > tab.bounding_box(css(".roads")).y
}

test "a phone shows the dares again whenever it's back at dawn" {
  set_time_limit(120s)
  tab = open_phone(usual_save)
  (is_home, button) = each(
    (false, "Try this day again"),
    (false, "New day"),
    (true, "Try this day again"),
    (true, "Get lost again"),
  )
  if is_home { make_moves(tab, way_home) } else { follow(tab, ["Lie still for an hour"]) }
  tab.scroll_by(css(".panel"), 0.0, each(0.0, 300.0))
  tab.tap(button)
  tab.tap("Start again")
  expect_dares_first(tab)
}

test "a phone shows the dares if a day is tried again before its first move" {
  tab = open_phone(usual_save)
  follow(tab, ["Try this day again", "Start again"])
  expect_dares_first(tab)
}

test "a short, wide window has the dares beside the choices, and they follow a change of size" {
  tab = open_saved_game(usual_save)
  tab.resize(1440, 700)
  things = tab.bounding_box(css(".things"))
  expect tab.bounding_box(css(".dares")).x > things.x + things.width
  tab.resize(390, 800)
  expect_dares_first(tab)
}

test "a laptop has the dares before the strike buttons at dawn, and then after the roads" {
  tab = open_saved_game(usual_save)
  expect tab.texts(css(".dares, .things"))[0].contains("Never let")
  tab.click(each("One stroke on the horseshoe", "Hop to the Inn", "Lie still for an hour"))
  expect tab.bounding_box(css(".dares")).y > tab.bounding_box(css(".roads")).y
}

// The opening words, the dares and the churn's buttons are wholly on the screen, and in the part of
// the panel that shows.
fn expect_dawn_in_view(tab: BrowserTab, height: Int) {
  panel = tab.bounding_box(css(".panel"))
  boxes = tab.bounding_boxes(css(".prologue, .dare, .strokes [aria-label$='milk churn']"))
  expect boxes.size == 1 + 3 + 5 and not tab.overflows_horizontally(css("html, .panel"))
  for box in boxes {
    expect box.y >= max(0.0, panel.y)
    expect box.y + box.height <= min(F64(height), panel.y + panel.height)
    expect tab.bounding_boxes(css(".board, .toast")).all(other => not other.overlaps(box))
  }
}

test "a laptop shows a link's dares, the opening words and the churn without scrolling" {
  set_time_limit(120s)
  (width, height) = each((1024, 700), (1280, 720), (1440, 790), (1920, 950))
  tab = open_blank_tab()
  tab.resize(width, height)
  tab.visit("/{usual_link}")
  expect_dawn_in_view(tab, height)
  for button in ["Try this day again", "New day"] {
    follow(tab, ["One stroke on the milk churn", "Lie still for an hour", button, "Start again"])
    expect_dawn_in_view(tab, height)
  }
}

const wordiest = wordiest_dares()

fn wordy_link(seed: Int) -> Text {
  "/{link_to(SavedGame { version: 2, seed, dares: wordiest })}"
}

// The panel is narrowest at 1024, and goes into two columns at twice as wide as high.
test "a large window of any shape shows the longest dares, clear of a cut link's message" {
  set_time_limit(120s)
  tab = open_blank_tab()
  tab.add_touch_screen()
  tab.visit(wordy_link(1))
  tab.visit("/#day=")
  for width in [1024, 1100, 1280, 1399, 1400, 1920, 3840] {
    for height in [700, 701, 800, 961, 2160] {
      tab.resize(width, height)
      expect_dawn_in_view(tab, height)
    }
  }
}

type Progress = at_dawn | under_way | home

test "however a laptop's day begins, and wherever it was scrolled to, its dares are in view" {
  set_time_limit(120s)
  tab = open_blank_tab()
  tab.resize(1024, 700)
  tab.visit(wordy_link(1))
  match each(Progress.at_dawn, :under_way, :home) {
    :at_dawn => {}
    :under_way =>
      follow(tab, List.filled(3, "Three strokes on the milk churn") + ["Earlier strikes"])
    :home => make_moves(tab, way_home)
  }

  // This scrolls to the foot of the panel, and leaves the focus there.
  tab.click("Copy a link to this day")
  wait(10s)
  start = each("Try this day again", "New day", wordy_link(2))
  if start.starts_with("/") { tab.visit(start) } else { tab.click(start) }
  tab.click("Start again")
  expect_dawn_in_view(tab, 700)
}
