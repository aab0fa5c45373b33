import test_tabs { BrowserTab, css, wait }
import ../audio/speaker { Speaker }
import ../helpers {
  SilentSpeaker, follow, open_day, open_known_game, open_phone, open_saved_game, usual_save,
}
import ../rules/casting { cast_bells }
import ../rules/model { wander }
import ../rules/ways { winning_moves }
import ../words/chronicle { move_in_words }

with test_tabs, Speaker = SilentSpeaker {}

const chapter_lines = ".chapter h3, .chapter p, .chapter small"

test "the earlier strikes can be opened during the day, and keep up with it" {
  tab = open_known_game()
  follow(tab, ["Two strokes on the horseshoe"])
  expect not tab.is_visible("Earlier strikes")
  follow(tab, ["Two strokes on the horseshoe"])
  expect tab.count(css(".chapter")) == 0
  follow(tab, ["Earlier strikes", "Hop to the Inn", "One stroke on the soup pot"])
  expect tab.texts(css(chapter_lines)) == [
    "Strike 1 · 6:00 am Two strokes on the horseshoe",
    "Wren took it for dinner, and left for the inn with eleven geese in single file.",
    "Begun by strike 1",
    "Strike 2 · 6:10 am Two strokes on the horseshoe",
    "Wren heard it, and was surer than ever of dinner.",
    "Begun by strike 1, renewed by strike 2",
  ]
  expect tab.count(css(".chapter button")) == 0 and tab.texts(css(".clock")) == ["6:40 am"]
  tab.click("Earlier strikes")
  expect tab.count(css(".chapter")) == 0
}

test "a long day's earlier strikes are in the very words of its ending" {
  set_time_limit(120s)
  moves = wander(cast_bells(13), 13, 200)
  tab = open_day(13, moves[..moves.size - 1])
  tab.click("Earlier strikes")
  earlier = tab.texts(css(chapter_lines))
  tab.click("Stay for good")
  expect tab.texts(css(".chapter:not(:last-child) :is(h3, p, small)")) == earlier
  expect earlier.size > 50
}

test "a strike's news has the dares that it settled, and no others" {
  tab = open_saved_game(usual_save)
  follow(tab, ["Four strokes on the horseshoe", "Hop to the Forge"])
  expect tab.count(css(".settled")) == 0
  follow(tab, ["Five strokes on the water barrel"])
  expect tab.texts(css(".settled :is(.standing, .challenge)"))
    == ["Won by strike 2", "Have Wren expect a wolf, Bram a fire and Osk a flood, all at once."]
  follow(tab, ["Three strokes on the anvil"])
  expect tab.count(css(".settled")) == 0
}

// All of it is on the screen, below the map.
fn expect_upshot_in_view(tab: BrowserTab) {
  (map, upshot) = (tab.bounding_box(css(".valley")), tab.bounding_box(css(".upshot")))
  expect map.y + map.height <= upshot.y and upshot.y + upshot.height <= 800.5
}

test "a phone shows a strike's clue and a lost secret without scrolling" {
  set_time_limit(120s)
  tab = open_phone(usual_save)
  tab.tap("Hop to the Forge")
  tab.tap("One stroke on the water barrel")
  for _ in 0..2 {
    expect_upshot_in_view(tab)
    expect tab.texts(css(".upshot :is(.clue, .standing, .challenge)"))
      == ["Nothing in you answers.", "Lost by strike 1", "Never let Marta expect a funeral."]
    wait(20s)
  }
}

test "a phone shows all three dares if one strike settles them" {
  set_time_limit(120s)
  save = usual_save.replace(`"horn","errand":"bram_dinner"`, `"gong","errand":"osk_flood"`)
  tab = open_phone(save.replace("marta_funeral", "quill_storm"))
  for button in [
    "Four strokes on the horseshoe",
    "Hop to the Forge",
    "Five strokes on the water barrel",
  ] {
    tab.tap(button)
  }

  expect tab.count(css(".settled li")) == 3
  expect_upshot_in_view(tab)
}

test "a phone shows the clue at every stop on the way home, and each button can be reached" {
  set_time_limit(120s)
  tab = open_phone(usual_save)
  for move in winning_moves {
    tab.tap(move_in_words(move))
    if move is :strike(_, _) { expect_upshot_in_view(tab) }
  }

  expect tab.is_visible("You won 3 of 3 dares.") and not tab.overflows_horizontally(css("html"))
}
