import json
import test_tabs { css }
import ../audio/speaker { Speaker }
import ../helpers { SilentSpeaker, follow, open_known_game, open_saved_game }
import ../rules/casting { cast_bells }
import ../rules/model { wander }

with test_tabs, Speaker = SilentSpeaker {}

const chapter_lines = ".chapter h3, .chapter p, .chapter small"

test "the earlier strikes can be opened during the day, and keep up with it" {
  tab = open_known_game()
  follow(tab, ["Two strokes on the horseshoe"])
  expect not tab.is_visible("Earlier strikes")
  follow(tab, ["Two strokes on the horseshoe"])
  expect tab.count(css(".chapter")) == 0
  follow(tab, ["Earlier strikes", "Hop to the Inn", "One stroke on the soup pot"])
  expect tab.texts(css(chapter_lines)) == [
    "Strike 1 · 6:00 am Two strokes on the horseshoe",
    "Wren took it for dinner, and left for the inn with eleven geese in single file.",
    "Begun by strike 1",
    "Strike 2 · 6:10 am Two strokes on the horseshoe",
    "Wren heard it, and was surer than ever of dinner.",
    "Begun by strike 1, renewed by strike 2",
  ]
  expect tab.count(css(".chapter button")) == 0 and tab.texts(css(".clock")) == ["6:40 am"]
  tab.click("Earlier strikes")
  expect tab.count(css(".chapter")) == 0
}

test "a long day's earlier strikes are in the very words of its ending" {
  set_time_limit(120s)
  moves = wander(cast_bells(13), 13, 200)
  tab = open_saved_game("\{\"seed\":13,\"moves\":{json.encode(moves[..moves.size - 1])}\}")
  tab.click("Earlier strikes")
  earlier = tab.texts(css(chapter_lines))
  tab.click("Stay for good")
  expect tab.texts(css(".chapter:not(:last-child) :is(h3, p, small)")) == earlier
  expect earlier.size > 50
}
