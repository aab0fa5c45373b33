// Copying a link to the day. game.tests has "Try this day again".
import test_tabs { BrowserTab, css, open_blank_tab, open_tab }
import ../audio/speaker { Speaker }
import ../helpers {
  SilentSpeaker, at_the_inn, expect_usual_dawn, follow, make_moves, open_saved_game, put_save,
  save_in, standings, usual_link, usual_save, whereabouts,
}
import ../rules/day { way_to_ring_chapel }

with test_tabs

// Gives the copied link without its site, which is how a test's tab is told of an address.
fn copied_link(tab: BrowserTab) -> Text {
  tab.click("Copy a link to this day")
  expect tab.is_visible("The link is copied.")
  link = tab.copied() else panic("nothing was copied")
  (scheme, some(rest)) = link.cut_text("://") else panic("the link isn't a whole address")
  expect scheme is "http" | "https"
  rest[rest.find('/') else panic("the link has no path")..]
}

test "copying a link changes nothing, and a friend plays the day from dawn and copies the same link"
    with Speaker = SilentSpeaker {} {
  mine = open_saved_game(usual_save)
  at_dawn = copied_link(mine)
  follow(mine, ["Hop to the Forge", "One stroke on the water barrel"])
  (screen, save) = (mine.screen(), save_in(mine))
  link = copied_link(mine)
  expect link == "/{usual_link}" and link == at_dawn

  friend = open_tab(link, browser: "friend")
  expect_usual_dawn(friend)
  follow(friend, [
    "Hop to the Forge",
    "Five strokes on the anvil",
    "Five strokes on the water barrel",
    "Hop to the Pasture",
    "Lie still for an hour",
    "One stroke on the trough",
    "Hop to the Quarry",
    "Hop to the Mill",
    "One stroke on the mill wheel",
    "Hop to the Drowned Chapel",
    "One stroke on the chapel bell",
    "Stay for good",
  ])
  expect friend.texts(css(".epilogue"))[0].starts_with("At 8:40 am ")
  expect friend.texts(css(".standing, .score"))
    == ["You won 3 of 3 dares.", "Won by strike 2", "Won by strike 3", "Kept"]
  expect copied_link(friend) == link

  expect whereabouts(mine) == ["The Forge", "6:20 am"]
  expect standings(mine)[2] == "Lost by strike 1"
  expect mine.screen() == screen and save_in(mine) == save
}

test "copying a link lets a strike play on" with Speaker = SilentSpeaker {} {
  tab = open_saved_game(usual_save)
  tab.click("Three strokes on the milk churn")
  _ = copied_link(tab)
  expect tab.count(css(".ripple")) == 3
}

test "a link to a day of version 1 opens as version 1" with Speaker = SilentSpeaker {} {
  mine = open_saved_game(at_the_inn)
  friend = open_tab(copied_link(mine), browser: "friend")
  expect save_in(mine) == at_the_inn
  expect whereabouts(friend) == ["The Ditch", "6:00 am"]
  expect friend.count(css(".dares")) == 0
  expect save_in(friend) == `{"version":1,"seed":1,"moves":[]}`
  expect friend.texts(css("#bell-chapel .note")) == ["E5", "D5", "D4", "C4"]
  make_moves(friend, way_to_ring_chapel)
  expect friend.is_visible("This is your bell.")
}

test "a link keeps the page's query, and takes the place of its fragment" {
  tab = open_blank_tab()
  put_save(tab, usual_save)
  tab.visit("/?game=clapper#here")
  link = copied_link(tab)
  expect link == "/?game=clapper{usual_link}"
  friend = open_tab(link, browser: "friend")
  expect friend.address() == "/?game=clapper" and copied_link(friend) == link
}

// A day's home comes from its seed, which is in the save.
test "each of 200 new days has a short link, which gives a friend the same day" {
  set_time_limit(480s)
  (mine, friend) = (open_tab("/"), open_blank_tab(browser: "friend"))
  shown = css(".bells .note, .challenge")
  for _ in 0..200 {
    link = copied_link(mine)
    expect link.size - "/".size <= 200
    friend.visit(link)
    if friend.count(css("dialog")) > 0 { friend.click("Start again") }
    expect friend.texts(shown) == mine.texts(shown) and mine.texts(shown).size == 23
    expect save_in(friend) == save_in(mine)
    follow(mine, ["New day", "Start again"])
  }
}
