import test_tabs { BrowserTab, css, open_blank_tab, open_tab, wait }
import ./audio/speaker { Speaker }
import ./helpers {
  SilentSpeaker, at_the_inn, expect_dares_first, follow, make_moves, open_saved_game, other_link,
  put_save, save_in, spared, standings, usual_challenges, usual_link, usual_save, whereabouts,
}
import ./rules/dares { usual_dares }
import ./rules/day { way_to_ring_chapel }

// Links that have been sent can't be changed, so these have to go on meaning the same days.
test "a link is written and read as it always has been" {
  (game, link) = each(
    (SavedGame { version: 2, seed: 1, dares: usual_dares }, usual_link),
    (SavedGame { version: 1, seed: 987656102, dares: none }, "#day=1.987656102.end"),
  )
  expect link_to(game) == link and read_link(link) == game
}

test "a link reads back just if its dares make sense" (seed: Int, dares: Dares?) {
  game = SavedGame { version: if dares is none { 1 } else { 2 }, seed, dares }
  makes_sense = dares?.make_sense() else true
  expect read_link(link_to(game)) == if makes_sense { some(game) } else { none }
}

test "any seed that a save can hold has a link" {
  seed = each(0, -1, 999_999_999, Int.max_value(), Int.min_value())
  game = each(
    SavedGame { version: 1, seed, dares: none },
    SavedGame { version: 2, seed, dares: usual_dares },
  )
  expect read_link(link_to(game)) == game and link_to(game).size <= 200
}

test "a link that's cut short anywhere is still known for one, and holds no day" {
  link = each(usual_link, other_link)
  for size in 1..link.size {
    expect is_link(link[..size]) and read_link(link[..size]) is none
  }
}

test "a link with an unknown version, or dares that are missing or make no sense, holds no day" {
  (good, bad) = each(
    ("=2.", "=3."),
    ("=2.", "=0."),
    ("=2.", "=1."),
    ("=2.", "=02."),
    ("=2.", "=+2."),
    (usual_link, "#day=2.1.end"),
    (".1.", ".x."),
    (".1.", ".99999999999999999999."),
    (".osk_flood", ""),
    ("osk_flood", "wren_flood"),
    ("horn", "drum"),
    ("bram_dinner", "hob_flood"),
    ("marta_funeral", "wren_funeral"),
    ("marta_funeral", "bram_fire"),
  )
  link = usual_link.replace(good, bad)
  expect is_link(link) and read_link(link) is none
}

expect not is_link("") and not is_link("#here") and not is_link("#days")

const no_day = "That link doesn't hold a day."

fn expect_usual_dawn(tab: BrowserTab) {
  expect whereabouts(tab) == ["The Ditch", "6:00 am"]
  expect tab.is_visible("5 bells could be yours.") and tab.count(css(".upshot, dialog")) == 0
  expect tab.texts(css(".challenge")) == usual_challenges
  expect tab.texts(css(".standing")) == ["Open", "Open", "Open"]
}

test "a link's day begins at once on a first visit, and is kept like any other" with test_tabs {
  tab = open_tab("/{usual_link}")
  expect_usual_dawn(tab)
  expect save_in(tab) == usual_save and tab.address() == "/"
  dares = tab.texts(css(".challenge"))
  tab.click("Hop to the Inn")
  tab.reload()
  expect whereabouts(tab) == ["The Inn", "6:10 am"] and tab.count(css("dialog")) == 0
  tab.close()

  later = open_tab("/")
  expect whereabouts(later) == ["The Inn", "6:10 am"]
  expect later.texts(css(".challenge")) == dares
}

test "a link's day can be played if there's no room to save it" with test_tabs {
  tab = open_blank_tab()
  tab.set_storage_full(true)
  tab.visit("/{usual_link}")
  expect_usual_dawn(tab)
  tab.click("Hop to the Inn")
  expect whereabouts(tab) == ["The Inn", "6:10 am"]
}

test "a link replaces what the browser keeps only after a yes" with test_tabs {
  set_time_limit(120s)
  save = each(
    at_the_inn,
    `{"seed":2}`,
    usual_save.replace("[]", `[{"walk":"inn"}]`),
    usual_save.replace("marta_funeral", "marta_wedding"),
    "not a game",
  )

  // It's pasted into the open page, or opened in a tab of its own.
  first = open_saved_game(save)
  before = first.screen()
  tab = if each(true, false) { first } else { open_blank_tab() }
  tab.visit("/{usual_link}")
  expect save_in(tab) == save
  tab.click("Cancel")
  for _ in 0..2 {
    expect tab.screen() == before and save_in(tab) == save
    tab.reload()
  }

  tab.visit("/{usual_link}")
  tab.click("Start again")
  expect_usual_dawn(tab)
  expect_usual_dawn(first)
  expect save_in(tab) == usual_save and tab.address() == "/"
}

test "a link asks nothing if its day is already kept, at dawn" with test_tabs {
  tab = open_saved_game(usual_save)
  tab.visit("/{usual_link}")
  expect_usual_dawn(tab)
  expect tab.address() == "/"
}

test "a link asks about a save that its tab hadn't heard of, and not about one that's gone"
    with test_tabs {
  tab = open_saved_game(usual_save)
  save = each(some(Text(at_the_inn)), none)
  put_save(tab, save, is_heard: false)
  tab.visit("/{usual_link}")
  if save is not none {
    expect save_in(tab) == save
    tab.click("Start again")
  }

  expect_usual_dawn(tab)
  expect save_in(tab) == usual_save
}

test "a yes to a link doesn't forget what another tab has saved meanwhile" with test_tabs {
  first = open_saved_game(at_the_inn)
  second = open_tab("/{usual_link}")
  first.click("Hop to the Forge")
  second.click("Start again")
  expect second.is_visible(spared)
  for tab in [first, second] { expect whereabouts(tab) == ["The Forge", "6:20 am"] }
}

test "a link that's pasted over a question, or over another link, is the one that a yes opens"
    with test_tabs {
  tab = open_saved_game(at_the_inn)
  if each(true, false) { tab.click("New day") } else { tab.visit("/#day=1.7.end") }
  tab.visit("/{usual_link}")
  tab.click("Start again")
  expect_usual_dawn(tab)
  expect save_in(tab) == usual_save
}

test "a link stops a strike that's still playing out" with test_tabs, Speaker = SilentSpeaker {} {
  tab = open_saved_game(at_the_inn)
  tab.click("Five strokes on the soup pot")
  tab.visit("/{usual_link}")
  tab.click("Start again")
  expect tab.count(css(".thought, .ripple")) == 0
}

test "a link that's cut short says so, and a first visit has a day of its own" with test_tabs {
  set_time_limit(120s)
  tab = open_tab("/{usual_link[..each(usual_link.size - 1, usual_link.size / 2, 3, 1)]}")
  expect tab.is_visible(no_day) and tab.count(css(".challenge")) == 3 and tab.address() == "/"
  expect save_in(tab) is some(save) and not save.contains(`"seed":1,`)
}

test "a link that holds no day leaves what the browser keeps" with test_tabs {
  save = each(at_the_inn, "not a game")
  before = open_saved_game(save).texts(css("h2, .clock"))
  tab = open_tab("/{usual_link.replace("=2.", "=3.")}")
  expect tab.is_visible(no_day) and tab.count(css("dialog")) == 0
  expect tab.texts(css("h2, .clock")) == before and save_in(tab) == save
}

const cut_link: Text = "/{usual_link[..usual_link.size - 1]}"

test "a cut link still says so a minute later, until a hop or until that's closed" with test_tabs {
  set_time_limit(120s)
  tab = open_blank_tab()
  if each(false, true) { put_save(tab, usual_save) }
  if each(false, true) { tab.hide() }
  tab.visit(cut_link)
  wait(1m)
  tab.show()
  expect tab.is_visible(no_day)
  tab.click(each("Hop to the Inn", "Dismiss", "OK"))
  expect not tab.is_visible(no_day)
  tab.reload()
  expect not tab.is_visible(no_day)
}

test "however late a link's tab is looked at, it has its day, asks, or says that there's none"
    with test_tabs {
  set_time_limit(120s)
  link = each(usual_link, "#", "#day=1.7", usual_link.replace("horn", "drum"))
  save: Text? = each(none, some(usual_save), some(Text(at_the_inn)), some(Text("not a game")))
  tab = open_blank_tab()
  put_save(tab, save)

  // It may be pasted into a page that's open.
  if save is not none and each(false, true) { tab.visit("/") }
  tab.hide()
  tab.visit("/{link}")
  wait(1h)
  tab.show()
  expect tab.is_visible(no_day) == (link != usual_link)
  if link == usual_link and save is some(text) and text != usual_save { tab.click("Start again") }
  if link == usual_link { expect_usual_dawn(tab) }
}

test "only a move or another day in its own tab takes that message away"
    with test_tabs, Speaker = SilentSpeaker {} {
  set_time_limit(120s)
  (steps, stays) = each(
    ("One stroke on the horseshoe", false),
    ("Lie still for an hour", false),
    ("New day, Start again", false),
    ("/#day=1.7.end, Start again", false),
    ("/{usual_link}", false),
    ("New day, Cancel", true),
    ("/#day=1.7.end, Cancel", true),
    ("/#day=1.7", true),
    ("Try this day again, Start again", true),
    ("Mute, Remember it, How to play, Back to the valley", true),
    (List.filled(4, "Copy a link to this day").join(", "), true),
  )
  other = open_saved_game(usual_save)
  tab = open_tab(cut_link)
  is_own = each(true, false)
  for step in steps.split_text(", ") {
    used = if is_own { tab } else { other }
    if step.starts_with("/") { used.visit(step) } else { used.click(step) }
  }

  wait(1m)
  expect tab.count(css(".toast"), showing: no_day) == if stays or not is_own { 1 } else { 0 }
}

test "an address that isn't a link is left alone" with test_tabs {
  address = each("/", "/#here", "/?day=1")
  tab = open_tab(address)
  expect not tab.is_visible(no_day) and tab.address() == address
}

test "a phone shows a link's dares without scrolling" with test_tabs {
  set_time_limit(120s)
  tab = open_blank_tab()
  tab.add_touch_screen()
  tab.resize(390, 800)
  has_own_day = each(false, true)
  if has_own_day {
    tab.visit("/")
    tab.scroll_by(css(".prologue"), 0.0, 600.0)
  }

  tab.visit("/{usual_link}")
  if has_own_day { tab.tap("Start again") }
  expect_usual_dawn(tab)
  expect_dares_first(tab)
}

// Gives the copied link without its site, which is how a test's tab is told of an address.
fn copy_link(tab: BrowserTab) -> Text {
  tab.click("Copy a link to this day")
  expect tab.is_visible("The link is copied.")
  link = tab.copied() else panic("nothing was copied")
  (scheme, some(rest)) = link.cut_text("://") else panic("the link isn't a whole address")
  expect scheme is "http" | "https"
  rest[rest.find('/') else panic("the link has no path")..]
}

test "copying a link changes nothing, and a friend plays the day from dawn and copies the same link"
    with test_tabs, Speaker = SilentSpeaker {} {
  mine = open_saved_game(usual_save)
  at_dawn = copy_link(mine)
  follow(mine, ["Hop to the Forge", "One stroke on the water barrel"])
  (screen, save) = (mine.screen(), save_in(mine))
  link = copy_link(mine)
  expect link == "/{usual_link}" and link == at_dawn

  friend = open_tab(link, browser: "friend")
  expect_usual_dawn(friend)
  follow(friend, [
    "Hop to the Forge",
    "Five strokes on the anvil",
    "Five strokes on the water barrel",
    "Hop to the Pasture",
    "Lie still for an hour",
    "One stroke on the trough",
    "Hop to the Quarry",
    "Hop to the Mill",
    "One stroke on the mill wheel",
    "Hop to the Drowned Chapel",
    "One stroke on the chapel bell",
    "Stay for good",
  ])
  expect friend.texts(css(".epilogue"))[0].starts_with("At 8:40 am ")
  expect friend.texts(css(".standing, .score"))
    == ["You won 3 of 3 dares.", "Won by strike 2", "Won by strike 3", "Kept"]
  expect copy_link(friend) == link

  expect whereabouts(mine) == ["The Forge", "6:20 am"]
  expect standings(mine)[2] == "Lost by strike 1"
  expect mine.screen() == screen and save_in(mine) == save
}

test "copying a link lets a strike play on" with test_tabs, Speaker = SilentSpeaker {} {
  tab = open_saved_game(usual_save)
  tab.click("Three strokes on the milk churn")
  _ = copy_link(tab)
  expect tab.count(css(".ripple")) == 3
}

test "a link to a day of version 1 opens as version 1" with test_tabs, Speaker = SilentSpeaker {} {
  mine = open_saved_game(at_the_inn)
  friend = open_tab(copy_link(mine), browser: "friend")
  expect save_in(mine) == at_the_inn
  expect whereabouts(friend) == ["The Ditch", "6:00 am"]
  expect friend.count(css(".dares")) == 0
  expect save_in(friend) == `{"version":1,"seed":1,"moves":[]}`
  expect friend.texts(css("#bell-chapel .note")) == ["E5", "D5", "D4", "C4"]
  make_moves(friend, way_to_ring_chapel)
  expect friend.is_visible("This is your bell.")
}

test "a link keeps the page's query, and takes the place of its fragment" with test_tabs {
  tab = open_blank_tab()
  put_save(tab, usual_save)
  tab.visit("/?game=clapper#here")
  link = copy_link(tab)
  expect link == "/?game=clapper{usual_link}"
  friend = open_tab(link, browser: "friend")
  expect friend.address() == "/?game=clapper" and copy_link(friend) == link
}

// A day's home comes from its seed, which is in the save.
test "each of 200 new days has a short link, which gives a friend the same day" with test_tabs {
  set_time_limit(480s)
  (mine, friend) = (open_tab("/"), open_blank_tab(browser: "friend"))
  shown = css(".bells .note, .challenge")
  for _ in 0..200 {
    link = copy_link(mine)
    expect link.size - "/".size <= 200
    friend.visit(link)
    if friend.count(css("dialog")) > 0 { friend.click("Start again") }
    expect friend.texts(shown) == mine.texts(shown) and mine.texts(shown).size == 23
    expect save_in(friend) == save_in(mine)
    follow(mine, ["New day", "Start again"])
  }
}
