// Opening the page, with or without a link.
import test_tabs { css, open_blank_tab, open_tab, wait }
import ./audio/speaker { Speaker }
import ./helpers {
  SilentSpeaker, at_the_inn, expect_dares_first, expect_usual_dawn, open_saved_game, put_save,
  save_in, usual_link, usual_save, whereabouts,
}
import ./saves { read_save }

with test_tabs

test "a first visit begins a day with dares, and so does a save's removal" {
  tab = open_tab("/")
  first = save_in(tab) else panic("nothing was saved")
  expect read_save(first)?.dares is not none

  put_save(tab, none, is_heard: each(true, false))
  tab.click("Hop to the Inn")
  second = save_in(tab) else panic("nothing was saved")
  expect read_save(second) is some(save)
    and save.dares is not none
    and save.seed != read_save(first)?.seed
}

const no_day = "That link doesn't hold a day."

test "a link's day begins at once on a first visit, and is kept like any other" {
  tab = open_tab("/{usual_link}")
  expect_usual_dawn(tab)
  expect save_in(tab) == usual_save and tab.address() == "/"
  dares = tab.texts(css(".challenge"))
  tab.click("Hop to the Inn")
  tab.reload()
  expect whereabouts(tab) == ["The Inn", "6:10 am"] and tab.count(css("dialog")) == 0
  tab.close()

  later = open_tab("/")
  expect whereabouts(later) == ["The Inn", "6:10 am"]
  expect later.texts(css(".challenge")) == dares
}

test "a link replaces what the browser keeps only after a yes" {
  set_time_limit(120s)
  save = each(
    at_the_inn,
    `{"seed":2}`,
    usual_save.replace("[]", `[{"walk":"inn"}]`),
    usual_save.replace("marta_funeral", "marta_wedding"),
    "not a game",
  )

  // It's pasted into the open page, or opened in a tab of its own.
  first = open_saved_game(save)
  before = first.screen()
  tab = if each(true, false) { first } else { open_blank_tab() }
  tab.visit("/{usual_link}")
  expect save_in(tab) == save
  tab.click("Cancel")
  for _ in 0..2 {
    expect tab.screen() == before and save_in(tab) == save
    tab.reload()
  }

  tab.visit("/{usual_link}")
  tab.click("Start again")
  expect_usual_dawn(tab)
  expect_usual_dawn(first)
  expect save_in(tab) == usual_save and tab.address() == "/"
}

test "a link asks nothing if its day is already kept, at dawn" {
  tab = open_saved_game(usual_save)
  tab.visit("/{usual_link}")
  expect_usual_dawn(tab)
  expect tab.address() == "/"
}

test "a link that's pasted over a question, or over another link, is the one that a yes opens" {
  tab = open_saved_game(at_the_inn)
  if each(true, false) { tab.click("New day") } else { tab.visit("/#day=1.7.end") }
  tab.visit("/{usual_link}")
  tab.click("Start again")
  expect_usual_dawn(tab)
  expect save_in(tab) == usual_save
}

test "a link stops a strike that's still playing out" with Speaker = SilentSpeaker {} {
  tab = open_saved_game(at_the_inn)
  tab.click("Five strokes on the soup pot")
  tab.visit("/{usual_link}")
  tab.click("Start again")
  expect tab.count(css(".thought, .ripple")) == 0
}

test "a link that's cut short says so, and a first visit has a day of its own" {
  set_time_limit(120s)
  tab = open_tab("/{usual_link[..each(usual_link.size - 1, usual_link.size / 2, 3, 1)]}")
  expect tab.is_visible(no_day) and tab.count(css(".challenge")) == 3 and tab.address() == "/"
  expect save_in(tab) is some(save) and not save.contains(`"seed":1,`)
}

test "a link that holds no day leaves what the browser keeps" {
  save = each(at_the_inn, "not a game")
  before = open_saved_game(save).texts(css("h2, .clock"))
  tab = open_tab("/{usual_link.replace("=2.", "=3.")}")
  expect tab.is_visible(no_day) and tab.count(css("dialog")) == 0
  expect tab.texts(css("h2, .clock")) == before and save_in(tab) == save
}

const cut_link: Text = "/{usual_link[..usual_link.size - 1]}"

test "a cut link still says so a minute later, until a hop or until that's closed" {
  set_time_limit(120s)
  tab = open_blank_tab()
  if each(false, true) { put_save(tab, usual_save) }
  if each(false, true) { tab.hide() }
  tab.visit(cut_link)
  wait(1m)
  tab.show()
  expect tab.is_visible(no_day)
  tab.click(each("Hop to the Inn", "Dismiss", "OK"))
  expect not tab.is_visible(no_day)
  tab.reload()
  expect not tab.is_visible(no_day)
}

test "however late a link's tab is looked at, it has its day, asks, or says that there's none" {
  set_time_limit(120s)
  link = each(usual_link, "#", "#day=1.7", usual_link.replace("horn", "drum"))
  save: Text? = each(none, some(usual_save), some(Text(at_the_inn)), some(Text("not a game")))
  tab = open_blank_tab()
  put_save(tab, save)

  // It may be pasted into a page that's open.
  if save is not none and each(false, true) { tab.visit("/") }
  tab.hide()
  tab.visit("/{link}")
  wait(1h)
  tab.show()
  expect tab.is_visible(no_day) == (link != usual_link)
  if link == usual_link and save is some(text) and text != usual_save { tab.click("Start again") }
  if link == usual_link { expect_usual_dawn(tab) }
}

test "only a move or another day in its own tab takes that message away"
    with Speaker = SilentSpeaker {} {
  set_time_limit(120s)
  (steps, stays) = each(
    ("One stroke on the horseshoe", false),
    ("Lie still for an hour", false),
    ("New day, Start again", false),
    ("/#day=1.7.end, Start again", false),
    ("/{usual_link}", false),
    ("New day, Cancel", true),
    ("/#day=1.7.end, Cancel", true),
    ("/#day=1.7", true),
    ("Try this day again, Start again", true),
    ("Mute, Remember it, How to play, Back to the valley", true),
    (List.filled(4, "Copy a link to this day").join(", "), true),
  )
  other = open_saved_game(usual_save)
  tab = open_tab(cut_link)
  is_own = each(true, false)
  for step in steps.split_text(", ") {
    used = if is_own { tab } else { other }
    if step.starts_with("/") { used.visit(step) } else { used.click(step) }
  }

  wait(1m)
  expect tab.count(css(".toast"), showing: no_day) == if stays or not is_own { 1 } else { 0 }
}

test "an address that isn't a link is left alone" {
  path = each("/", "/#here", "/?day=1")
  tab = open_tab(path)
  expect not tab.is_visible(no_day) and tab.address() == path
}

test "a phone shows a link's dares without scrolling" {
  set_time_limit(120s)
  tab = open_blank_tab()
  tab.add_touch_screen()
  tab.resize(390, 800)
  has_own_day = each(false, true)
  if has_own_day {
    tab.visit("/")
    tab.scroll_by(css(".prologue"), 0.0, 600.0)
  }

  tab.visit("/{usual_link}")
  if has_own_day { tab.tap("Start again") }
  expect_usual_dawn(tab)
  expect_dares_first(tab)
}
