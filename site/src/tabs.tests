// Several tabs share one kept day, and none may replace it unless the player gave up that very day.
// full_storage.tests has the tests in which one of them can't save.
import test_tabs { becomes_true, css, open_tab, wait }
import ./audio/speaker { Speaker }
import ./helpers {
  SilentSpeaker, at_the_inn, expect_usual_dawn, follow, from_the_future, nine_strokes,
  open_saved_game, put_save, save_in, save_text, spared, usual_link, usual_save, whereabouts,
}
import ./old_saves { kept }
import ./rules/dares { usual_dares }

with test_tabs

test "two tabs play the same day" {
  (first, second) = (open_tab("/"), open_tab("/"))
  first.click("Three strokes on the milk churn")
  second.click("Hop to the Orchard")
  expect whereabouts(first) == ["The Orchard", "6:20 am"]
  expect first.count(css(".thought")) == 3
  expect first.texts(css(".bells .note")) == second.texts(css(".bells .note"))
}

test "a day's dares are the same in every tab, whatever either does to its moves" {
  (first, second) = (open_tab("/"), open_tab("/"))
  drawn = first.texts(css(".challenge"))
  first.click("Hop to the Inn")
  follow(second, ["Hop to the Forge", "Try this day again", "Start again"])
  first.click("Lie still for an hour")
  second.reload()
  for tab in [first, second] {
    expect whereabouts(tab) == ["The Ditch", "7:00 am"]
    expect tab.texts(css(".challenge")) == drawn and drawn.size == 3
  }
}

test "a strike plays out only in its own tab, until another moves, and Mute is shared"
    with Speaker = SilentSpeaker {} {
  (first, second) = (open_saved_game(usual_save), open_tab("/"))
  first.click("Three strokes on the milk churn")
  expect first.count(css(".ripple")) == 3 and Speaker.play.calls.size == 1
  expect second.count(css(".thought")) == 3 and second.count(css(".ripple")) == 0

  wait(900ms)
  second.click("Hop to the Inn")
  expect first.count(css(".thought")) == 3 and first.count(css(".ripple")) == 0
  expect whereabouts(first) == ["The Inn", "6:20 am"]

  // Marta's gong would have sounded by now.
  wait(20s)
  expect Speaker.play.calls.size == 1

  second.click("Mute")
  expect first.attribute("Mute", "aria-pressed") == "true"
  follow(first, ["One stroke on the soup pot"])
  expect whereabouts(first) == ["The Inn", "6:30 am"] and Speaker.play.calls.size == 1
}

test "the day comes back if another tab mends its save, and a new one if that's removed" {
  tab = open_saved_game(nine_strokes)
  put_save(tab, at_the_inn)
  expect whereabouts(tab) == ["The Inn", "6:10 am"]
  put_save(tab, nine_strokes)
  put_save(tab, none)
  bells = tab.texts(css(".bells .note"))
  tab.reload()
  expect tab.texts(css(".bells .note")) == bells and bells.size == 20
}

test "agreeing to forget one day doesn't forget another that was saved meanwhile" {
  first_save = each(at_the_inn, nine_strokes)
  other = each(kept("abbey.json"), from_the_future)
  tab = open_saved_game(first_save)
  tab.click(
    if first_save == at_the_inn { each("New day", "Try this day again") } else { "Start a new day" }
  )
  put_save(tab, other, is_heard: each(true, false))
  tab.click("Start again")
  expect save_in(tab) == other
}

test "a yes to a link doesn't forget what another tab has saved meanwhile" {
  first = open_saved_game(at_the_inn)
  second = open_tab("/{usual_link}")
  first.click("Hop to the Forge")
  second.click("Start again")
  expect second.is_visible(spared)
  for tab in [first, second] { expect whereabouts(tab) == ["The Forge", "6:20 am"] }
}

test "a link asks about a save that its tab hadn't heard of, and not about one that's gone" {
  tab = open_saved_game(usual_save)
  save = each(some(Text(at_the_inn)), none)
  put_save(tab, save, is_heard: false)
  tab.visit("/{usual_link}")
  if save is not none {
    expect save_in(tab) == save
    tab.click("Start again")
  }

  expect_usual_dawn(tab)
  expect save_in(tab) == usual_save
}

// A tab that loads at the same moment may not have heard of the link's day when it saves its own.
test "a link's day that's saved over as it opens is asked about, whatever replaced it" {
  set_time_limit(120s)
  rival = each(
    save_text(2, [], dares: usual_dares),
    usual_save.replace("marta_funeral", "marta_wedding"),
    `{"version":1,"seed":987656102,"moves":[]}`,
  )
  tab = open_tab("/{usual_link}")
  wait(each(0s, 900ms))
  put_save(tab, rival, is_heard: each(true, false))
  expect becomes_true(2s, () => tab.is_visible("Give up on this day?")) and save_in(tab) == rival

  (answer, save) = each(("Start again", usual_save), ("Cancel", rival))
  follow(tab, [answer])
  expect save_in(tab) == save and tab.count(css("dialog")) == 0 and tab.address() == "/"
}

test "a link's day isn't asked about again once it's been played on, or given up" {
  (first, second) = (open_tab("/{usual_link}"), open_tab("/"))
  (tab, delay, buttons) = each(
    (second, 0s, "Hop to the Inn, Hop to the Forge"),
    (second, 0s, "Hop to the Inn, New day, Start again"),
    (first, 0s, "New day, Start again"),
    (second, 2s, "New day, Start again"),
  )
  wait(delay)
  for button in buttons.split_text(", ") { tab.click(button) }
  wait(2s)
  expect first.count(css("dialog")) == 0 and first.address() == "/"
}

test "a link's day isn't asked about again after a yes that had to spare another" {
  tab = open_tab("/{usual_link}")
  tab.click("New day")
  put_save(tab, at_the_inn, is_heard: false)
  tab.click("Start again")
  wait(2s)
  expect tab.is_visible(spared) and save_in(tab) == at_the_inn
  expect tab.count(css("dialog")) == 0 and tab.address() == "/"
}
