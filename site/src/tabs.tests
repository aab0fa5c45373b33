// Several tabs share one kept day, and none may replace it unless the player gave up that very day.
import random
import test_tabs { BrowserTab, becomes_true, css, open_blank_tab, open_tab, wait }
import ./audio/speaker { Speaker }
import ./helpers {
  SilentSpeaker, at_the_inn, follow, open_saved_game, other_link, put_save, save_in, save_text,
  spared, usual_challenges, usual_link, usual_save, whereabouts,
}
import ./rules/dares { usual_dares }
import ./rules/day { dawn }
import ./words/phrases { clock_time }

with test_tabs

// It's at the Forge in the usual day, which there was no room for. There's room now.
fn open_unsaved_day() -> BrowserTab {
  tab = open_blank_tab()
  tab.set_storage_full(true)
  tab.visit("/{usual_link}")
  tab.click("Hop to the Forge")
  tab.set_storage_full(false)
  tab
}

fn ask_for_another_day(tab: BrowserTab, is_by_link: Bool) {
  if is_by_link { tab.visit("/{other_link}") } else { tab.click("New day") }
}

test "a day that there was no room for is saved whole by the first move that finds room" {
  tab = open_unsaved_day()
  expect save_in(tab) is none
  tab.click("Hop to the Inn")
  expect save_in(tab) == usual_save.replace("[]", `[{"walk":"forge"},{"walk":"inn"}]`)
  tab.reload()
  expect whereabouts(tab) == ["The Inn", "6:20 am"]
}

test "a tab that couldn't save tries its own day again, and leaves another tab's day alone" {
  (first, second) = (open_unsaved_day(), open_tab("/{other_link}"))
  second.click("Hop to the Inn")
  save = `{"version":1,"seed":987656102,"moves":[{"walk":"inn"}]}`

  first.click("Try this day again")
  first.click("Start again")
  expect whereabouts(first) == ["The Ditch", "6:00 am"]
  expect first.texts(css(".challenge")) == usual_challenges
  expect not first.screen().contains("Another tab") and save_in(first) == save
  first.click("Hop to the Forge")
  expect whereabouts(first) == ["The Forge", "6:10 am"] and save_in(first) == save
}

test "a strike plays out only in its own tab, until another moves, and Mute is shared"
    with Speaker = SilentSpeaker {} {
  (first, second) = (open_saved_game(usual_save), open_tab("/"))
  first.click("Three strokes on the milk churn")
  expect first.count(css(".ripple")) == 3 and Speaker.play.calls.size == 1
  expect second.count(css(".thought")) == 3 and second.count(css(".ripple")) == 0

  wait(900ms)
  second.click("Hop to the Inn")
  expect first.count(css(".thought")) == 3 and first.count(css(".ripple")) == 0
  expect whereabouts(first) == ["The Inn", "6:20 am"]

  // Marta's gong would have sounded by now.
  wait(20s)
  expect Speaker.play.calls.size == 1

  second.click("Mute")
  expect first.attribute("Mute", "aria-pressed") == "true"
  follow(first, ["One stroke on the soup pot"])
  expect whereabouts(first) == ["The Inn", "6:30 am"] and Speaker.play.calls.size == 1
}

test "a yes in a tab that couldn't save spares another tab's day, and then shows it" {
  (first, second) = (open_unsaved_day(), open_tab("/"))
  second.click("Hop to the Inn")
  (screen, save) = (second.screen(), save_in(second))
  is_by_link = each(false, true)

  ask_for_another_day(first, is_by_link)
  first.click("Cancel")
  expect whereabouts(first) == ["The Forge", "6:10 am"] and save_in(first) == save

  ask_for_another_day(first, is_by_link)
  first.click("Start again")
  expect save_in(first) == save and second.screen() == screen
  expect first.is_visible(spared) and whereabouts(first) == ["The Inn", "6:10 am"]
  expect first.texts(css(".challenge")) == second.texts(css(".challenge"))

  ask_for_another_day(first, is_by_link)
  first.click("Start again")
  expect save_in(first) != save
  for tab in [first, second] { expect whereabouts(tab) == ["The Ditch", "6:00 am"] }
}

test "a save that's spared keeps its very text, even if it can't be read, and is followed" {
  (save, heading) = each(
    (`{"seed":1,"moves":[{"walk":"inn"}],"later":0}`, "The Inn"),
    ("not a game", "Your kept day can't be read."),
  )
  tab = open_unsaved_day()
  put_save(tab, save, is_heard: each(true, false))
  follow(tab, ["New day", "Start again"])
  expect save_in(tab) == save and tab.texts(css(":is(.here, .lost-day) h2")) == [heading]

  put_save(tab, usual_save)
  tab.click("Hop to the Inn")
  expect save_in(tab) == usual_save.replace("[]", `[{"walk":"inn"}]`)
}

test "a tab that's alone can give up a day that it saved only part of" {
  tab = open_tab("/{usual_link}")
  tab.click("Hop to the Inn")
  tab.set_storage_full(true)
  tab.click("Hop to the Ditch")
  tab.set_storage_full(false)
  tab.click("New day")
  tab.click("Start again")
  expect not tab.is_visible(spared) and whereabouts(tab) == ["The Ditch", "6:00 am"]
  expect save_in(tab) is some(save) and save.ends_with(`"moves":[]}`) and save != usual_save
}

test "a yes gives up a day that another tab has kept no more of than this one has shown" {
  (first, second) = (open_unsaved_day(), open_tab("/{usual_link}"))
  if each(false, true) { second.click("Hop to the Forge") }
  ask_for_another_day(first, true)
  first.click("Start again")
  expect not first.is_visible(spared)
  expect save_in(first) == `{"version":1,"seed":987656102,"moves":[]}`
}

// A tab that loads at the same moment may not have heard of the link's day when it saves its own.
test "a link's day that's saved over as it opens is asked about, whatever replaced it" {
  set_time_limit(120s)
  rival = each(
    save_text(2, [], dares: usual_dares),
    usual_save.replace("marta_funeral", "marta_wedding"),
    `{"version":1,"seed":987656102,"moves":[]}`,
  )
  tab = open_tab("/{usual_link}")
  wait(each(0s, 900ms))
  put_save(tab, rival, is_heard: each(true, false))
  expect becomes_true(2s, () => tab.is_visible("Give up on this day?")) and save_in(tab) == rival

  (answer, save) = each(("Start again", usual_save), ("Cancel", rival))
  follow(tab, [answer])
  expect save_in(tab) == save and tab.count(css("dialog")) == 0 and tab.address() == "/"
}

test "a link's day isn't asked about again once it's been played on, or given up" {
  (first, second) = (open_tab("/{usual_link}"), open_tab("/"))
  (tab, delay, buttons) = each(
    (second, 0s, "Hop to the Inn, Hop to the Forge"),
    (second, 0s, "Hop to the Inn, New day, Start again"),
    (first, 0s, "New day, Start again"),
    (second, 2s, "New day, Start again"),
  )
  wait(delay)
  for button in buttons.split_text(", ") { tab.click(button) }
  wait(2s)
  expect first.count(css("dialog")) == 0 and first.address() == "/"
}

test "a link's day isn't asked about again after a yes that had to spare another" {
  tab = open_tab("/{usual_link}")
  tab.click("New day")
  put_save(tab, at_the_inn, is_heard: false)
  tab.click("Start again")
  wait(2s)
  expect tab.is_visible(spared) and save_in(tab) == at_the_inn
  expect tab.count(css("dialog")) == 0 and tab.address() == "/"
}

// Lying still is the only move below, so a day is known by its bells and dares, and its progress by
// the clock.
data Sight { day: List<Text>, hours: Int }

fn sight_of(tab: BrowserTab) -> Sight {
  clock = tab.texts(css(".clock"))[0]
  hours = List.filled_by(24, i => clock_time(dawn + 60 * i)).find(clock)
  Sight {
    day: tab.texts(css(".bells .note, .challenge")),
    hours: hours else panic("it's too late"),
  }
}

type Deed = lie_still | try_again | new_day | paste_link | reload

fn carry_out(tab: BrowserTab, deed: Deed, seed: Int) {
  match deed {
    :lie_still => tab.click("Lie still for an hour")
    :try_again => tab.click("Try this day again")
    :new_day => tab.click("New day")
    :paste_link => tab.visit("/#day=1.{seed}.end")
    :reload => tab.reload()
  }

  if deed is :try_again | :new_day | :paste_link { tab.click("Start again") }
}

test "however two tabs take turns, a kept day is lost only to one that has shown it" {
  set_time_limit(240s)
  var rng = random.new(each(-1..7))

  // The witness saves nothing, so it always shows the kept day.
  witness = open_saved_game(usual_save)
  tabs = [open_tab("/"), open_tab("/")]
  var shown: List<List<Sight>> = [[], []]
  for turn in 0..20 {
    for i, tab in tabs { shown[i].push(sight_of(tab)) }
    (player, deed, is_full) = (rng.below(2), Deed.all[rng.below(Deed.all.size)], rng.chance(0.4))
    tab = tabs[player]
    (save, before, own) = (save_in(tab), sight_of(witness), sight_of(tab))
    tab.set_storage_full(is_full)
    carry_out(tab, deed, turn)

    after = sight_of(witness)
    if after.day != before.day or after.hours < before.hours {
      expect shown[player].any(one => one.day == before.day and one.hours >= before.hours)
    }

    // A yes either begins its day, or says that it has spared another and shows that.
    if tab.is_visible(spared) {
      expect save_in(tab) == save and sight_of(tab) == before and own != before
      wait(10s)
    } else if deed is :new_day | :paste_link {
      expect sight_of(tab).day != own.day and (is_full or sight_of(tab) == after)
    }
  }
}
