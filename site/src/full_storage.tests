// A tab that can't save plays on, and never costs another tab a day that it didn't show.
import random
import test_tabs { BrowserTab, css, open_blank_tab, open_tab, wait }
import ./helpers {
  at_the_inn, expect_usual_dawn, follow, from_the_future, open_saved_game, other_link, put_save,
  save_in, spared, usual_challenges, usual_link, usual_save, whereabouts,
}
import ./rules/day { dawn }
import ./words/phrases { clock_time }

with test_tabs

test "the game can be played if there's no room to save, from the start or later" {
  tab = open_blank_tab()
  tab.set_storage_full(each(false, true))
  tab.visit("/")
  bells = tab.texts(css(".bells .note"))
  tab.set_storage_full(true)
  follow(tab, ["One stroke on the horseshoe", "New day", "Cancel", "Hop to the Orchard"])
  expect whereabouts(tab) == ["The Orchard", "6:20 am"]
  expect tab.texts(css(".bells .note")) == bells
  follow(tab, ["New day", "Start again", "Hop to the Inn"])
  expect whereabouts(tab) == ["The Inn", "6:10 am"]
}

test "a damaged save can be given up for a new day, even if there's no room to save" {
  tab = open_saved_game("not a game")
  tab.set_storage_full(each(false, true))
  follow(tab, ["Start a new day", "Start again"])
  follow(tab, ["One stroke on the horseshoe", "Hop to the Orchard"])
  expect whereabouts(tab) == ["The Orchard", "6:20 am"]
}

test "a link's day can be played if there's no room to save it" {
  tab = open_blank_tab()
  tab.set_storage_full(true)
  tab.visit("/{usual_link}")
  expect_usual_dawn(tab)
  tab.click("Hop to the Inn")
  expect whereabouts(tab) == ["The Inn", "6:10 am"]
}

test "a day that there's no room to save is tried again with its own dares" {
  tab = open_blank_tab()
  tab.set_storage_full(true)
  tab.visit("/")
  drawn = tab.texts(css(".challenge, .bells .note"))
  follow(tab, ["Hop to the Inn", "Try this day again", "Start again"])
  expect whereabouts(tab) == ["The Ditch", "6:00 am"]
  expect tab.texts(css(".challenge, .bells .note")) == drawn and drawn.size == 23
}

// It's at the Forge in the usual day, which there was no room for. There's room now.
fn open_unsaved_day() -> BrowserTab {
  tab = open_blank_tab()
  tab.set_storage_full(true)
  tab.visit("/{usual_link}")
  tab.click("Hop to the Forge")
  tab.set_storage_full(false)
  tab
}

fn ask_for_another_day(tab: BrowserTab, is_by_link: Bool) {
  if is_by_link { tab.visit("/{other_link}") } else { tab.click("New day") }
}

test "a day that there was no room for is saved whole by the first move that finds room" {
  tab = open_unsaved_day()
  expect save_in(tab) is none
  tab.click("Hop to the Inn")
  expect save_in(tab) == usual_save.replace("[]", `[{"walk":"forge"},{"walk":"inn"}]`)
  tab.reload()
  expect whereabouts(tab) == ["The Inn", "6:20 am"]
}

test "a tab that's alone can give up a day that it saved only part of" {
  tab = open_tab("/{usual_link}")
  tab.click("Hop to the Inn")
  tab.set_storage_full(true)
  tab.click("Hop to the Ditch")
  tab.set_storage_full(false)
  tab.click("New day")
  tab.click("Start again")
  expect not tab.is_visible(spared) and whereabouts(tab) == ["The Ditch", "6:00 am"]
  expect save_in(tab) is some(save) and save.ends_with(`"moves":[]}`) and save != usual_save
}

test "a day that there was no room for isn't saved over another tab's" {
  tab = open_saved_game(at_the_inn)
  tab.set_storage_full(true)
  tab.click("Hop to the Forge")
  tab.set_storage_full(false)
  put_save(tab, from_the_future)
  tab.click("Hop to the Ditch")
  expect save_in(tab) == from_the_future
}

test "a tab that couldn't save tries its own day again, and leaves another tab's day alone" {
  (first, second) = (open_unsaved_day(), open_tab("/{other_link}"))
  second.click("Hop to the Inn")
  save = `{"version":1,"seed":987656102,"moves":[{"walk":"inn"}]}`

  first.click("Try this day again")
  first.click("Start again")
  expect whereabouts(first) == ["The Ditch", "6:00 am"]
  expect first.texts(css(".challenge")) == usual_challenges
  expect not first.screen().contains("Another tab") and save_in(first) == save
  first.click("Hop to the Forge")
  expect whereabouts(first) == ["The Forge", "6:10 am"] and save_in(first) == save
}

test "a yes in a tab that couldn't save spares another tab's day, and then shows it" {
  (first, second) = (open_unsaved_day(), open_tab("/"))
  second.click("Hop to the Inn")
  (screen, save) = (second.screen(), save_in(second))
  is_by_link = each(false, true)

  ask_for_another_day(first, is_by_link)
  first.click("Cancel")
  expect whereabouts(first) == ["The Forge", "6:10 am"] and save_in(first) == save

  ask_for_another_day(first, is_by_link)
  first.click("Start again")
  expect save_in(first) == save and second.screen() == screen
  expect first.is_visible(spared) and whereabouts(first) == ["The Inn", "6:10 am"]
  expect first.texts(css(".challenge")) == second.texts(css(".challenge"))

  ask_for_another_day(first, is_by_link)
  first.click("Start again")
  expect save_in(first) != save
  for tab in [first, second] { expect whereabouts(tab) == ["The Ditch", "6:00 am"] }
}

test "a save that's spared keeps its very text, even if it can't be read, and is followed" {
  (save, heading) = each(
    (`{"seed":1,"moves":[{"walk":"inn"}],"later":0}`, "The Inn"),
    ("not a game", "Your kept day can't be read."),
  )
  tab = open_unsaved_day()
  put_save(tab, save, is_heard: each(true, false))
  follow(tab, ["New day", "Start again"])
  expect save_in(tab) == save and tab.texts(css(":is(.here, .lost-day) h2")) == [heading]

  put_save(tab, usual_save)
  tab.click("Hop to the Inn")
  expect save_in(tab) == usual_save.replace("[]", `[{"walk":"inn"}]`)
}

test "a yes gives up a day that another tab has kept no more of than this one has shown" {
  (first, second) = (open_unsaved_day(), open_tab("/{usual_link}"))
  if each(false, true) { second.click("Hop to the Forge") }
  ask_for_another_day(first, true)
  first.click("Start again")
  expect not first.is_visible(spared)
  expect save_in(first) == `{"version":1,"seed":987656102,"moves":[]}`
}

// Lying still is the only move below, so a day is known by its bells and dares, and its progress by
// the clock.
data Sight { day: List<Text>, hours: Int }

fn sight_of(tab: BrowserTab) -> Sight {
  clock = tab.texts(css(".clock"))[0]
  hours = List.filled_by(24, i => clock_time(dawn + 60 * i)).find(clock)
  Sight {
    day: tab.texts(css(".bells .note, .challenge")),
    hours: hours else panic("it's too late"),
  }
}

type Deed = lie_still | try_again | new_day | paste_link | reload

fn carry_out(tab: BrowserTab, deed: Deed, seed: Int) {
  match deed {
    :lie_still => tab.click("Lie still for an hour")
    :try_again => tab.click("Try this day again")
    :new_day => tab.click("New day")
    :paste_link => tab.visit("/#day=1.{seed}.end")
    :reload => tab.reload()
  }

  if deed is :try_again | :new_day | :paste_link { tab.click("Start again") }
}

test "however two tabs take turns, a kept day is lost only to one that has shown it" {
  set_time_limit(240s)
  var rng = random.new(each(-1..7))

  // The witness saves nothing, so it always shows the kept day.
  witness = open_saved_game(usual_save)
  tabs = [open_tab("/"), open_tab("/")]
  var shown: List<List<Sight>> = [[], []]
  for turn in 0..20 {
    for i, tab in tabs { shown[i].push(sight_of(tab)) }
    (player, deed, is_full) = (rng.below(2), Deed.all[rng.below(Deed.all.size)], rng.chance(0.4))
    tab = tabs[player]
    (save, before, own) = (save_in(tab), sight_of(witness), sight_of(tab))
    tab.set_storage_full(is_full)
    carry_out(tab, deed, turn)

    after = sight_of(witness)
    if after.day != before.day or after.hours < before.hours {
      expect shown[player].any(one => one.day == before.day and one.hours >= before.hours)
    }

    // A yes either begins its day, or says that it has spared another and shows that.
    if tab.is_visible(spared) {
      expect save_in(tab) == save and sight_of(tab) == before and own != before
      wait(10s)
    } else if deed is :new_day | :paste_link {
      expect sight_of(tab).day != own.day and (is_full or sight_of(tab) == after)
    }
  }
}
