// Several tabs share one kept day, and none may replace it unless the player gave up that very day.
import test_tabs { BrowserTab, css, open_blank_tab, open_tab }
import ./helpers { daring_link, daring_save, follow }

with test_tabs

const other_link = "#day=1.987656102.end"
const spared = "Another tab has just changed your kept day, so it hasn't been forgotten."

fn save_in(tab: BrowserTab) -> Text? { tab.stored(:local, "clapper") }

fn whereabouts(tab: BrowserTab) -> List<Text> { tab.texts(css("#here, .clock")) }

// It's at the Forge in the usual day, which there was no room for. There's room now.
fn open_unsaved_day() -> BrowserTab {
  tab = open_blank_tab()
  tab.set_storage_full(true)
  tab.visit("/{daring_link}")
  tab.click("Hop to the Forge")
  tab.set_storage_full(false)
  tab
}

fn ask_for_another_day(tab: BrowserTab, is_by_link: Bool) {
  if is_by_link { tab.visit("/{other_link}") } else { tab.click("New day") }
}

test "a yes in a tab that couldn't save spares another tab's day, and then shows it" {
  (first, second) = (open_unsaved_day(), open_tab("/"))
  second.click("Hop to the Inn")
  (screen, save) = (second.screen(), save_in(second))
  is_by_link = each(false, true)

  ask_for_another_day(first, is_by_link)
  first.click("Cancel")
  expect whereabouts(first) == ["The Forge", "6:10 am"] and save_in(first) == save

  ask_for_another_day(first, is_by_link)
  first.click("Start again")
  expect save_in(first) == save and second.screen() == screen
  expect first.is_visible(spared) and whereabouts(first) == ["The Inn", "6:10 am"]
  expect first.texts(css(".challenge")) == second.texts(css(".challenge"))

  ask_for_another_day(first, is_by_link)
  first.click("Start again")
  expect save_in(first) != save
  for tab in [first, second] { expect whereabouts(tab) == ["The Ditch", "6:00 am"] }
}

test "a save that's spared keeps its very text, even if it can't be read, and is followed" {
  (save, heading) = each(
    (`{"seed":1,"moves":[{"walk":"inn"}],"later":0}`, "The Inn"),
    ("not a game", "Your kept day can't be read."),
  )
  tab = open_unsaved_day()
  tab.store(:local, "clapper", save, is_heard: each(true, false))
  follow(tab, ["New day", "Start again"])
  expect save_in(tab) == save and tab.texts(css(":is(.here, .lost-day) h2")) == [heading]

  tab.store(:local, "clapper", daring_save)
  tab.click("Hop to the Inn")
  expect save_in(tab) == daring_save.replace("[]", `[{"walk":"inn"}]`)
}

test "a tab that's alone can give up a day that it saved only part of" {
  tab = open_tab("/{daring_link}")
  tab.click("Hop to the Inn")
  tab.set_storage_full(true)
  tab.click("Hop to the Ditch")
  tab.set_storage_full(false)
  tab.click("New day")
  tab.click("Start again")
  expect not tab.is_visible(spared) and whereabouts(tab) == ["The Ditch", "6:00 am"]
  expect save_in(tab) is some(save) and save.ends_with(`"moves":[]}`) and save != daring_save
}

test "a yes gives up a day that another tab has kept no more of than this one has shown" {
  (first, second) = (open_unsaved_day(), open_tab("/{daring_link}"))
  if each(false, true) { second.click("Hop to the Forge") }
  ask_for_another_day(first, true)
  first.click("Start again")
  expect not first.is_visible(spared)
  expect save_in(first) == `{"version":1,"seed":987656102,"moves":[]}`
}
