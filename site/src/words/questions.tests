import test_tabs { BrowserTab, css }
import ../helpers { open_saved_game, other_link, save_in, save_text }
import ../rules/dares { usual_dares }
import ../rules/day { way_home }

with test_tabs

const under_way = save_text(1, [:walk(:inn)], dares: usual_dares)
const at_home = save_text(1, way_home, dares: usual_dares)
const unreadable: Text = "not a game"

// The page is asking just this, and "Cancel" leaves the save's text as it was.
fn expect_question(tab: BrowserTab, save: Str, title: Str, detail: Str) {
  expect tab.texts(css("dialog :is(h2, p)")) == [title, detail]
  expect tab.texts(css("dialog button")) == ["Cancel", "Start again"]
  tab.click("Cancel")
  expect tab.count(css("dialog")) == 0 and save_in(tab) == save
}

test "a new day asks about a day, an ending or an unreadable save in its own words" {
  forgotten = "You'll wake in the ditch with a different chord, and today will be forgotten."
  replaced = "You'll wake in the ditch, and a new day will replace it."
  (save, button, title, detail) = each(
    (under_way, "New day", "Give up on this day?", forgotten),
    (at_home, "New day", "Forget this day and its tale?", forgotten),
    (at_home, "Get lost again", "Forget this day and its tale?", forgotten),
    (unreadable, "Start a new day", "Give up on your kept day?", replaced),
  )
  tab = open_saved_game(save)
  tab.click(button)
  expect_question(tab, save, title, detail)
}

test "a link asks what a new day would, and says that its own day will replace that one" {
  (save, title) = each(
    (under_way, "Give up on this day?"),
    (at_home, "Forget this day and its tale?"),
    (unreadable, "Give up on your kept day?"),
  )
  tab = open_saved_game(save)
  tab.visit("/{other_link}")
  detail =
    "You'll wake in the ditch at dawn of the link's day, which will replace the one you have."
  expect_question(tab, save, title, detail)
}

test "another try asks to go back to dawn, and speaks of dares only if the day has them" {
  (dares, same) = each((some(usual_dares), "the same bells and dares"), (none, "the same bells"))
  save = save_text(1, way_home[..each(1, way_home.size)], dares: dares)
  tab = open_saved_game(save)
  tab.click("Try this day again")
  detail = "You'll wake in the ditch with {same}, and your moves will be forgotten."
  expect_question(tab, save, "Go back to dawn?", detail)
}
