// New days, other tries, and what a reload keeps, in a single tab with room to save.
import json
import test_tabs { css, open_tab, wait }
import ./audio/speaker { Speaker }
import ./helpers {
  SilentSpeaker, at_the_inn, follow, open_known_game, open_saved_game, save_in, standings,
  usual_save, whereabouts,
}
import ./rules/dares { Muddle }
import ./saves { read_save }

with test_tabs

test "a reload keeps the day, even in the middle of a strike" {
  tab = open_tab("/")
  bells = tab.texts(css(".bells .note"))
  tab.reload()
  tab.click("Three strokes on the milk churn")
  tab.reload()
  expect tab.texts(css(".bells .note")) == bells
  expect tab.count(css(".thought")) == 3 and tab.texts(css(".clock")) == ["6:10 am"]
}

test "a day in progress is only given up after asking" {
  tab = open_known_game()
  follow(tab, ["One stroke on the horseshoe", "New day", "Cancel"])
  expect tab.texts(css(".clock")) == ["6:10 am"]
  tab.click("Five strokes on the horseshoe")
  tab.click("New day")
  tab.click("Start again")
  wait(3s)
  expect tab.texts(css(".clock")) == ["6:00 am"]
    and tab.count(css(".thought, .ripple, .is-yours")) == 0
}

// There are only 60 chords to draw from, so a repeat would soon come up by chance.
test "a new day never has the chord or the muddle of the day before" {
  set_time_limit(480s)
  tab = open_saved_game(`{"seed":1}`)
  var earlier = cast_bells(1).memory, muddle: Muddle? = none
  for _ in 0..200 {
    tab.click("New day")
    tab.click("Start again")
    save = json.decode<SavedGame>(save_in(tab) else panic("nothing was saved"))
    expect cast_bells(save.seed).memory != earlier
    earlier = cast_bells(save.seed).memory
    expect save.version == 2 and save.dares is some(drawn) and drawn.muddle != muddle
    muddle = save.dares?.muddle
  }
}

test "a day is tried again only after asking, with the same bells and dares"
    with Speaker = SilentSpeaker {} {
  tab = open_saved_game(usual_save)
  at_dawn = tab.screen()
  follow(tab, ["Hop to the Forge", "One stroke on the water barrel"])
  expect standings(tab) == ["Open", "Open", "Lost by strike 1"]
  (screen, save) = (tab.screen(), save_in(tab))
  follow(tab, ["Try this day again", "Cancel"])
  expect tab.screen() == screen and save_in(tab) == save

  // It also stops a strike that's still playing out.
  for button in ["Five strokes on the anvil", "Try this day again", "Start again"] {
    tab.click(button)
  }

  expect tab.count(css(".thought, .ripple")) == 0 and tab.is_focused(css("#here"))
  for _ in 0..2 {
    expect whereabouts(tab) == ["The Ditch", "6:00 am"]
    expect tab.is_visible("5 bells could be yours.")
    expect standings(tab) == ["Open", "Open", "Open"]
    expect tab.screen() == at_dawn and save_in(tab) == usual_save
    tab.reload()
  }
}

test "a day of version 1 stays so when it's played on and tried again, and the next has dares" {
  tab = open_saved_game(at_the_inn)
  expect whereabouts(tab) == ["The Inn", "6:10 am"] and tab.count(css(".dares")) == 0
  tab.click("Hop to the Forge")
  expect save_in(tab) == `{"version":1,"seed":1,"moves":[{"walk":"inn"},{"walk":"forge"}]}`
  follow(tab, ["Try this day again", "Start again"])
  tab.reload()
  expect save_in(tab) == `{"version":1,"seed":1,"moves":[]}`
  expect whereabouts(tab) == ["The Ditch", "6:00 am"] and tab.count(css(".dares")) == 0

  follow(tab, ["New day", "Start again"])
  expect read_save(save_in(tab) else "")?.version == 2
  expect tab.count(css(".dares li")) == 3
}
