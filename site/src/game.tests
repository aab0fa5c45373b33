// New days, other tries, and what a reload keeps, in a single tab with room to save.
import json
import test_tabs { css, open_blank_tab, open_tab }
import ./audio/speaker { Speaker }
import ./helpers {
  SilentSpeaker, at_the_inn, follow, from_the_future, nine_strokes, open_saved_game, put_save,
  save_in, standings, usual_save, whereabouts,
}
import ./old_saves { kept }
import ./rules/dares { Muddle }
import ./saves { read_save }

// There are only 60 chords to draw from, so a repeat would soon come up by chance.
test "a new day never has the chord or the muddle of the day before" with test_tabs {
  set_time_limit(480s)
  tab = open_saved_game(`{"seed":1}`)
  var earlier = cast_bells(1).memory, muddle: Muddle? = none
  for _ in 0..200 {
    tab.click("New day")
    tab.click("Start again")
    save = json.decode<SavedGame>(save_in(tab) else panic("nothing was saved"))
    expect cast_bells(save.seed).memory != earlier
    earlier = cast_bells(save.seed).memory
    expect save.version == 2 and save.dares is some(drawn) and drawn.muddle != muddle
    muddle = save.dares?.muddle
  }
}

test "a first visit begins a day with dares, and so does a save's removal" with test_tabs {
  tab = open_tab("/")
  first = save_in(tab) else panic("nothing was saved")
  expect read_save(first)?.dares is not none

  put_save(tab, none, is_heard: each(true, false))
  tab.click("Hop to the Inn")
  second = save_in(tab) else panic("nothing was saved")
  expect read_save(second) is some(save)
    and save.dares is not none
    and save.seed != read_save(first)?.seed
}

test "agreeing to forget one day doesn't forget another that was saved meanwhile" with test_tabs {
  asked_about = each(at_the_inn, nine_strokes)
  other = each(kept("abbey.json"), from_the_future)
  tab = open_saved_game(asked_about)
  tab.click(
    if asked_about == at_the_inn {
      each("New day", "Try this day again")
    } else {
      "Start a new day"
    }
  )
  put_save(tab, other, is_heard: each(true, false))
  tab.click("Start again")
  expect save_in(tab) == other
}

test "the day comes back if another tab mends its save, and a new one if that's removed"
    with test_tabs {
  tab = open_saved_game(nine_strokes)
  put_save(tab, at_the_inn)
  expect whereabouts(tab) == ["The Inn", "6:10 am"]
  put_save(tab, nine_strokes)
  put_save(tab, none)
  bells = tab.texts(css(".bells .note"))
  tab.reload()
  expect tab.texts(css(".bells .note")) == bells and bells.size == 20
}

test "a day that there was no room for isn't saved over another tab's" with test_tabs {
  tab = open_saved_game(at_the_inn)
  tab.set_storage_full(true)
  tab.click("Hop to the Forge")
  tab.set_storage_full(false)
  put_save(tab, from_the_future)
  tab.click("Hop to the Ditch")
  expect save_in(tab) == from_the_future
}

test "a day is tried again only after asking, with the same bells and dares"
    with test_tabs, Speaker = SilentSpeaker {} {
  tab = open_saved_game(usual_save)
  at_dawn = tab.screen()
  follow(tab, ["Hop to the Forge", "One stroke on the water barrel"])
  expect standings(tab) == ["Open", "Open", "Lost by strike 1"]
  (screen, save) = (tab.screen(), save_in(tab))
  follow(tab, ["Try this day again", "Cancel"])
  expect tab.screen() == screen and save_in(tab) == save

  // It also stops a strike that's still playing out.
  for button in ["Five strokes on the anvil", "Try this day again", "Start again"] {
    tab.click(button)
  }

  expect tab.count(css(".thought, .ripple")) == 0 and tab.is_focused(css("#here"))
  for _ in 0..2 {
    expect whereabouts(tab) == ["The Ditch", "6:00 am"]
    expect tab.is_visible("5 bells could be yours.")
    expect standings(tab) == ["Open", "Open", "Open"]
    expect tab.screen() == at_dawn and save_in(tab) == usual_save
    tab.reload()
  }
}

test "a day of version 1 stays so when it's played on and tried again, and the next has dares"
    with test_tabs {
  tab = open_saved_game(at_the_inn)
  expect whereabouts(tab) == ["The Inn", "6:10 am"] and tab.count(css(".dares")) == 0
  tab.click("Hop to the Forge")
  expect save_in(tab) == `{"version":1,"seed":1,"moves":[{"walk":"inn"},{"walk":"forge"}]}`
  follow(tab, ["Try this day again", "Start again"])
  tab.reload()
  expect save_in(tab) == `{"version":1,"seed":1,"moves":[]}`
  expect whereabouts(tab) == ["The Ditch", "6:00 am"] and tab.count(css(".dares")) == 0

  follow(tab, ["New day", "Start again"])
  expect read_save(save_in(tab) else "")?.version == 2
  expect tab.count(css(".dares li")) == 3
}

test "a day's dares are the same in every tab, whatever either does to its moves" with test_tabs {
  (first, second) = (open_tab("/"), open_tab("/"))
  drawn = first.texts(css(".challenge"))
  first.click("Hop to the Inn")
  follow(second, ["Hop to the Forge", "Try this day again", "Start again"])
  first.click("Lie still for an hour")
  second.reload()
  for tab in [first, second] {
    expect whereabouts(tab) == ["The Ditch", "7:00 am"]
    expect tab.texts(css(".challenge")) == drawn and drawn.size == 3
  }
}

test "a day that there's no room to save is tried again with its own dares" with test_tabs {
  tab = open_blank_tab()
  tab.set_storage_full(true)
  tab.visit("/")
  drawn = tab.texts(css(".challenge, .bells .note"))
  follow(tab, ["Hop to the Inn", "Try this day again", "Start again"])
  expect whereabouts(tab) == ["The Ditch", "6:00 am"]
  expect tab.texts(css(".challenge, .bells .note")) == drawn and drawn.size == 23
}
