// Which saves can be read, and what the page does with one that can't.
import test_tabs { BrowserTab, css, wait }
import ./audio/speaker { Speaker }
import ./helpers {
  SilentSpeaker, at_the_inn, follow, from_the_future, nine_strokes, open_saved_game, put_save,
  save_in, usual_save, whereabouts,
}
import ./old_saves { kept, with_version }
import ./rules/dares { usual_dares }

// The page says so, offers no strike, hop or chord, and has left the kept text alone.
fn expect_no_day(tab: BrowserTab, save: Str) {
  expect tab.is_visible("Your kept day can't be read.") and tab.is_visible("Start a new day")
  expect tab.count(css("button")) == 3 and tab.is_visible("How to play") and tab.is_visible("Mute")
  expect tab.count(css(".map, .note")) == 0
  expect save_in(tab) == save
}

test "a save that can't be read is kept until the player agrees to a new day" with test_tabs {
  save = each(nine_strokes, from_the_future)
  tab = open_saved_game(save)
  expect_no_day(tab, save)
  tab.reload()
  expect_no_day(tab, save)
  follow(tab, ["Start a new day", "Cancel"])
  expect_no_day(tab, save)

  follow(tab, ["Start a new day", "Start again"])
  bells = tab.texts(css(".bells .note"))
  new_save = save_in(tab)
  expect whereabouts(tab) == ["The Ditch", "6:00 am"] and bells.size == 20
  expect new_save is some(text) and text.starts_with(`{"version":2,`)
  tab.reload()
  expect tab.texts(css(".bells .note")) == bells and save_in(tab) == new_save
}

test "a save of version 1, or with no version, opens without a word" with test_tabs {
  save = each(at_the_inn, `{"version":1,"seed":1,"moves":[{"walk":"inn"}]}`)
  tab = open_saved_game(save)
  expect whereabouts(tab) == ["The Inn", "6:10 am"]
  expect not tab.is_visible("Your kept day can't be read.")
  expect save_in(tab) == save
}

test "a save of version 2 names its dares, and keeps them from move to move" with test_tabs {
  expect read_save(usual_save)?.dares == usual_dares
  tab = open_saved_game(usual_save)
  tab.click("Hop to the Inn")
  expect save_in(tab) == usual_save.replace("[]", `[{"walk":"inn"}]`)
}

test "a save gains nothing by moves that the rules forbid" with test_tabs {
  tab = open_saved_game(
    `{"seed":1,"moves":[{"walk":"chapel"},{"strike":["chapel_bell",1]},"stay_for_good","rest"]}`
  )
  expect whereabouts(tab) == ["The Ditch", "7:00 am"]
  expect tab.is_visible("5 bells could be yours.")
}

test "a save whose dares are missing or make no sense can't be read" with test_tabs {
  set_time_limit(120s)
  (good, bad) = each(
    (usual_save, `{"version":2,"seed":1,"moves":[{"walk":"inn"}]}`),
    (usual_save, `{"version":2,"seed":1,"dares":null,"moves":[{"walk":"inn"}]}`),
    (`"version":2`, `"version":1`),
    (`"version":2`, `"version":3`),
    (`,"secret":"marta_funeral"`, ""),
    ("marta_funeral", "wren_funeral"),
    // A muddle has three villagers.
    (`,"osk_flood"`, ""),
    (`"osk_flood"`, `"osk_flood","tam_wolf"`),
    ("bram_fire", "wren_flood"),
    ("osk_flood", "wren_wolf"),
    ("osk_flood", "bram_wedding"),
    // Bram never takes the horn for that, Tam doesn't hear his own, and Hob is too far off.
    ("bram_dinner", "bram_wedding"),
    ("bram_dinner", "tam_storm"),
    ("bram_dinner", "hob_flood"),
    // The muddle, the rumor, its alarm or the school path needs the secret.
    ("marta_funeral", "bram_fire"),
    ("marta_funeral", "bram_dinner"),
    ("marta_funeral", "tam_storm"),
    ("marta_funeral", "quill_fire"),
  )
  save = usual_save.replace(good, bad)
  expect_no_day(open_saved_game(save), save)
}

type Damage = cut_short(keep: u16) | wrong_version(Int) | misspelled(letter: u16)

// A whole day's save, spoiled in one place.
fn damaged(damage: Damage) -> Text {
  save = kept("school.json")
  match damage {
    :cut_short(keep) => save[..Int(keep) % save.size]
    :wrong_version(number) => with_version(if number == 1 { 2 } else { number }, save)
    :misspelled(letter) => {
      letters = List.filled_by(save.size, i => i).filter(i => save[i] is 'a'..='z')
      at = letters[Int(letter) % letters.size]
      "{save[..at]}X{save[at + 1..]}"
    }
  }
}

test "no spoiled save is read" (damage: Damage) { expect read_save(damaged(damage)) is none }

test "no save with dares is read if it's cut short, or has a spoiled letter" {
  save = usual_save.replace("[]", each("[]", `[{"walk":"inn"}]`))
  for at in 0..save.size {
    expect read_save(save[..at]) is none
    if save[at] is 'a'..='z' { expect read_save("{save[..at]}X{save[at + 1..]}") is none }
  }
}

// Another tab's write goes unheard by one that's frozen, which finds out when it's next used.
type Arrival = before_opening | during_a_strike | during_a_replay | at_a_card | unheard_until(Text)

test "whatever spoils a save, and whenever, it stays until the player agrees"
    with test_tabs, Speaker = SilentSpeaker {} {
  set_time_limit(120s)
  save = damaged(each(Damage.cut_short(100), :wrong_version(0), :misspelled(6)))
  arrival: Arrival = each(
    :before_opening,
    :during_a_strike,
    :during_a_replay,
    :at_a_card,
    :unheard_until("Hop to the Forge"),
    :unheard_until("One stroke on the soup pot"),
    :unheard_until("Lie still for an hour"),
    :unheard_until("Try this day again"),
  )
  tab = open_saved_game(match arrival {
    :before_opening => save
    :during_a_replay => kept("abbey.json")
    else => at_the_inn
  })

  if arrival is :during_a_strike { tab.click("Five strokes on the soup pot") }
  if arrival is :during_a_replay { tab.click("Replay the day") }
  if arrival is :at_a_card { tab.click("Tam the shepherd") }
  put_save(tab, save, is_heard: arrival is not :unheard_until(_))
  if arrival is :unheard_until(button) { tab.click(button) }
  sounds = Speaker.play.calls.size
  wait(20s)
  expect_no_day(tab, save)
  expect Speaker.play.calls.size == sounds

  follow(tab, ["Start a new day", "Start again"])
  expect tab.count(css("dialog")) == 0
  tab.click("Hop to the Forge")
  tab.reload()
  expect whereabouts(tab) == ["The Forge", "6:10 am"]
}

test "a save is never taken for a fresh day because its moves are hidden" with test_tabs {
  save = each("", "null", `{"seed":1,"movXs":[{"walk":"inn"}]}`, `{"seed":1,"moves":null}`)
  expect_no_day(open_saved_game(save), save)
}
