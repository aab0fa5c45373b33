// A day is worked out from a seed and its moves, so the files in kept/ record what saves have meant
// so far. If a test here fails, the days that players have kept would turn into others. Undo the
// change, or else give the rules a new version, before you write those files again.
import codec
import json
import sha256
import test_tabs { BrowserTab, css, open_blank_tab, open_tab, wait }
import ./audio/speaker { Speaker }
import ./helpers {
  SilentSpeaker, at_the_inn, follow, open_saved_game, put_save, save_in, standings, usual_save,
  whereabouts,
}
import ./rules/bells { Bell, Tuning }
import ./rules/dares { Muddle, usual_dares }
import ./rules/day { Day }
import ./rules/notes { Note }
import ./rules/sounds { Call, Sound }
import ./rules/things { Thing }
import ./rules/valley { Road }
import ./rules/villagers { Signal, Villager, road_closed_by, road_opened_by }
import ./saves { read_save }

const kept_files = embed "kept/"

fn kept(name: Str) -> Text {
  (_, bytes) = kept_files.first_where(file => file.0 == name) else panic("no such file in kept/")
  bytes.utf8_lossy().trim()
}

// The kept saves are from before saves had a version.
fn with_version(version: Int, save: Str) -> Text { "\{\"version\":{version},{save[1..]}" }

fn bells_in_words(tuning: Tuning) -> Text {
  chords = Bell.all.map(bell => tuning.chord_of(bell).notes().map(note => note.name).join(" "))
  "{chords.join(", ")}, and home is the {tuning.home.name}"
}

// A slash separates the waves of a strike.
fn transcript(day: Day) -> List<Text> {
  var lines: List<Text> = [bells_in_words(day.tuning)]
  for strike in day.strikes {
    waves = strike.waves.map(wave => {
      sound = wave.cause?.signal.who.name else "{strike.thing.name} x{strike.strokes}"
      "{sound}:{wave.reactions.map(signal => " {signal.name}").join("")}"
    })

    lines.push("{strike.time} {waves.join(" / ")}")
  }

  lines.push("{day.time} {if day.is_over { "home" } else { "lost" }} at the {day.stop.name}")
  lines
}

// A villager's name stands for their post, and a signal's for the place that it sends them to.
fn places_reached(sound: Sound) -> Text {
  posts = Villager.all.filter(villager => sound.reaches(villager.post)).map(one => one.name)
  away = Signal.all.filter(signal => sound.reaches(signal.to)).map(one => one.name)
  (posts + away).join(" ")
}

// All that the tables contribute to a day, including the parts that the kept saves don't visit.
// Rewording a label, or nudging someone without crossing a circle, doesn't change it.
fn survey() -> List<Text> {
  var lines = List<Text>()
  for road in Road.all {
    state = if road.obstacle is none { "open" } else { "shut" }
    lines.push("{road.name} joins {road.from.name} and {road.to.name}, and is {state}")
  }

  tuning = cast_bells(1)
  for thing in Thing.all {
    notes = thing.notes(tuning).map(note => note.name).join(" ")
    places = places_reached(thing.sound(tuning, 1))
    lines.push("{thing.name} at the {thing.stop.name} sounds {notes} to {places}")
  }

  for signal in Signal.all {
    if road_opened_by(signal) is some(road) { lines.push("{signal.name} opens {road.name}") }
    if road_closed_by(signal) is some(road) { lines.push("{signal.name} shuts {road.name}") }
    if signal.alarm_sound() is some(sound) {
      call = "{sound.call.pitch.name} x{sound.call.strokes}"
      lines.push("{signal.name} sounds {call} to {places_reached(sound)}")
    }
  }

  // What each pitch is taken for, from the lowest.
  for villager in Villager.all {
    for strokes in 1..=5 {
      meanings = Note.all.map(pitch => villager.interpret(Call(pitch, strokes)).meaning.name)
      lines.push("{villager.name} x{strokes}: {meanings.join(" ")}")
    }
  }

  lines
}

fn expect_lines(found: [Text], name: Str) {
  expected = kept(name)
  for i, line in expected.lines() { expect found.get(i) == line }
  expect found.size == expected.lines().size
}

test "a kept save plays back as the same day, and is written as version 1" {
  for bell in Bell.all {
    save = read_save(kept("{bell.name}.json")) else panic("a kept save can't be read")
    expect_lines(transcript(play_all(cast_bells(save.seed), save.moves)), "{bell.name}.txt")
    expect json.encode(save) == with_version(1, kept("{bell.name}.json"))
  }
}

test "the tables give any kept save the same day" { expect_lines(survey(), "tables.txt") }

test "a seed casts the bells that it always has" {
  castings = List.filled_by(1000, i => bells_in_words(cast_bells(i * 1_000_999))).join("\n")
  expect codec.hex(sha256.sha256(castings)[..8]) == "437cca319b8d0f73"
}

test "the page shows a kept ending as it was" with test_tabs {
  tab = open_saved_game(kept("school.json"))
  expect tab.texts(css(".bells .note")).join(" ")
    == "E5 D5 D4 A3 E5 D5 E4 A3 E5 C5 G4 A3 E5 C5 D4 A3 A5 D5 E4 C4"
  expect tab.texts(css(".epilogue")) == [
    "At 8:50 am the school bell had its tongue back, and the valley had some explaining to do.",
    "There were reports of 7 dinners, 2 floods, 1 fire and 4 storms. "
      + "It was all you. Hob, Pike and Sister Agnes had a quiet day.",
  ]
  expect save_in(tab) == kept("school.json")
}

test "the page goes on from a kept day, and saves each kind of move as it always has"
    with test_tabs, Speaker = SilentSpeaker {} {
  tab = open_saved_game(
    `{"seed":987656102,"moves":[{"walk":"inn"},{"walk":"forge"},{"strike":["barrel",3]},`
      + `{"strike":["anvil",1]},{"walk":"ditch"},{"walk":"orchard"},{"strike":["watering_can",3]}]}`
  )
  expect whereabouts(tab) == ["The Orchard", "7:10 am"]
  follow(tab, [
    "Five strokes on the cider vat",
    "Hop to the Schoolhouse",
    "Four strokes on the school bell",
    "Three strokes on the school bell",
    "Lie still for an hour",
    "Stay for good",
  ])
  expect save_in(tab) == with_version(1, kept("school.json"))
}

test "a save gains nothing by moves that the rules forbid" with test_tabs {
  tab = open_saved_game(
    `{"seed":1,"moves":[{"walk":"chapel"},{"strike":["chapel_bell",1]},"stay_for_good","rest"]}`
  )
  expect whereabouts(tab) == ["The Ditch", "7:00 am"]
  expect tab.is_visible("5 bells could be yours.")
}

// There are only 60 chords to draw from, so a repeat would soon come up by chance.
test "a new day never has the chord or the muddle of the day before" with test_tabs {
  set_time_limit(480s)
  tab = open_saved_game(`{"seed":1}`)
  var earlier = cast_bells(1).memory, muddle: Muddle? = none
  for _ in 0..200 {
    tab.click("New day")
    tab.click("Start again")
    save = json.decode<SavedGame>(save_in(tab) else panic("nothing was saved"))
    expect cast_bells(save.seed).memory != earlier
    earlier = cast_bells(save.seed).memory
    expect save.version == 2 and save.dares is some(drawn) and drawn.muddle != muddle
    muddle = save.dares?.muddle
  }
}

const nine_strokes = `{"seed":1,"moves":[{"walk":"inn"},{"strike":["soup_pot",9]}]}`
const from_the_future = `{"version":99,"seed":1,"moves":[{"walk":"inn"}]}`

// The page says so, offers no strike, hop or chord, and has left the kept text alone.
fn expect_no_day(tab: BrowserTab, save: Str) {
  expect tab.is_visible("Your kept day can't be read.") and tab.is_visible("Start a new day")
  expect tab.count(css("button")) == 3 and tab.is_visible("How to play") and tab.is_visible("Mute")
  expect tab.count(css(".map, .note")) == 0
  expect save_in(tab) == save
}

test "a save that can't be read is kept until the player agrees to a new day" with test_tabs {
  save = each(nine_strokes, from_the_future)
  tab = open_saved_game(save)
  expect_no_day(tab, save)
  tab.reload()
  expect_no_day(tab, save)
  follow(tab, ["Start a new day", "Cancel"])
  expect_no_day(tab, save)

  follow(tab, ["Start a new day", "Start again"])
  bells = tab.texts(css(".bells .note"))
  new_save = save_in(tab)
  expect whereabouts(tab) == ["The Ditch", "6:00 am"] and bells.size == 20
  expect new_save is some(text) and text.starts_with(`{"version":2,`)
  tab.reload()
  expect tab.texts(css(".bells .note")) == bells and save_in(tab) == new_save
}

test "a save of version 1, or with no version, opens without a word" with test_tabs {
  save = each(at_the_inn, `{"version":1,"seed":1,"moves":[{"walk":"inn"}]}`)
  tab = open_saved_game(save)
  expect whereabouts(tab) == ["The Inn", "6:10 am"]
  expect not tab.is_visible("Your kept day can't be read.")
  expect save_in(tab) == save
}

test "a save of version 2 names its dares, and keeps them from move to move" with test_tabs {
  expect read_save(usual_save)?.dares == usual_dares
  tab = open_saved_game(usual_save)
  tab.click("Hop to the Inn")
  expect save_in(tab) == usual_save.replace("[]", `[{"walk":"inn"}]`)
}

test "a first visit begins a day with dares, and so does a save's removal" with test_tabs {
  tab = open_tab("/")
  first = save_in(tab) else panic("nothing was saved")
  expect read_save(first)?.dares is not none

  put_save(tab, none, is_heard: each(true, false))
  tab.click("Hop to the Inn")
  second = save_in(tab) else panic("nothing was saved")
  expect read_save(second) is some(save)
    and save.dares is not none
    and save.seed != read_save(first)?.seed
}

test "a save whose dares are missing or make no sense can't be read" with test_tabs {
  set_time_limit(120s)
  (good, bad) = each(
    (usual_save, `{"version":2,"seed":1,"moves":[{"walk":"inn"}]}`),
    (usual_save, `{"version":2,"seed":1,"dares":null,"moves":[{"walk":"inn"}]}`),
    (`"version":2`, `"version":1`),
    (`"version":2`, `"version":3`),
    (`,"secret":"marta_funeral"`, ""),
    ("marta_funeral", "wren_funeral"),
    // A muddle has three villagers.
    (`,"osk_flood"`, ""),
    (`"osk_flood"`, `"osk_flood","tam_wolf"`),
    ("bram_fire", "wren_flood"),
    ("osk_flood", "wren_wolf"),
    ("osk_flood", "bram_wedding"),
    // Bram never takes the horn for that, Tam doesn't hear his own, and Hob is too far off.
    ("bram_dinner", "bram_wedding"),
    ("bram_dinner", "tam_storm"),
    ("bram_dinner", "hob_flood"),
    // The muddle, the rumor, its alarm or the school path needs the secret.
    ("marta_funeral", "bram_fire"),
    ("marta_funeral", "bram_dinner"),
    ("marta_funeral", "tam_storm"),
    ("marta_funeral", "quill_fire"),
  )
  save = usual_save.replace(good, bad)
  expect_no_day(open_saved_game(save), save)
}

type Damage = cut_short(keep: u16) | wrong_version(Int) | misspelled(letter: u16)

// A whole day's save, spoiled in one place.
fn damaged(damage: Damage) -> Text {
  save = kept("school.json")
  match damage {
    :cut_short(keep) => save[..Int(keep) % save.size]
    :wrong_version(number) => with_version(if number == 1 { 2 } else { number }, save)
    :misspelled(letter) => {
      letters = List.filled_by(save.size, i => i).filter(i => save[i] is 'a'..='z')
      at = letters[Int(letter) % letters.size]
      "{save[..at]}X{save[at + 1..]}"
    }
  }
}

test "no spoiled save is read" (damage: Damage) { expect read_save(damaged(damage)) is none }

test "no save with dares is read if it's cut short, or has a spoiled letter" {
  save = usual_save.replace("[]", each("[]", `[{"walk":"inn"}]`))
  for at in 0..save.size {
    expect read_save(save[..at]) is none
    if save[at] is 'a'..='z' { expect read_save("{save[..at]}X{save[at + 1..]}") is none }
  }
}

// Another tab's write goes unheard by one that's frozen, which finds out when it's next used.
type Arrival = before_opening | during_a_strike | during_a_replay | at_a_card | unheard_until(Text)

test "whatever spoils a save, and whenever, it stays until the player agrees"
    with test_tabs, Speaker = SilentSpeaker {} {
  set_time_limit(120s)
  save = damaged(each(Damage.cut_short(100), :wrong_version(0), :misspelled(6)))
  arrival: Arrival = each(
    :before_opening,
    :during_a_strike,
    :during_a_replay,
    :at_a_card,
    :unheard_until("Hop to the Forge"),
    :unheard_until("One stroke on the soup pot"),
    :unheard_until("Lie still for an hour"),
    :unheard_until("Try this day again"),
  )
  tab = open_saved_game(match arrival {
    :before_opening => save
    :during_a_replay => kept("abbey.json")
    else => at_the_inn
  })

  if arrival is :during_a_strike { tab.click("Five strokes on the soup pot") }
  if arrival is :during_a_replay { tab.click("Replay the day") }
  if arrival is :at_a_card { tab.click("Tam the shepherd") }
  put_save(tab, save, is_heard: arrival is not :unheard_until(_))
  if arrival is :unheard_until(button) { tab.click(button) }
  sounds = Speaker.play.calls.size
  wait(20s)
  expect_no_day(tab, save)
  expect Speaker.play.calls.size == sounds

  follow(tab, ["Start a new day", "Start again"])
  expect tab.count(css("dialog")) == 0
  tab.click("Hop to the Forge")
  tab.reload()
  expect whereabouts(tab) == ["The Forge", "6:10 am"]
}

test "a save is never taken for a fresh day because its moves are hidden" with test_tabs {
  save = each("", "null", `{"seed":1,"movXs":[{"walk":"inn"}]}`, `{"seed":1,"moves":null}`)
  expect_no_day(open_saved_game(save), save)
}

test "agreeing to forget one day doesn't forget another that was saved meanwhile" with test_tabs {
  asked_about = each(at_the_inn, nine_strokes)
  other = each(kept("abbey.json"), from_the_future)
  tab = open_saved_game(asked_about)
  tab.click(
    if asked_about == at_the_inn {
      each("New day", "Try this day again")
    } else {
      "Start a new day"
    }
  )
  put_save(tab, other, is_heard: each(true, false))
  tab.click("Start again")
  expect save_in(tab) == other
}

test "the day comes back if another tab mends its save, and a new one if that's removed"
    with test_tabs {
  tab = open_saved_game(nine_strokes)
  put_save(tab, at_the_inn)
  expect whereabouts(tab) == ["The Inn", "6:10 am"]
  put_save(tab, nine_strokes)
  put_save(tab, none)
  bells = tab.texts(css(".bells .note"))
  tab.reload()
  expect tab.texts(css(".bells .note")) == bells and bells.size == 20
}

test "a day that there was no room for isn't saved over another tab's" with test_tabs {
  tab = open_saved_game(at_the_inn)
  tab.set_storage_full(true)
  tab.click("Hop to the Forge")
  tab.set_storage_full(false)
  put_save(tab, from_the_future)
  tab.click("Hop to the Ditch")
  expect save_in(tab) == from_the_future
}

test "a day is tried again only after asking, with the same bells and dares"
    with test_tabs, Speaker = SilentSpeaker {} {
  tab = open_saved_game(usual_save)
  at_dawn = tab.screen()
  follow(tab, ["Hop to the Forge", "One stroke on the water barrel"])
  expect standings(tab) == ["Open", "Open", "Lost by strike 1"]
  (screen, save) = (tab.screen(), save_in(tab))
  follow(tab, ["Try this day again", "Cancel"])
  expect tab.screen() == screen and save_in(tab) == save

  // It also stops a strike that's still playing out.
  for button in ["Five strokes on the anvil", "Try this day again", "Start again"] {
    tab.click(button)
  }

  expect tab.count(css(".thought, .ripple")) == 0 and tab.is_focused(css("#here"))
  for _ in 0..2 {
    expect whereabouts(tab) == ["The Ditch", "6:00 am"]
    expect tab.is_visible("5 bells could be yours.")
    expect standings(tab) == ["Open", "Open", "Open"]
    expect tab.screen() == at_dawn and save_in(tab) == usual_save
    tab.reload()
  }
}

test "a day of version 1 stays so when it's played on and tried again, and the next has dares"
    with test_tabs {
  tab = open_saved_game(at_the_inn)
  expect whereabouts(tab) == ["The Inn", "6:10 am"] and tab.count(css(".dares")) == 0
  tab.click("Hop to the Forge")
  expect save_in(tab) == `{"version":1,"seed":1,"moves":[{"walk":"inn"},{"walk":"forge"}]}`
  follow(tab, ["Try this day again", "Start again"])
  tab.reload()
  expect save_in(tab) == `{"version":1,"seed":1,"moves":[]}`
  expect whereabouts(tab) == ["The Ditch", "6:00 am"] and tab.count(css(".dares")) == 0

  follow(tab, ["New day", "Start again"])
  expect read_save(save_in(tab) else "")?.version == 2
  expect tab.count(css(".dares li")) == 3
}

test "a day's dares are the same in every tab, whatever either does to its moves" with test_tabs {
  (first, second) = (open_tab("/"), open_tab("/"))
  drawn = first.texts(css(".challenge"))
  first.click("Hop to the Inn")
  follow(second, ["Hop to the Forge", "Try this day again", "Start again"])
  first.click("Lie still for an hour")
  second.reload()
  for tab in [first, second] {
    expect whereabouts(tab) == ["The Ditch", "7:00 am"]
    expect tab.texts(css(".challenge")) == drawn and drawn.size == 3
  }
}

test "a day that there's no room to save is tried again with its own dares" with test_tabs {
  tab = open_blank_tab()
  tab.set_storage_full(true)
  tab.visit("/")
  drawn = tab.texts(css(".challenge, .bells .note"))
  follow(tab, ["Hop to the Inn", "Try this day again", "Start again"])
  expect whereabouts(tab) == ["The Ditch", "6:00 am"]
  expect tab.texts(css(".challenge, .bells .note")) == drawn and drawn.size == 23
}
