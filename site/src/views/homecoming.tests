import test_tabs { BrowserTab, becomes_true, css, open_tab, wait }
import ../audio/speaker { Speaker }
import ../helpers {
  SilentSpeaker, follow, is_drawn_at, make_moves, open_day, open_known_game, save_in, spared,
  standings, usual_link, whereabouts,
}
import ../rules/casting { cast_bells }
import ../rules/day { Move, play_all, way_home }
import ../rules/model { model_after, wander }
import ../rules/notes { Note }
import ../rules/things { Timbre }
import ../rules/villagers { alarm_raised_by }
import ../words/chronicle { move_in_words }
import ../words/ending { expected_account, expected_blame, expected_headline }
import ../words/phrases { clock_time }

with test_tabs, Speaker = SilentSpeaker {}

fn go_home() -> BrowserTab {
  tab = open_known_game()
  follow(tab, [
    "Hop to the Forge",
    "One stroke on the water barrel",
    "Lie still for an hour",
    "Hop to the Inn",
    "Four strokes on the copper pan",
    "Hop to the Mill",
    "Hop to the Quarry",
    "Two strokes on the ringing stone",
    "Hop to the Mill",
    "One stroke on the mill wheel",
    "Hop to the Drowned Chapel",
  ])
  expect not tab.is_visible("Stay for good")
  follow(tab, ["Five strokes on the chapel bell", "Stay for good"])
  tab
}

test "the ending lays every disturbance at the right strike's door" {
  tab = go_home()
  expect tab.texts(css(".chapter h3")) == [
    "Strike 1 · 6:10 am One stroke on the water barrel",
    "Strike 2 · 7:30 am Four strokes on the copper pan",
    "Strike 3 · 8:00 am Two strokes on the ringing stone",
    "Strike 4 · 8:20 am One stroke on the mill wheel",
    "Strike 5 · 8:40 am Five strokes on the chapel bell",
  ]
  expect tab.texts(css("#strike-1 small"))
    == List.filled(3, Text("Begun by strike 1"))
      + List.filled(3, Text("Begun by strike 1, by way of Tam's horn"))
      + [Text("Begun by strike 1, renewed by way of Tam's horn and Marta's gong")]
      + [Text("Begun by strike 1, by way of Tam's horn and Marta's gong")]
  expect tab.texts(css("#strike-2 small")) == List.filled(3, Text("Begun by strike 2"))
  expect tab.texts(css("#strike-3 p")) == ["Nobody heard it."]
  expect tab.texts(css("#strike-4 p")) == [
    "Osk took it for dinner, and turned up at the inn with his own spoon.",
    "Hob took it for a flood, and slammed the sluice, which drained the causeway.",
  ]
  expect tab.texts(css("#strike-5 p")) == ["Hob heard it, and was surer than ever of a flood."]
}

test "the ending adds up the day, outlasts a reload, and can be copied" {
  tab = go_home()
  tab.reload()
  expect tab.texts(css(".epilogue")) == [
    "At 8:50 am the chapel bell had its tongue back, and the valley had some explaining to do.",
    "There were reports of 4 dinners, 2 weddings, 2 floods, 1 wolf, 2 storms and 1 funeral. "
      + "It was all you. Wren, Pike and Sister Agnes had a quiet day.",
  ]
  tab.click("Copy the tale")
  copied = tab.copied() else panic("nothing was copied")
  expect copied.contains("Strike 3, 8:00 am: Two strokes on the ringing stone\nNobody heard it.")
  for line in tab.texts(css(".epilogue, .chapter p, .chapter small")) {
    expect copied.contains(line)
  }
}

test "a day that spares nobody sounds its chord once more, sums itself up and can be copied" {
  tab = open_tab("/{usual_link}")
  follow(tab, [
    "Hop to the Forge",
    "One stroke on the water barrel",
    "Three strokes on the anvil",
    "Hop to the Pasture",
    "One stroke on the shears",
    "Hop to the Quarry",
    "One stroke on the crowbar",
    "Three strokes on the ringing stone",
    "Hop to the Mill",
    "Hop to the Drowned Chapel",
    "One stroke on the chapel bell",
  ])
  expect tab.texts(css(".clue")) == ["Every note is yours. This is the chord."]
  played = Speaker.play.calls.size
  follow(tab, ["Stay for good"])
  expect Speaker.play.calls[played..].map(call => call.args.cue.notes) == [[:c4, :d4, :d5, :e5]]
  expect tab.texts(css(".epilogue")) == [
    "At 7:50 am the chapel bell had its tongue back, and the valley had some explaining to do.",
    "There were reports of 9 dinners, 2 weddings, 3 floods, 1 fire, 3 wolves, 2 storms and "
      + "3 funerals. It was all you. Nobody was spared.",
  ]

  // test/links.py has a browser that refuses.
  tab.click("Copy the tale")
  expect tab.is_visible("The tale is copied.")
}

test "the example in README.md ends as it says" {
  tab = open_tab("/{usual_link}")
  make_moves(tab, way_home)
  expect tab.texts(css(".epilogue, .score")) == [
    "At 7:00 am the chapel bell had its tongue back, and the valley had some explaining to do.",
    "There were reports of 2 dinners, 2 weddings, 1 flood and 1 wolf. It was all you. "
      + "Wren, Bram, Miss Quill, Old Ives, Pike and Sister Agnes had a quiet day.",
    "You won 1 of 3 dares.",
  ]
}

// Each of these seeds wanders home to a different bell.
const wandering_seeds = [24, 19, 13, 10, 0]

test "the ending of a long day is the model's, on the page and when it's copied" {
  set_time_limit(120s)
  seed = each(wandering_seeds)
  tuning = cast_bells(seed)
  moves = wander(tuning, seed, 200)
  story = model_after(tuning, moves).story
  var expected = List<Text>()
  for i, chapter in story {
    expected.push("Strike {i + 1} · {clock_time(chapter.time)} {expected_headline(chapter)}")
    if chapter.reactions.is_empty() { expected.push("Nobody heard it.") }
    for j, reaction in chapter.reactions {
      expected.extend([expected_account(reaction), expected_blame(story, i, j)])
    }
  }

  tab = open_day(seed, moves)
  expect tab.texts(css(".chapter h3, .chapter p, .chapter small")) == expected
  tab.click("Copy the tale")
  expect tab.copied() == tale(play_all(tuning, moves))
}

test "a replay sounds each strike and each alarm, in order, with its own notes and strokes" {
  set_time_limit(120s)
  seed = wandering_seeds[2]
  tuning = cast_bells(seed)
  moves = wander(tuning, seed, 200)
  var expected = List<(List<Note>, Timbre, Int)>()
  for chapter in model_after(tuning, moves).story {
    expected.push((chapter.thing.notes(tuning), chapter.thing.timbre, chapter.strokes))
    for alarm in chapter.cries.filter_map(alarm_raised_by) {
      expected.push(([alarm.call.pitch], alarm.timbre, alarm.call.strokes))
    }
  }

  tab = open_day(seed, moves)
  tab.click("Replay the day")
  wait(10m)
  cues = Speaker.play.calls.map(call => call.args.cue)
  expect cues.map(cue => (cue.notes, cue.timbre, Int(cue.strokes))) == expected
}

test "the true bell is played with the same notes and timbre as the memory" {
  tab = go_home()
  tab.click("Remember it")
  cues = Speaker.play.calls.map(call => call.args.cue)
  bell = cues.first_where(cue => cue.strokes == 5)
  expect bell?.notes == cues.last()?.notes and bell?.timbre == cues.last()?.timbre
}

test "a strange bell gives clues, but no home" {
  tab = open_known_game()
  follow(tab, [
    "Hop to the Forge",
    "Three strokes on the anvil",
    "Hop to the Pasture",
    "Two strokes on the trough",
    "Hop to the Hermitage",
    "One stroke on the hermitage bell",
  ])
  expect tab.is_visible("Something in you hums along with D4.")
    and not tab.is_visible("Stay for good")
}

test "a replay shows the valley as it was, and changes nothing" {
  set_time_limit(120s)
  tab = go_home()
  ending = tab.screen()
  tab.click("Replay strike 2")
  wait(2500ms)
  expect tab.attribute(css(".sounding"), "transform") == "translate(480 465)"
  expect is_drawn_at(tab, ".clapper", 480, 465)
  expect tab.count(css("#villager-osk .means-wedding, #strike-2.playing")) == 2
  tab.click("Stop the replay")
  expect tab.count(css("#villager-osk .means-dinner")) == 1

  tab.click("Replay the day")
  follow(tab, ["Replay strike 1"])
  expect Speaker.play.calls.last()?.args.cue.notes == [:a3, :a4]

  // There are five strikes, and two alarms.
  played = Speaker.play.calls.size
  tab.click("Replay the day")
  wait(1m)
  expect Speaker.play.calls.size == played + 7 and tab.screen() == ending
}

test "a clapper that's home stays there, until it gets lost again" {
  tab = go_home()
  tab.click(css("#stop-mill"))
  expect tab.is_visible("Home") and tab.count(css(".stop.near")) == 0
  follow(tab, ["Get lost again", "Start again"])
  expect whereabouts(tab) == ["The Ditch", "6:00 am"]
}

test "an ending is only forgotten after asking" {
  tab = go_home()
  save = save_in(tab)
  tab.click(each("Get lost again", "New day", "Try this day again"))
  expect save_in(tab) == save
  tab.click("Cancel")
  tab.reload()
  expect tab.is_visible("Home") and tab.count(css(".chapter")) == 5
}

const dinner_call = Move.strike(:horseshoe, 2)

// It has three calls to dinner from 6:00 am, and ends at 11:30 pm.
fn open_late_ending() -> BrowserTab {
  open_day(1, List.filled(3, dinner_call) + List.filled(16, Move.rest) + way_home)
}

test "a renewed errand names the strike that began it, and is reported once" {
  tab = open_late_ending()
  blames: List<Text> = [
    "Begun by strike 1",
    "Begun by strike 1, renewed by strike 2",
    "Begun by strike 1, renewed by strike 3",
  ]
  expect tab.texts(css("#strike-1 small, #strike-2 small, #strike-3 small")) == blames
  summary = tab.texts(css(".epilogue"))
  expect summary[0].starts_with("At 11:30 pm ")
  expect summary[1].starts_with("There were reports of 3 dinners, 2 weddings, 1 flood and 1 wolf. ")

  tab.click("Copy the tale")
  copied = tab.copied() else panic("nothing was copied")
  for line in summary + blames.map(one => "({one})") { expect copied.contains(line) }
}

test "a renewal names the alarms that carried the renewing sound" {
  tab = open_day(1, [Move.strike(:churn, 4), :strike(:horseshoe, 4), :rest] + way_home)
  lines = tab.texts(css("#strike-2 p, #strike-2 small"))
  expect lines[2..] == [
    "Marta heard Wren's whistle, and was surer than ever of a wedding.",
    "Begun by strike 1, renewed by strike 2, by way of Wren's whistle",
    "Bram took Wren's whistle for a wedding, and went behind the forge to wash his neck.",
    "Begun by strike 2, by way of Wren's whistle",
  ]
}

// The blames of the lines, under one strike, that have these words.
fn blames_for(tab: BrowserTab, strike: Int, words: Str) -> List<Text> {
  lines = tab.texts(css("#strike-{strike} :is(p, small)"))
  lines.chunks(2).filter(pair => pair[0].starts_with(words)).map(pair => Text(pair[1]))
}

test "an alarm that only renews its own strike's errand isn't said to have begun it" {
  tab = open_tab("/{usual_link.replace("horn.bram_dinner", "whistle.marta_wedding")}")
  follow(tab, [
    "Hop to the Forge",
    "Five strokes on the anvil",
    "Five strokes on the anvil",
    "Lie still for an hour",
    "Hop to the Ditch",
  ])
  for move in way_home { tab.click(move_in_words(move)) }

  surer = "Marta heard Wren's whistle, and was surer than ever of a wedding."
  tab.click("Copy the tale")
  copied = tab.copied() else panic("nothing was copied")
  for (strike, words, blame) in [
    (1, surer, "Begun by strike 1, renewed by way of Wren's whistle"),
    (1, "Bram took Wren's whistle for a wedding", "Begun by strike 1, by way of Wren's whistle"),
    (2, surer, "Begun by strike 1, renewed by strike 2, by way of Wren's whistle"),
  ] {
    expect blames_for(tab, strike, words) == [blame]
    expect copied.lines().any(line => line.starts_with("- {words}") and line.ends_with("({blame})"))
  }

  reports = "There were reports of 4 dinners, 5 weddings, 1 flood, 4 fires and 3 wolves."
  expect tab.texts(css(".standing"))[1] == "Not won" and tab.has_text(css(".epilogue"), reports)
  expect copied.contains("for a wedding. (Not won)") and copied.contains(reports)
}

test "the earlier strikes tell of such a renewal too, with all of its alarms" {
  tab = open_tab("/{usual_link}")
  barrel = "One stroke on the water barrel"
  follow(tab, ["Hop to the Forge", barrel, barrel, "Earlier strikes"])
  expect blames_for(tab, 1, "Bram took it for dinner") == ["Begun by strike 1"]
  expect blames_for(tab, 1, "Bram heard Marta's gong, and was surer than ever of dinner.")
    == ["Begun by strike 1, renewed by way of Tam's horn and Marta's gong"]
  expect blames_for(tab, 1, "Osk took Marta's gong for a flood")
    == ["Begun by strike 1, by way of Tam's horn and Marta's gong"]
  expect standings(tab)[1..] == ["Open", "Lost by strike 1"]
}

test "an errand that was interrupted, or ran out, begins afresh" {
  between: List<Move> = each([:strike(:churn, 4)], [dinner_call, :rest])
  tab = open_day(1, [dinner_call] + between + [dinner_call, :rest] + way_home)
  expect tab.texts(css("#strike-3 small")) == ["Begun by strike 3"]
}

// The sky and the shade over the valley are both those of this part of the day.
fn is_lit_as(tab: BrowserTab, light: Str) -> Bool {
  tab.count(css(".{light} > .sun, .shade.{light}")) == 2
}

test "a strike replays under its own sky, and the ending's comes back" {
  tab = open_late_ending()
  expect is_lit_as(tab, "night")
  tab.click("Replay strike 1")
  expect is_lit_as(tab, "dawn")
  tab.click("Replay strike 4")
  expect is_lit_as(tab, "night")
  tab.click("Replay the day")
  expect is_lit_as(tab, "dawn")
  tab.click("Stop the replay")
  expect is_lit_as(tab, "night")
  follow(tab, ["Replay strike 1"])
  expect is_lit_as(tab, "night")
}

fn sky(tab: BrowserTab) -> List<Text?> {
  [
    tab.attribute(css("g:has(> .sun)"), "class"),
    tab.attribute(css(".sun"), "style"),
    tab.attribute(css(".shade"), "class"),
  ]
}

test "at any hour, a strike replays under the sky that it was struck under" {
  set_time_limit(120s)
  tab = open_known_game()
  var skies = List<List<Text?>>()
  for _ in 0..8 {
    skies.push(sky(tab))
    tab.click("Two strokes on the horseshoe")
    for _ in 0..3 { tab.click("Lie still for an hour") }
  }

  for move in way_home {
    if move is :strike(_, _) { skies.push(sky(tab)) }
    tab.click(move_in_words(move))
  }

  at_the_end = sky(tab)
  tab.click("Replay the day")
  for i, expected in skies {
    expect becomes_true(10s, () => tab.count(css("#strike-{i + 1}.playing")) == 1)
    expect sky(tab) == expected
  }

  wait(20s)
  expect sky(tab) == at_the_end and Set.of(skies + [at_the_end]).size == 12
}
