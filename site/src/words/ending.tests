import ../rules/casting { cast_bells }
import ../rules/dares { Dare, Rumor }
import ../rules/day { play_all }
import ../rules/model { Chapter, Reaction, beginning, model_after, wander }
import ../rules/villagers { Alarm, alarm_raised_by }
import ./lines { deed }

// These put the model's day into words, with none of chronicle.stet's code.

fn alarm_names(reaction: Reaction) -> List<Text> {
  reaction.by_way_of.map(signal => "{signal.who.label}'s {alarm_raised_by(signal)?.name else "?"}")
}

pub fn expected_headline(chapter: Chapter) -> Text {
  counts = ["One stroke", "Two strokes", "Three strokes", "Four strokes", "Five strokes"]
  "{counts[chapter.strokes - 1]} on the {chapter.thing.label}"
}

pub fn expected_account(reaction: Reaction) -> Text {
  (who, meaning) = (reaction.signal.who.label, reaction.signal.meaning.label)
  heard = alarm_names(reaction).last() else "it"
  match (reaction.is_renewed, alarm_raised_by(reaction.signal), reaction.is_passed_on) {
    (true, some(alarm), true) =>
      "{who} heard {heard}, was surer than ever of {meaning}, and sounded the {alarm.name} again."
    (true, _, _) => "{who} heard {heard}, and was surer than ever of {meaning}."
    (false, some(_), false) =>
      "{who} took {heard} for {meaning}, but didn't get to pass the word on."
    (false, _, _) => "{who} took {heard} for {meaning}, and {deed(reaction.signal)}."
  }
}

pub fn expected_blame(story: [Chapter], chapter: Int, reaction: Int) -> Text {
  first = beginning(story, chapter, reaction)
  var line: Text = "Begun by strike {first}"
  if first != chapter + 1 { line.add(", renewed by strike {chapter + 1}") }
  var names = alarm_names(story[chapter].reactions[reaction])
  last = names.pop() else return line
  is_renewed_at_once = first == chapter + 1 and story[chapter].reactions[reaction].is_renewed
  line.add(if is_renewed_at_once { ", renewed by way of " } else { ", by way of " })
  if names.is_empty() { "{line}{last}" } else { "{line}{names.join(", ")} and {last}" }
}

test "the tale sets each disturbance beside its own strike and alarms" (seed: Int) {
  tuning = cast_bells(seed)
  moves = wander(tuning, seed, 200)
  story = model_after(tuning, moves).story
  told = tale(play_all(tuning, moves))

  // The title and the summing up come first.
  paragraphs = told.split_text("\n\n").list()
  expect paragraphs.size == 2 + story.size
  for i, chapter in story {
    var lines: List<Text> = [
      "Strike {i + 1}, {clock_time(chapter.time)}: {expected_headline(chapter)}",
    ]
    for j, reaction in chapter.reactions {
      lines.push("- {expected_account(reaction)} ({expected_blame(story, i, j)})")
    }

    if lines.size == 1 { lines.push("Nobody heard it.") }
    expect paragraphs[2 + i] == lines.join("\n")
  }
}

// What follows "Begun by" in the first disturbance of a tale that has these words.
fn first_blame(told: Str, words: fn(Str) -> Bool) -> Text? {
  line = try told.lines().first_where(line => line.contains("(Begun by ") and words(line))
  (_, blame) = line.cut_text("(Begun by ")
  (try blame).strip_suffix(")").map(rest => Text(rest))
}

test "a rumor or a secret names the strike that the tale first blames for it" (seed: Int) {
  set_time_limit(120s)
  tuning = cast_bells(seed)
  day = play_all(tuning, wander(tuning, seed, 60))
  told = tale(day)
  for signal in Signal.all {
    (took, meaning) = ("- {signal.who.label} took ", " for {signal.meaning.label},")
    lost = first_blame(told, line => line.starts_with(took) and line.contains(meaning))
    words = standing_in_words(Dare.secret(signal).standing(day), day)
    expect words.strip_prefix("Lost by ").map(rest => Text(rest)) == lost

    for alarm in Alarm.all {
      won = first_blame(
        told,
        line => line.starts_with(took) and line.contains(alarm.name + meaning),
      )
      said = standing_in_words(Dare.rumor(Rumor { alarm, errand: signal }).standing(day), day)
      expect said.strip_prefix("Won by ") == won.map(blamed => Text(blamed.cut(',').0))
    }
  }
}

test "a line says that alarms began an errand just if they did" (seed: Int) {
  tuning = cast_bells(seed)
  moves = wander(tuning, seed, 200)
  reactions = model_after(tuning, moves).story.flat_map(chapter => chapter.reactions)
  told = tale(play_all(tuning, moves))
  lines = told.lines().filter(line => line.starts_with("- "))
  expect lines.size == reactions.size
  for i, reaction in reactions {
    // Any alarms that come after this word are said to have renewed it.
    (of_beginning, _) = lines[i].cut_text("renewed")
    expect of_beginning.contains("by way of")
      == (not reaction.by_way_of.is_empty() and not reaction.is_renewed)
  }
}

test "the summing-up reports each errand once, however often it was renewed" (seed: Int) {
  tuning = cast_bells(seed)
  moves = wander(tuning, seed, 200)
  reactions = model_after(tuning, moves).story.flat_map(chapter => chapter.reactions)
  summary = reckoning(play_all(tuning, moves))
  words = summary.split(' ').list()
  for meaning in Meaning.all {
    // Three letters tell the meanings apart, in the singular or the plural.
    place = words.find_where(word => word.starts_with(meaning.name[..3]))
    reported = if place is some(at) { words[at - 1].to_int() } else { 0 }
    expect reported == reactions.count(one => one.signal.meaning == meaning and not one.is_renewed)
  }
}

test "the ending has people use their alarms just when those really sounded" (seed: Int) {
  tuning = cast_bells(seed)
  moves = wander(tuning, seed, 200)
  story = model_after(tuning, moves).story
  for i, strike in play_all(tuning, moves).strikes {
    // Nobody hears their own alarm, so an account names it only to say that they raised it.
    told = strike.disturbances().filter(one => {
      alarm_raised_by(one.signal) is some(alarm) and account(strike, one).contains(alarm.name)
    })

    expect told.map(one => one.signal) == story[i].cries
  }
}

test "someone who's distracted before their turn isn't said to have raised an alarm" {
  // Hob's rattle sends Sister Agnes off to a wedding before she can ring for dinner.
  day = play_all(cast_bells(1), [
    :walk(:inn), :strike(:copper_pan, 4), :walk(:mill), :walk(:quarry), :strike(:crowbar, 1),
  ])
  expect tale(day).lines().filter(line => line.starts_with("- Sister Agnes")) == [
    "- Sister Agnes took it for dinner, but didn't get to pass the word on. (Begun by strike 2)",
    "- Sister Agnes took Hob's rattle for a wedding, and {deed(:agnes_wedding)}. "
      + "(Begun by strike 2, by way of Hob's rattle)",
  ]
}

test "an alarm that's raised again is told, even if nobody hears it" {
  day = play_all(cast_bells(1), [:walk(:inn), :strike(:soup_pot, 5), :strike(:soup_pot, 5)])
  expect tale(day).lines().last()
    == "- Marta heard it, was surer than ever of dinner, and sounded the gong again. "
      + "(Begun by strike 1, renewed by strike 2)"
}

test "a short day's tale, word for word" {
  day = play_all(cast_bells(1), [
    :walk(:forge), :strike(:barrel, 1), :rest, :walk(:inn), :strike(:copper_pan, 4), :walk(:mill),
    :strike(:wheel, 1), :walk(:chapel), :strike(:chapel_bell, 5), :stay_for_good,
  ])
  expect tale(day) == """
    A Clapper Without a Bell

    At 8:20 am the chapel bell had its tongue back, and the valley had some explaining to do.
    There were reports of 4 dinners, 2 weddings, 2 floods, 1 wolf, 2 storms and 1 funeral. It was all you. Wren, Pike and Sister Agnes had a quiet day.

    Strike 1, 6:10 am: One stroke on the water barrel
    - Marta took it for a funeral, and {deed(:marta_funeral)}. (Begun by strike 1)
    - Bram took it for dinner, and {deed(:bram_dinner)}. (Begun by strike 1)
    - Tam took it for a storm, and {deed(:tam_storm)}. (Begun by strike 1)
    - Marta took Tam's horn for dinner, and {deed(:marta_dinner)}. (Begun by strike 1, by way of Tam's horn)
    - Miss Quill took Tam's horn for a storm, and {deed(:quill_storm)}. (Begun by strike 1, by way of Tam's horn)
    - Old Ives took Tam's horn for dinner, and {deed(:ives_dinner)}. (Begun by strike 1, by way of Tam's horn)
    - Bram heard Marta's gong, and was surer than ever of dinner. (Begun by strike 1, renewed by way of Tam's horn and Marta's gong)
    - Osk took Marta's gong for a flood, and {deed(:osk_flood)}. (Begun by strike 1, by way of Tam's horn and Marta's gong)

    Strike 2, 7:30 am: Four strokes on the copper pan
    - Marta took it for a wedding, and {deed(:marta_wedding)}. (Begun by strike 2)
    - Osk took it for a wedding, and {deed(:osk_wedding)}. (Begun by strike 2)
    - Tam took it for a wolf, and {deed(:tam_wolf)}. (Begun by strike 2)

    Strike 3, 7:50 am: One stroke on the mill wheel
    - Osk took it for dinner, and {deed(:osk_dinner)}. (Begun by strike 3)
    - Hob took it for a flood, and {deed(:hob_flood)}. (Begun by strike 3)

    Strike 4, 8:10 am: Five strokes on the chapel bell
    - Hob heard it, and was surer than ever of a flood. (Begun by strike 3, renewed by strike 4)
    """
}
