// A day is worked out from a seed and its moves, so the files in kept/ record what saves have meant
// so far. If a test here fails, the days that players have kept would turn into others. Undo the
// change, or else give the rules a new version, before you write those files again.
import codec
import json
import sha256
import test_tabs { css }
import ./audio/speaker { Speaker }
import ./helpers { SilentSpeaker, follow, open_saved_game, save_in, whereabouts }
import ./rules/bells { Bell, Tuning }
import ./rules/casting { cast_bells }
import ./rules/day { Day, play_all }
import ./rules/notes { Note }
import ./rules/sounds { Call, Sound }
import ./rules/things { Thing }
import ./rules/valley { Road }
import ./rules/villagers { Signal, Villager, road_closed_by, road_opened_by }
import ./saves { read_save }

const kept_files = embed "kept/"

pub fn kept(name: Str) -> Text {
  (_, bytes) = kept_files.first_where(file => file.0 == name) else panic("no such file in kept/")
  bytes.utf8_lossy().trim()
}

// The kept saves are from before saves had a version.
pub fn with_version(version: Int, save: Str) -> Text { "\{\"version\":{version},{save[1..]}" }

fn bells_in_words(tuning: Tuning) -> Text {
  chords = Bell.all.map(bell => tuning.chord_of(bell).notes().map(note => note.name).join(" "))
  "{chords.join(", ")}, and home is the {tuning.home.name}"
}

// A slash separates the waves of a strike.
fn transcript(day: Day) -> List<Text> {
  var lines: List<Text> = [bells_in_words(day.tuning)]
  for strike in day.strikes {
    waves = strike.waves.map(wave => {
      sound = wave.cause?.signal.who.name else "{strike.thing.name} x{strike.strokes}"
      "{sound}:{wave.reactions.map(signal => " {signal.name}").join("")}"
    })

    lines.push("{strike.time} {waves.join(" / ")}")
  }

  lines.push("{day.time} {if day.is_over { "home" } else { "lost" }} at the {day.stop.name}")
  lines
}

// A villager's name stands for their post, and a signal's for the place that it sends them to.
fn places_reached(sound: Sound) -> Text {
  posts = Villager.all.filter(villager => sound.reaches(villager.post)).map(one => one.name)
  away = Signal.all.filter(signal => sound.reaches(signal.to)).map(one => one.name)
  (posts + away).join(" ")
}

// All that the tables contribute to a day, including the parts that the kept saves don't visit.
// Rewording a label, or nudging someone without crossing a circle, doesn't change it.
fn survey() -> List<Text> {
  var lines = List<Text>()
  for road in Road.all {
    state = if road.obstacle is none { "open" } else { "shut" }
    lines.push("{road.name} joins {road.from.name} and {road.to.name}, and is {state}")
  }

  tuning = cast_bells(1)
  for thing in Thing.all {
    notes = thing.notes(tuning).map(note => note.name).join(" ")
    places = places_reached(thing.sound(tuning, 1))
    lines.push("{thing.name} at the {thing.stop.name} sounds {notes} to {places}")
  }

  for signal in Signal.all {
    if road_opened_by(signal) is some(road) { lines.push("{signal.name} opens {road.name}") }
    if road_closed_by(signal) is some(road) { lines.push("{signal.name} shuts {road.name}") }
    if signal.alarm_sound() is some(sound) {
      call = "{sound.call.pitch.name} x{sound.call.strokes}"
      lines.push("{signal.name} sounds {call} to {places_reached(sound)}")
    }
  }

  // What each pitch is taken for, from the lowest.
  for villager in Villager.all {
    for strokes in 1..=5 {
      meanings = Note.all.map(pitch => villager.interpret(Call(pitch, strokes)).meaning.name)
      lines.push("{villager.name} x{strokes}: {meanings.join(" ")}")
    }
  }

  lines
}

fn expect_lines(found: [Text], name: Str) {
  expected = kept(name)
  for i, line in expected.lines() { expect found.get(i) == line }
  expect found.size == expected.lines().size
}

test "a kept save plays back as the same day, and is written as version 1" {
  for bell in Bell.all {
    save = read_save(kept("{bell.name}.json")) else panic("a kept save can't be read")
    expect_lines(transcript(play_all(cast_bells(save.seed), save.moves)), "{bell.name}.txt")
    expect json.encode(save) == with_version(1, kept("{bell.name}.json"))
  }
}

test "the tables give any kept save the same day" { expect_lines(survey(), "tables.txt") }

test "a seed casts the bells that it always has" {
  castings = List.filled_by(1000, i => bells_in_words(cast_bells(i * 1_000_999))).join("\n")
  expect codec.hex(sha256.sha256(castings)[..8]) == "437cca319b8d0f73"
}

test "the page shows a kept ending as it was" with test_tabs {
  tab = open_saved_game(kept("school.json"))
  expect tab.texts(css(".bells .note")).join(" ")
    == "E5 D5 D4 A3 E5 D5 E4 A3 E5 C5 G4 A3 E5 C5 D4 A3 A5 D5 E4 C4"
  expect tab.texts(css(".epilogue")) == [
    "At 8:50 am the school bell had its tongue back, and the valley had some explaining to do.",
    "There were reports of 7 dinners, 2 floods, 1 fire and 4 storms. "
      + "It was all you. Hob, Pike and Sister Agnes had a quiet day.",
  ]
  expect save_in(tab) == kept("school.json")
}

test "the page goes on from a kept day, and saves each kind of move as it always has"
    with test_tabs, Speaker = SilentSpeaker {} {
  tab = open_saved_game(
    `{"seed":987656102,"moves":[{"walk":"inn"},{"walk":"forge"},{"strike":["barrel",3]},`
      + `{"strike":["anvil",1]},{"walk":"ditch"},{"walk":"orchard"},{"strike":["watering_can",3]}]}`
  )
  expect whereabouts(tab) == ["The Orchard", "7:10 am"]
  follow(tab, [
    "Five strokes on the cider vat",
    "Hop to the Schoolhouse",
    "Four strokes on the school bell",
    "Three strokes on the school bell",
    "Lie still for an hour",
    "Stay for good",
  ])
  expect save_in(tab) == with_version(1, kept("school.json"))
}
