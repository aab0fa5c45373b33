import sim { always }
import test_tabs { BrowserTab, css, in_row, open_tab, wait }
import ./audio/speaker { Cue }
import ./helpers {
  SilentSpeaker, follow, is_drawn_at, open_day, open_known_game, usual_link, whereabouts,
}
import ./rules/casting { cast_bells }
import ./rules/model { Model, wander }
import ./words/ending { expected_account, expected_headline }
import ./words/phrases { clock_time }

with test_tabs

test "the clapper hops along an open road, and not along a shut one" {
  tab = open_tab("/")
  expect tab.texts(css(".stop.near")) == ["Inn", "Forge"] and tab.count(css(".road.shut")) == 8
  tab.click(css("#stop-orchard"))
  expect tab.is_visible("Goose Lane is shut.")
  tab.click(css("#stop-abbey"))
  expect tab.is_visible("No road runs straight from here to the Abbey.")
  expect tab.texts(css(".stop.near")) == ["Inn", "Forge"]
  tab.click(css("#stop-inn"))
  expect tab.texts(css(".stop.near")) == ["Ditch", "Forge"]
}

test "a strike is heard by those it names, and the news tells what they did" {
  tab = open_tab("/")
  expect tab.texts(css(".hearers")) == ["Wren and Marta will hear.", "Wren will hear."]
  expect tab.attribute(css("#earshot-churn"), "r") == "180"
  expect tab.texts(css(".things .note")) == ["E4", "E5", "E5", "A5"]
  follow(tab, ["One stroke on the milk churn"])
  expect tab.texts(css(".reactions li")) == [
    "Wren took it for dinner, and left for the inn with eleven geese in single file.",
    "Marta took it for a funeral, and went from door to door with a ham, asking who it was for.",
  ]
  expect tab.count(css(".thought")) == 2 and tab.count(css("#villager-marta .means-funeral")) == 1
  expect tab.count(css("#road-goose_lane:not(.shut) .cleared")) == 1
  expect tab.texts(css(".hearers")) == ["Wren will hear.", "Wren will hear."]
  expect tab.texts(css(".clock")) == ["6:10 am"]
}

test "an alarm is seen and heard after the strike that set it off" with Speaker = SilentSpeaker {} {
  tab = open_tab("/")
  tab.click("Three strokes on the milk churn")
  expect tab.count(css(".ripple")) == 3 and tab.count(css(".thought")) == 0
  expect Speaker.play.calls.map(call => call.args.cue)
    == [Cue { notes: [:e4, :e5], timbre: :tin, strokes: 3 }]
  wait(3s)
  expect tab.count(css(".reactions li")) == 2 and tab.count(css(".thought")) == 2
  expect tab.attribute(css(".sounding"), "transform") == "translate(540 428)"
  expect tab.attribute(css(".sounding .earshot"), "r") == "150"
  expect tab.is_visible("Strike 1 · Three strokes on the milk churn")
  gong = Speaker.play.calls[1].args.cue
  expect gong.notes == [:c4] and gong.strokes == 3 and gong.pan > 0.0
  wait(3s)
  expect tab.texts(css(".reactions li")).last()
    == "Osk took Marta's gong for a flood, and began an ark, right across the causeway."
  expect tab.count(css(".ripple")) == 0
}

test "moving on while a strike plays out loses none of its effects" {
  tab = open_tab("/")
  tab.click("Three strokes on the milk churn")
  tab.click(css("#stop-inn"))
  expect tab.count(css(".thought")) == 3 and tab.count(css(".reactions li")) == 3
  wait(2s)
  expect tab.count(css(".thought")) == 3 and tab.count(css(".ripple")) == 0
}

test "muting silences what's ringing and what follows" with Speaker = SilentSpeaker {} {
  tab = open_tab("/")
  tab.click("Three strokes on the milk churn")
  follow(tab, ["Mute", "One stroke on the horseshoe"])
  expect Speaker.hush.calls.size == 1 and Speaker.play.calls.size == 1
  tab.reload()
  expect tab.attribute("Mute", "aria-pressed") == "true"
  follow(tab, ["Mute", "One stroke on the horseshoe"])
  expect Speaker.play.calls.size == 2
}

test "the roads say why they're shut, and how long they'll stay open" {
  tab = open_tab("/")
  expect tab.is_disabled("Hop to the Orchard")
  follow(tab, ["Four strokes on the milk churn"])
  expect tab.texts(css(".roads p")) == [
    "The cart track is open.",
    "Wren is blocking Cinder Lane until 7:10 am, on account of a flood.",
    "Goose Lane is open until 7:10 am.",
  ]
  expect tab.is_disabled("Hop to the Forge") and tab.count(css("#road-cinder_lane .no-entry")) == 1

  follow(tab, ["Hop to the Orchard"])
  expect tab.is_focused(css("#here"))
  follow(tab, ["Lie still for an hour"])
  expect whereabouts(tab) == ["The Orchard", "7:20 am"]
  expect tab.texts(css(".roads p"))[0]
    == "Geese hold the lane. They follow Wren anywhere, even to dinner."
  expect tab.is_disabled("Hop to the Ditch") and tab.count(css(".thought, .no-entry")) == 0
}

test "from the moment of a strike, the page offers the roads that it leaves open"
    with Speaker = SilentSpeaker {} {
  tab = open_known_game()
  follow(tab, ["Hop to the Forge"])
  tab.click("Five strokes on the anvil")
  always(
    () => {
      tab.texts(css(".roads button:not([disabled])")) == ["Ditch", "Pasture"]
        and tab.texts(css(".stop.near")) == ["Ditch", "Pasture"]
        and tab.texts(css(".roads p"))[1]
          == "Marta is blocking the High Street until 7:20 am, on account of a wedding."
    },
    () => wait(20s),
  )
}

test "a shut road gives its obstacle, and then whoever blocks it" with Speaker = SilentSpeaker {} {
  tab = open_known_game()
  follow(tab, ["Hop to the Forge", "Three strokes on the anvil", "Hop to the Pasture"])
  expect tab.texts(css("li:has([aria-label='Hop to the Watchtower']) p")) == [
    "The barrier is down. Pike would lift it for a fire. "
      + "Tam is blocking the tower track until 7:20 am, on account of a wolf.",
  ]
}

test "the school path's hint says that Miss Quill is too far off" with Speaker = SilentSpeaker {} {
  tab = open_known_game()
  follow(tab, ["One stroke on the horseshoe", "Hop to the Orchard"])
  expect tab.texts(css("li:has([aria-label='Hop to the Schoolhouse']) p")) == [
    "The gate is locked for lessons. Miss Quill would open it for a fire. Coax her closer first.",
  ]
}

test "a road that two people block names both" with Speaker = SilentSpeaker {} {
  tab = open_known_game()
  follow(tab, [
    "Four strokes on the milk churn",
    "Hop to the Orchard",
    "Five strokes on the cider vat",
    "Hop to the Ditch",
  ])
  expect tab.texts(css("li:has([aria-label='Hop to the Forge']) p")) == [
    "Wren is blocking Cinder Lane until 7:10 am, on account of a flood. "
      + "Bram is blocking Cinder Lane until 7:30 am, on account of a fire.",
  ]
}

test "the village's clues narrow five bells down to three" {
  tab = open_tab("/")
  expect tab.is_visible("5 bells could be yours.") and tab.count(css(".memory .is-unknown")) == 12
  follow(tab, [
    "One stroke on the milk churn",
    "One stroke on the horseshoe",
    "Hop to the Forge",
    "One stroke on the water barrel",
  ])
  expect tab.is_visible("3 bells could be yours.") and tab.count(css(".ruled-out")) == 2
}

test "each clue is marked on the chord, until one bell is left" {
  tab = open_known_game()
  expect tab.texts(css("#bell-tower .note")) == ["G5", "A4", "D4", "C4"]
  follow(tab, ["One stroke on the milk churn"])
  expect tab.is_visible("Something in you hums along with E5.")
  expect tab.texts(css(".memory .is-yours")) == ["E5"]
  expect tab.texts(css(".memory .is-not_yours")) == ["G5", "A5", "E4"]
  expect tab.texts(css(".ruled-out button")) == ["Hermitage", "Tower"]
  follow(tab, [
    "Hop to the Orchard",
    "One stroke on the cider vat",
    "One stroke on the watering can",
  ])
  expect tab.is_visible("Nothing in you answers.") and tab.is_visible("Nobody heard it.")
  expect tab.is_visible("Only the chapel bell can be yours.")
}

test "a villager's card says what they'd make of each sound" {
  tab = open_tab("/")
  tab.click(in_row("Horseshoe", "Wren"))
  expect tab.texts(css(".signals p")) == [
    "Two strokes of A4 for dinner. Opens Goose Lane",
    "Four strokes of C4 for a flood. Opens Goose Lane and blocks Cinder Lane",
    "Five strokes of G5 for a wolf. Passes it on by whistle",
  ]
  expect tab.texts(css(".to-hand")) == ["E4", "E5"] and tab.count(css(".exact")) == 3
  expect tab.name_of(css("#pitch-e4 > :nth-child(2)")) == "Four strokes of E4: a flood"
  expect tab.count(css("#pitch-e5 .means-wolf")) == 2
    and tab.count(css("#pitch-e5 .means-dinner")) == 3

  follow(tab, ["Close", "Four strokes on the milk churn"])
  tab.press_in("Marta the cook", "enter")
  expect tab.texts(css(".belief, .reach")) == [
    "Is busy with a wedding until 7:10 am.",
    "The milk churn rings at E4, and would reach Marta.",
    "The horseshoe rings at E5, but wouldn't reach Marta.",
  ]
}

test "the clock, the roads and a card name the day for a time after midnight"
    with Speaker = SilentSpeaker {} {
  tab = open_tab("/{usual_link}")
  for _ in 0..17 { tab.click("Lie still for an hour") }
  tab.click("One stroke on the horseshoe")
  expect whereabouts(tab) == ["The Ditch", "11:10 pm"]
  expect tab.is_visible("Goose Lane is open until 12:10 am on day 2.")
  wait(20s)
  tab.press_in("Wren the goose girl", "enter")
  expect tab.texts(css(".belief")) == ["Is busy with dinner until 12:10 am on day 2."]

  follow(tab, ["Close", "Lie still for an hour"])
  expect whereabouts(tab) == ["The Ditch", "12:10 am on day 2"]
  tab.press_in("Wren the goose girl", "enter")
  expect tab.texts(css(".belief")) == ["Suspects nothing."]
}

test "remembering, listening and imagining disturb nobody" with Speaker = SilentSpeaker {} {
  tab = open_known_game()
  follow(tab, [
    "Remember it",
    "Listen to the wind in the abbey bell",
    "Tam the shepherd",
    "Imagine the signal for a wolf",
  ])
  expect Speaker.play.calls.map(call => (call.args.cue.notes, Int(call.args.cue.strokes)))
    == [([:c4, :d4, :d5, :e5], 1), ([:g3, :g4, :d5, :e5], 1), ([:d5], 4)]
  tab.press("escape")
  expect tab.count(css(".thought")) == 0 and tab.texts(css(".clock")) == ["6:00 am"]
}

test "the first screen tells the story, and the instructions open and close"
    with Speaker = SilentSpeaker {} {
  tab = open_known_game()
  follow(tab, ["a chord", "How to play"])
  expect Speaker.play.calls[0].args.cue.notes == [:c4, :d4, :d5, :e5]
  expect tab.is_visible("How to get home") and tab.is_visible(css(".prologue"))
  follow(tab, ["Back to the valley", "One stroke on the horseshoe"])
  expect not tab.is_visible("How to get home") and not tab.is_visible(css(".prologue"))
}

test "the page fits a phone, a tablet and a laptop" {
  set_time_limit(120s)
  tab = open_known_game()
  (width, height) = each((340, 700), (820, 1100), (1024, 768), (1366, 650))
  tab.resize(width, height)
  follow(tab, [
    "Hop to the Forge",
    "Three strokes on the anvil",
    "Hop to the Pasture",
    "Two strokes on the trough",
    "Hop to the Hermitage",
  ])
  expect not tab.overflows_horizontally(css("html, .panel, .board, .things li"))
  board = tab.bounding_box(css(".board"))
  if width > 1000 { expect board.y + board.height <= F64(height) }
  tab.click(in_row("Hermitage bell", "Old Ives"))
  expect not tab.overflows_horizontally(css("dialog"))
}

test "random clicking never breaks the page" {
  set_time_limit(120s)
  open_known_game().run_random_steps(60)
}

test "the map draws people where the rules have them, and the sky follows the clock" {
  tab = open_tab("/")
  expect is_drawn_at(tab, "#villager-marta", 425, 452) and is_drawn_at(tab, ".clapper", 400, 610)
  follow(tab, ["One stroke on the milk churn", "Hop to the Forge"])
  expect is_drawn_at(tab, "#villager-marta", 450, 365) and is_drawn_at(tab, ".clapper", 300, 460)
  tab.focus("One stroke on the anvil")
  expect ["cx", "cy", "r"].filter_map(name => tab.attribute(css(".considered"), name))
    == ["300", "460", "235"]
  expect tab.count(css(".shade.dawn")) == 1
  for _ in 0..15 { tab.click("Lie still for an hour") }
  expect tab.count(css(".shade.night")) == 1
}

// The list, its words and the map's signposts all offer the model's exits, and no others.
fn offers_just(tab: BrowserTab, model: Model) -> Bool {
  exits = model.exits().map(stop => Text(stop.label))
  lines = tab.texts(css(".roads p"))
  tab.texts(css(".roads button:not([disabled])")) == exits
    and tab.texts(css(".stop.near")).sorted() == exits.sorted()
    and lines.map(line => line.contains(" is open"))
      == tab.texts(css(".roads button")).map(label => exits.has(label))
}

test "all day long, the page shows the model's hearers, news and roads"
    with Speaker = SilentSpeaker {} {
  set_time_limit(120s)
  seed = each(13, 6)
  tab = open_day(seed, [])
  var expected = Model { tuning: cast_bells(seed) }
  for move in wander(expected.tuning, seed, 100) {
    earlier = expected.time
    expected.play(move)

    // The page has no button for a move that isn't allowed.
    if expected.time == earlier { continue }
    if move is :strike(thing, _) and expected.story.last() is some(chapter) {
      hearers = chapter.reactions.filter(reaction => reaction.by_way_of.is_empty())
      card = ".things li:has([aria-label='One stroke on the {thing.label}'])"
      expect tab.texts(css("{card} .hearers button"))
        == hearers.map(one => Text(one.signal.who.label))
      tab.click(expected_headline(chapter))
      always(() => offers_just(tab, expected), () => wait(20s))
      expect tab.texts(css(".reactions li")) == chapter.reactions.map(expected_account)
    } else {
      tab.click(if move is :walk(to) { "Hop to the {to.label}" } else { "Lie still for an hour" })
    }

    expect whereabouts(tab) == ["The {expected.stop.label}", clock_time(expected.time)]
    expect offers_just(tab, expected)
  }

  tab.click("Stay for good")
  expect tab.count(css(".chapter")) == expected.story.size
}
