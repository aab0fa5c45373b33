import test_tabs { BrowserTab, css, open_blank_tab, open_tab, wait }
import ../audio/speaker { Speaker }
import ../helpers {
  SilentSpeaker, expect_dares_first, follow, make_moves, open_day, open_known_game, open_phone,
  open_saved_game, save_in, standings, usual_challenges, usual_link, usual_save,
}
import ../links { link_to }
import ../rules/casting { cast_bells }
import ../rules/dares { usual_dares }
import ../rules/day { way_home }
import ../rules/drawing { Deck, wordiest_dares }
import ../rules/model { wander }
import ../saves { SavedGame }

with test_tabs, Speaker = SilentSpeaker {}

test "three dares are shown from dawn, and are explained" {
  expect standings(open_tab("/")) == ["Open", "Open", "Open"]
  tab = open_saved_game(usual_save)
  expect tab.texts(css(".dares .challenge")) == usual_challenges
  expect tab.count(css(".so-far")) == 0
  tab.click("How to play")
  expect tab.texts(css("dialog strong")) == ["muddle", "rumor", "secret"]
}

test "a day of version 1 shows no dares" { expect open_known_game().count(css(".dares")) == 0 }

test "a muddle is won only if its first errand outlasts the strike, and then stays won" {
  tab = open_saved_game(usual_save)
  follow(tab, ["Four strokes on the horseshoe"])
  expect tab.texts(css(".so-far")) == ["So far: Wren until 7:10 am."]
  follow(tab, ["Hop to the Forge", "Hop to the Ditch", "Hop to the Forge"])
  if each(true, false) {
    follow(tab, ["Hop to the Ditch", "Hop to the Forge", "Five strokes on the water barrel"])
    expect standings(tab) == ["Open", "Open", "Open"]
    expect tab.texts(css(".so-far")) == ["So far: Bram until 8:10 am and Osk until 8:10 am."]
  } else {
    for move in ["Five strokes on the water barrel", "Lie still for an hour"] {
      follow(tab, [move])
      expect standings(tab) == ["Won by strike 2", "Open", "Open"]
        and tab.count(css(".so-far")) == 0
    }
  }
}

test "a muddle that was under way for a moment is open, and shows who's left" {
  tab = open_saved_game(usual_save)
  follow(tab, [
    "Hop to the Inn",
    "Two strokes on the soup pot",
    "Hop to the Forge",
    "Five strokes on the anvil",
  ])
  expect standings(tab)[0] == "Open"
  expect tab.texts(css(".so-far")) == ["So far: Osk until 7:20 am and Wren until 7:40 am."]
}

test "a rumor isn't won by a renewal" {
  tab = open_saved_game(
    usual_save.replace("horn", "whistle").replace("bram_dinner", "marta_wedding")
  )
  expect tab.is_visible("Have Marta take Wren's whistle for a wedding.")
  follow(tab, ["Four strokes on the milk churn", "Four strokes on the horseshoe"])
  expect standings(tab)[1] == "Open"
  follow(tab, ["Lie still for an hour", "Four strokes on the horseshoe"])
  expect standings(tab)[1] == "Won by strike 3"
}

test "a lost secret names the alarms that lost it" {
  tab = open_saved_game(usual_save.replace("marta_funeral", "marta_wedding"))
  follow(tab, ["Four strokes on the horseshoe"])
  expect standings(tab)[2] == "Lost by strike 1, by way of Wren's whistle"
  follow(tab, ["Lie still for an hour", "Four strokes on the milk churn"])
  expect standings(tab)[2] == "Lost by strike 1, by way of Wren's whistle"
}

// The ending and the copied tale both give each dare, its standing and the score.
fn expect_ending(tab: BrowserTab, expected: [Text], won: Int) {
  expect tab.texts(css(".dares .challenge")) == usual_challenges and standings(tab) == expected
  expect tab.texts(css(".score")) == ["You won {won} of 3 dares."]
  tab.click("Copy the tale")
  copied = tab.copied() else panic("nothing was copied")
  lines = List.filled_by(3, i => "- {usual_challenges[i]} ({expected[i]})")
  expect copied.contains("\n\nYou won {won} of 3 dares.\n{lines.join("\n")}\n\nStrike 1, ")
}

test "a day that wins all three says so in its ending and its tale" {
  tab = open_saved_game(usual_save)
  follow(tab, [
    "Four strokes on the horseshoe",
    "Hop to the Forge",
    "Five strokes on the water barrel",
    "Three strokes on the anvil",
    "Hop to the Pasture",
    "One stroke on the trough",
    "Hop to the Quarry",
    "Hop to the Mill",
    "One stroke on the flour scoop",
    "One stroke on the mill wheel",
    "Hop to the Drowned Chapel",
    "One stroke on the chapel bell",
  ])
  expect standings(tab) == ["Won by strike 2", "Won by strike 4", "Open"]
  tab.click("Stay for good")
  expect tab.texts(css(".epilogue"))[0].starts_with("At 8:00 am ")
  expect_ending(tab, ["Won by strike 2", "Won by strike 4", "Kept"], 3)
}

test "staying for good keeps an open secret, and ends the other dares" {
  tab = open_saved_game(usual_save)
  make_moves(tab, way_home)
  expect_ending(tab, ["Not won", "Not won", "Kept"], 1)
}

test "a lost secret stays lost in the ending, and doesn't count" {
  tab = open_saved_game(usual_save)
  follow(tab, ["One stroke on the milk churn"])
  make_moves(tab, way_home)
  expect_ending(tab, ["Not won", "Not won", "Lost by strike 1"], 0)
}

test "an ending of version 1 says nothing of dares" {
  tab = open_known_game()
  make_moves(tab, way_home)
  tab.click("Copy the tale")
  expect not tab.screen().contains("dare") and tab.copied()?.contains("dare") == false
  expect not tab.is_visible("Show me how")
}

// Notes the moves of "Show me how", tries the day again and makes them.
fn expect_way_to_win(tab: BrowserTab) {
  (ending, save) = (tab.screen(), save_in(tab))
  tab.click("Show me how")
  moves = tab.texts(css(".way li"))
  expect moves.size <= 40 and moves.last() == "Stay for good"
  tab.click("Show me how")
  expect tab.screen() == ending and save_in(tab) == save

  follow(tab, ["Try this day again", "Start again"])
  for move in moves {
    expect not tab.is_visible("Show me how") and not tab.is_disabled(move)
    tab.click(move)
  }

  expect tab.is_visible("You won 3 of 3 dares.") and tab.count(css(".way")) == 0
}

test "the moves of Show me how win all three, and it changes nothing" {
  set_time_limit(120s)
  tab = open_saved_game(usual_save.replace("marta_funeral", each("marta_funeral", "marta_wedding")))
  make_moves(tab, way_home)
  expect_way_to_win(tab)
}

test "Show me how wins drawn dares, and leads to each day's own bell" {
  set_time_limit(120s)

  // Each of these seeds wanders home to a different bell.
  seed = each(24, 19, 13, 10, 0)
  moves = wander(cast_bells(seed), seed, 200)
  expect_way_to_win(open_day(seed, moves, dares: Deck().draw(seed, none)))
}

test "Show me how lists nothing for an altered save that it can't win" {
  set_time_limit(120s)

  // Old Ives comes down only for Tam's horn, and seed 19's bell is his.
  dares = Dares { ..usual_dares, secret: :quill_storm }
  tab = open_day(19, wander(cast_bells(19), 19, 200), dares: dares)
  tab.click("Show me how")
  expect tab.count(css(".way")) == 0 and tab.has_text(css(".aside"), "No way to win all three")
}

test "a phone shows even wordy dares before the strike buttons, until the first move" {
  set_time_limit(120s)
  tab = open_phone(
    usual_save
      .replace(`"wren_wolf","bram_fire","osk_flood"`, `"quill_storm","ives_flood","agnes_wedding"`)
      .replace(`"horn","errand":"bram_dinner"`, `"whistle","errand":"marta_wedding"`)
  )
  expect_dares_first(tab)
  tab.tap(each("One stroke on the horseshoe", "Hop to the Inn", "Lie still for an hour"))
  expect tab.bounding_box(css(".dares")).y > tab.bounding_box(css(".roads")).y
}

test "a phone shows the dares again whenever it's back at dawn" {
  set_time_limit(120s)
  tab = open_phone(usual_save)
  (is_home, button) = each(
    (false, "Try this day again"),
    (false, "New day"),
    (true, "Try this day again"),
    (true, "Get lost again"),
  )
  if is_home { make_moves(tab, way_home) } else { follow(tab, ["Lie still for an hour"]) }
  tab.scroll_by(css(".panel"), 0.0, each(0.0, 300.0))
  tab.tap(button)
  tab.tap("Start again")
  expect_dares_first(tab)
}

test "a phone shows the dares if a day is tried again before its first move" {
  tab = open_phone(usual_save)
  follow(tab, ["Try this day again", "Start again"])
  expect_dares_first(tab)
}

test "a short, wide window has the dares beside the choices, and they follow a change of size" {
  tab = open_saved_game(usual_save)
  tab.resize(1440, 700)
  things = tab.bounding_box(css(".things"))
  expect tab.bounding_box(css(".dares")).x > things.x + things.width
  tab.resize(390, 800)
  expect_dares_first(tab)
}

test "a laptop has the dares before the strike buttons at dawn, and then after the roads" {
  tab = open_saved_game(usual_save)
  expect tab.texts(css(".dares, .things"))[0].contains("Never let")
  tab.click(each("One stroke on the horseshoe", "Hop to the Inn", "Lie still for an hour"))
  expect tab.bounding_box(css(".dares")).y > tab.bounding_box(css(".roads")).y
}

// The opening words, the dares and the churn's buttons are wholly on the screen, and in the part of
// the panel that shows.
fn expect_dawn_in_view(tab: BrowserTab, height: Int) {
  panel = tab.bounding_box(css(".panel"))
  boxes = tab.bounding_boxes(css(".prologue, .dare, .strokes [aria-label$='milk churn']"))
  expect boxes.size == 1 + 3 + 5 and not tab.overflows_horizontally(css("html, .panel"))
  for box in boxes {
    expect box.y >= max(0.0, panel.y)
    expect box.y + box.height <= min(F64(height), panel.y + panel.height)
    expect tab.bounding_boxes(css(".board, .toast")).all(other => not other.overlaps(box))
  }
}

test "a laptop shows a link's dares, the opening words and the churn without scrolling" {
  set_time_limit(120s)
  (width, height) = each((1024, 700), (1280, 720), (1440, 790), (1920, 950))
  tab = open_blank_tab()
  tab.resize(width, height)
  tab.visit("/{usual_link}")
  expect_dawn_in_view(tab, height)
  for button in ["Try this day again", "New day"] {
    follow(tab, ["One stroke on the milk churn", "Lie still for an hour", button, "Start again"])
    expect_dawn_in_view(tab, height)
  }
}

const wordiest = wordiest_dares()

fn wordy_link(seed: Int) -> Text {
  "/{link_to(SavedGame { version: 2, seed, dares: wordiest })}"
}

// The panel is narrowest at 1024, and goes into two columns at twice as wide as high.
test "a large window of any shape shows the longest dares, clear of a cut link's message" {
  set_time_limit(120s)
  tab = open_blank_tab()
  tab.add_touch_screen()
  tab.visit(wordy_link(1))
  tab.visit("/#day=")
  for width in [1024, 1100, 1280, 1399, 1400, 1920, 3840] {
    for height in [700, 701, 800, 961, 2160] {
      tab.resize(width, height)
      expect_dawn_in_view(tab, height)
    }
  }
}

type Progress = at_dawn | under_way | home

test "however a laptop's day begins, and wherever it was scrolled to, its dares are in view" {
  set_time_limit(120s)
  tab = open_blank_tab()
  tab.resize(1024, 700)
  tab.visit(wordy_link(1))
  match each(Progress.at_dawn, :under_way, :home) {
    :at_dawn => {}
    :under_way =>
      follow(tab, List.filled(3, "Three strokes on the milk churn") + ["Earlier strikes"])
    :home => make_moves(tab, way_home)
  }

  // This scrolls to the foot of the panel, and leaves the focus there.
  tab.click("Copy a link to this day")
  wait(10s)
  start = each("Try this day again", "New day", wordy_link(2))
  if start.starts_with("/") { tab.visit(start) } else { tab.click(start) }
  tab.click("Start again")
  expect_dawn_in_view(tab, 700)
}
