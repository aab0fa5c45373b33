import test_tabs { BrowserTab, css, open_tab }
import ../audio/speaker { Speaker }
import ../helpers {
  SilentSpeaker, follow, make_moves, open_day, open_known_game, open_saved_game, save_in, standings,
  usual_challenges, usual_save,
}
import ../rules/casting { cast_bells }
import ../rules/dares { usual_dares }
import ../rules/day { way_home }
import ../rules/drawing { Deck }
import ../rules/model { wander }

with test_tabs, Speaker = SilentSpeaker {}

test "three dares are shown from dawn, and are explained" {
  expect standings(open_tab("/")) == ["Open", "Open", "Open"]
  tab = open_saved_game(usual_save)
  expect tab.texts(css(".dares .challenge")) == usual_challenges
  expect tab.count(css(".so-far")) == 0
  tab.click("How to play")
  expect tab.texts(css("dialog strong")) == ["muddle", "rumor", "secret"]
}

test "a day of version 1 shows no dares" { expect open_known_game().count(css(".dares")) == 0 }

test "a muddle is won only if its first errand outlasts the strike, and then stays won" {
  tab = open_saved_game(usual_save)
  follow(tab, ["Four strokes on the horseshoe"])
  expect tab.texts(css(".so-far")) == ["So far: Wren until 7:10 am."]
  follow(tab, ["Hop to the Forge", "Hop to the Ditch", "Hop to the Forge"])
  if each(true, false) {
    follow(tab, ["Hop to the Ditch", "Hop to the Forge", "Five strokes on the water barrel"])
    expect standings(tab) == ["Open", "Open", "Open"]
    expect tab.texts(css(".so-far")) == ["So far: Bram until 8:10 am and Osk until 8:10 am."]
  } else {
    for move in ["Five strokes on the water barrel", "Lie still for an hour"] {
      follow(tab, [move])
      expect standings(tab) == ["Won by strike 2", "Open", "Open"]
        and tab.count(css(".so-far")) == 0
    }
  }
}

test "a muddle that was under way for a moment is open, and shows who's left" {
  tab = open_saved_game(usual_save)
  follow(tab, [
    "Hop to the Inn",
    "Two strokes on the soup pot",
    "Hop to the Forge",
    "Five strokes on the anvil",
  ])
  expect standings(tab)[0] == "Open"
  expect tab.texts(css(".so-far")) == ["So far: Osk until 7:20 am and Wren until 7:40 am."]
}

test "a rumor isn't won by a renewal" {
  tab = open_saved_game(
    usual_save.replace("horn", "whistle").replace("bram_dinner", "marta_wedding")
  )
  expect tab.is_visible("Have Marta take Wren's whistle for a wedding.")
  follow(tab, ["Four strokes on the milk churn", "Four strokes on the horseshoe"])
  expect standings(tab)[1] == "Open"
  follow(tab, ["Lie still for an hour", "Four strokes on the horseshoe"])
  expect standings(tab)[1] == "Won by strike 3"
}

test "a lost secret names the alarms that lost it" {
  tab = open_saved_game(usual_save.replace("marta_funeral", "marta_wedding"))
  follow(tab, ["Four strokes on the horseshoe"])
  expect standings(tab)[2] == "Lost by strike 1, by way of Wren's whistle"
  follow(tab, ["Lie still for an hour", "Four strokes on the milk churn"])
  expect standings(tab)[2] == "Lost by strike 1, by way of Wren's whistle"
}

// The ending and the copied tale both give each dare, its standing and the score.
fn expect_ending(tab: BrowserTab, expected: [Text], won: Int) {
  expect tab.texts(css(".dares .challenge")) == usual_challenges and standings(tab) == expected
  expect tab.texts(css(".score")) == ["You won {won} of 3 dares."]
  tab.click("Copy the tale")
  copied = tab.copied() else panic("nothing was copied")
  lines = List.filled_by(3, i => "- {usual_challenges[i]} ({expected[i]})")
  expect copied.contains("\n\nYou won {won} of 3 dares.\n{lines.join("\n")}\n\nStrike 1, ")
}

test "a day that wins all three says so in its ending and its tale" {
  tab = open_saved_game(usual_save)
  follow(tab, [
    "Four strokes on the horseshoe",
    "Hop to the Forge",
    "Five strokes on the water barrel",
    "Three strokes on the anvil",
    "Hop to the Pasture",
    "One stroke on the trough",
    "Hop to the Quarry",
    "Hop to the Mill",
    "One stroke on the flour scoop",
    "One stroke on the mill wheel",
    "Hop to the Drowned Chapel",
    "One stroke on the chapel bell",
  ])
  expect standings(tab) == ["Won by strike 2", "Won by strike 4", "Open"]
  tab.click("Stay for good")
  expect tab.texts(css(".epilogue"))[0].starts_with("At 8:00 am ")
  expect_ending(tab, ["Won by strike 2", "Won by strike 4", "Kept"], 3)
}

test "staying for good keeps an open secret, and ends the other dares" {
  tab = open_saved_game(usual_save)
  make_moves(tab, way_home)
  expect_ending(tab, ["Not won", "Not won", "Kept"], 1)
}

test "a lost secret stays lost in the ending, and doesn't count" {
  tab = open_saved_game(usual_save)
  follow(tab, ["One stroke on the milk churn"])
  make_moves(tab, way_home)
  expect_ending(tab, ["Not won", "Not won", "Lost by strike 1"], 0)
}

test "an ending of version 1 says nothing of dares" {
  tab = open_known_game()
  make_moves(tab, way_home)
  tab.click("Copy the tale")
  expect not tab.screen().contains("dare") and tab.copied()?.contains("dare") == false
  expect not tab.is_visible("Show me how")
}

// Notes the moves of "Show me how", tries the day again and makes them.
fn expect_way_to_win(tab: BrowserTab) {
  (ending, save) = (tab.screen(), save_in(tab))
  tab.click("Show me how")
  moves = tab.texts(css(".way li"))
  expect moves.size <= 40 and moves.last() == "Stay for good"
  tab.click("Show me how")
  expect tab.screen() == ending and save_in(tab) == save

  follow(tab, ["Try this day again", "Start again"])
  for move in moves {
    expect not tab.is_visible("Show me how") and not tab.is_disabled(move)
    tab.click(move)
  }

  expect tab.is_visible("You won 3 of 3 dares.") and tab.count(css(".way")) == 0
}

test "the moves of Show me how win all three, and it changes nothing" {
  set_time_limit(120s)
  tab = open_saved_game(usual_save.replace("marta_funeral", each("marta_funeral", "marta_wedding")))
  make_moves(tab, way_home)
  expect_way_to_win(tab)
}

test "Show me how wins drawn dares, and leads to each day's own bell" {
  set_time_limit(120s)

  // Each of these seeds wanders home to a different bell.
  seed = each(24, 19, 13, 10, 0)
  moves = wander(cast_bells(seed), seed, 200)
  expect_way_to_win(open_day(seed, moves, dares: Deck().draw(seed, none)))
}

test "Show me how lists nothing for an altered save that it can't win" {
  set_time_limit(120s)

  // Old Ives comes down only for Tam's horn, and seed 19's bell is his.
  dares = Dares { ..usual_dares, secret: :quill_storm }
  tab = open_day(19, wander(cast_bells(19), 19, 200), dares: dares)
  tab.click("Show me how")
  expect tab.count(css(".way")) == 0 and tab.has_text(css(".aside"), "No way to win all three")
}
