import ./helpers { other_link, usual_link }
import ./rules/dares { usual_dares }

// Links that have been sent can't be changed, so these have to go on meaning the same days.
test "a link is written and read as it always has been" {
  (game, link) = each(
    (SavedGame { version: 2, seed: 1, dares: usual_dares }, usual_link),
    (SavedGame { version: 1, seed: 987656102, dares: none }, "#day=1.987656102.end"),
  )
  expect link_to(game) == link and read_link(link) == game
}

test "a link reads back just if its dares make sense" (seed: Int, dares: Dares?) {
  game = SavedGame { version: if dares is none { 1 } else { 2 }, seed, dares }
  makes_sense = dares?.make_sense() else true
  expect read_link(link_to(game)) == if makes_sense { some(game) } else { none }
}

test "any seed that a save can hold has a link" {
  seed = each(0, -1, 999_999_999, Int.max_value(), Int.min_value())
  game = each(
    SavedGame { version: 1, seed, dares: none },
    SavedGame { version: 2, seed, dares: usual_dares },
  )
  expect read_link(link_to(game)) == game and link_to(game).size <= 200
}

test "a link that's cut short anywhere is still known for one, and holds no day" {
  link = each(usual_link, other_link)
  for size in 1..link.size {
    expect is_link(link[..size]) and read_link(link[..size]) is none
  }
}

test "a link with an unknown version, or dares that are missing or make no sense, holds no day" {
  (good, bad) = each(
    ("=2.", "=3."),
    ("=2.", "=0."),
    ("=2.", "=1."),
    ("=2.", "=02."),
    ("=2.", "=+2."),
    (usual_link, "#day=2.1.end"),
    (".1.", ".x."),
    (".1.", ".99999999999999999999."),
    (".osk_flood", ""),
    ("osk_flood", "wren_flood"),
    ("horn", "drum"),
    ("bram_dinner", "hob_flood"),
    ("marta_funeral", "wren_funeral"),
    ("marta_funeral", "bram_fire"),
  )
  link = usual_link.replace(good, bad)
  expect is_link(link) and read_link(link) is none
}

expect not is_link("") and not is_link("#here") and not is_link("#days")
