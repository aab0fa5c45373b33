// What a link to a day adds to the page's address, which is one of:
//
//     #day=1.SEED.end
//     #day=2.SEED.MUDDLE.MUDDLE.MUDDLE.ALARM.ERRAND.SECRET.end
//
// Browsers don't send that to a server. It ends with a word, since a seed that's cut short is
// another seed, and chat apps leave a final mark out of a link. visits.stet follows links.
import ./rules/dares { Dares, Rumor }
import ./rules/villagers { Alarm, Signal }
import ./saves { SavedGame, is_playable }

const opening = "#day="

fn words_of(game: SavedGame) -> List<Text> {
  dares = game.dares else return ["{game.version}", "{game.seed}", "end"]
  [first, second, third] = dares.muddle
  [
    "{game.version}",
    "{game.seed}",
    first.name,
    second.name,
    third.name,
    dares.rumor.alarm.name,
    dares.rumor.errand.name,
    dares.secret.name,
    "end",
  ]
}

pub fn link_to(game: SavedGame) -> Text {
  claim result.size <= 200 and is_link(result)

  opening + words_of(game).join(".")
}

// `added` runs from the `#`, and is empty if there's none.
pub data Address { plain: Text, added: Text }

pub fn split_address(url: Str) -> Address {
  at = url.find('#') else url.size
  Address { plain: url[..at], added: url[at..] }
}

// Whether this was meant for a link, however little of it is left.
pub fn is_link(added: Str) -> Bool {
  not added.is_empty() and (added.starts_with(opening) or opening.starts_with(added))
}

pub fn read_link(added: Str) -> SavedGame? {
  claim if result is some(game) {
    is_playable(game.version, game.dares) and game.moves.is_empty()
  }

  read_words((try added.strip_prefix(opening)).split('.').list())
}

fn read_words(words: [Str]) -> SavedGame? {
  [version, seed, ..] = words else return none
  dares: Dares? = match words[2..] {
    ["end"] => none
    [first, second, third, alarm, errand, secret, "end"] => Dares {
      muddle: [
        try Signal.from_name(first),
        try Signal.from_name(second),
        try Signal.from_name(third),
      ],
      rumor: Rumor { alarm: try Alarm.from_name(alarm), errand: try Signal.from_name(errand) },
      secret: try Signal.from_name(secret),
    }
    else => return none
  }

  game = SavedGame { version: try version.to_int(), seed: try seed.to_int(), dares }

  // A version has one spelling, so "01" and "+1" are unknown ones.
  if version == "{game.version}" and game.makes_sense() { game } else { none }
}

proof fn splits_into_words(game: SavedGame) {
  claim link_to(game).strip_prefix(opening) is some(rest)
    and rest.bytes.parts('.') == words_of(game).map(word => word.bytes)

  prove every word in words_of(game) { not word.has('.') }
  prove link_to(game).strip_prefix(opening) == words_of(game).join(".")
}

proof fn name_reads_back(signal: Signal, word: Str) {
  require word == signal.name
  claim Signal.from_name(word) == signal
}

proof fn words_read_back(game: SavedGame, words: [Str]) {
  require is_playable(game.version, game.dares) and words == words_of(game)
  claim read_words(words) == SavedGame { ..game, moves: [] }

  prove words[1].to_int() == game.seed

  if game.dares is some(dares) {
    prove words.size == 9 and words[0] == "2" and words[8] == "end"
    name_reads_back(dares.muddle[0], words[2])
    name_reads_back(dares.muddle[1], words[3])
    name_reads_back(dares.muddle[2], words[4])
    prove Alarm.from_name(words[5]) == dares.rumor.alarm
    name_reads_back(dares.rumor.errand, words[6])
    name_reads_back(dares.secret, words[7])
    prove [dares.muddle[0], dares.muddle[1], dares.muddle[2]] == dares.muddle
  }
}

// A link gives the whole of a day but its moves.
pub proof fn link_reads_back(game: SavedGame) {
  claim if is_playable(game.version, game.dares) {
    read_link(link_to(game)) == SavedGame { ..game, moves: [] }
  }

  splits_into_words(game)
  if is_playable(game.version, game.dares) and link_to(game).strip_prefix(opening) is some(rest) {
    words_read_back(game, rest.split('.').list())
  }
}

// Cutting a text short loses some of its words, or else some of its last one.
proof fn cut_loses_words(whole: [u8], left: [u8]) {
  require left.is_prefix_of(whole) and left.size < whole.size

  spec (all, kept) = (whole.parts('.'), left.parts('.'))
  claim kept.size <= all.size
  claim every i in 0..kept.size { kept[i].is_prefix_of(all[i]) }
  claim if kept.size == all.size { kept[kept.size - 1].size < all[all.size - 1].size }

  decreases left.size

  if left.find('.') is some(at) { cut_loses_words(whole[at + 1..], left[at + 1..]) }
}

pub proof fn cut_link_holds_no_day(game: SavedGame, left: Str) {
  require is_playable(game.version, game.dares)
  require left.bytes.is_prefix_of(link_to(game).bytes) and 0 < left.size < link_to(game).size
  claim is_link(left) and read_link(left) is none

  splits_into_words(game)
  if left.strip_prefix(opening) is some(rest)
      and link_to(game).strip_prefix(opening) is some(whole) {
    cut_loses_words(whole.bytes, rest.bytes)
    (all, kept) = (whole.bytes.parts('.'), rest.bytes.parts('.'))
    prove (all[0] == "1" and all.size == 3) or (all[0] == "2" and all.size == 9)
  }
}
