// What a link to a day adds to the page's address, which is one of:
//
//     #day=1.SEED.end
//     #day=2.SEED.MUDDLE.MUDDLE.MUDDLE.ALARM.ERRAND.SECRET.end
//
// Browsers don't send that to a server. It ends with a word, since a seed that's cut short is
// another seed, and chat apps leave a final mark out of a link.
import ./rules/dares { Dares, Rumor }
import ./rules/villagers { Alarm, Signal }

const opening = "#day="

// A day before its first move. It has dares in version 2 of the rules, and none in version 1.
pub data Dawn { version: Int, seed: Int, dares: Dares? }

pub spec fn is_playable(version: Int, dares: Dares?) -> Bool {
  match dares {
    none => version == 1
    some(three) => version == 2 and three.make_sense()
  }
}

fn Dawn.words(self) -> List<Text> {
  dares = @dares else return ["{@version}", "{@seed}", "end"]
  [first, second, third] = dares.muddle
  [
    "{@version}",
    "{@seed}",
    first.name,
    second.name,
    third.name,
    dares.rumor.alarm.name,
    dares.rumor.errand.name,
    dares.secret.name,
    "end",
  ]
}

pub fn Dawn.link(self) -> Text {
  claim result.size <= 200 and is_link(result)

  opening + @words().join(".")
}

// `added` runs from the `#`, and is empty if there's none.
pub data Address { plain: Text, added: Text }

pub fn split_address(url: Str) -> Address {
  at = url.find('#') else url.size
  Address { plain: url[..at], added: url[at..] }
}

// Whether this was meant for a link, however little of it is left.
pub fn is_link(added: Str) -> Bool {
  not added.is_empty() and (added.starts_with(opening) or opening.starts_with(added))
}

pub fn read_link(added: Str) -> Dawn? {
  claim if result is some(dawn) { is_playable(dawn.version, dawn.dares) }

  read_words((try added.strip_prefix(opening)).split('.').list())
}

fn read_words(words: [Str]) -> Dawn? {
  match words {
    ["1", seed, "end"] => Dawn { version: 1, seed: try seed.to_int(), dares: none }
    ["2", seed, first, second, third, alarm, errand, secret, "end"] => {
      dares = Dares {
        muddle: [
          try Signal.from_name(first),
          try Signal.from_name(second),
          try Signal.from_name(third),
        ],
        rumor: Rumor { alarm: try Alarm.from_name(alarm), errand: try Signal.from_name(errand) },
        secret: try Signal.from_name(secret),
      }

      if dares.make_sense() { Dawn { version: 2, seed: try seed.to_int(), dares } } else { none }
    }
    else => none
  }
}

proof fn splits_into_words(dawn: Dawn) {
  claim dawn.link().strip_prefix(opening) is some(rest)
    and rest.bytes.parts('.') == dawn.words().map(word => word.bytes)

  prove every word in dawn.words() { not word.has('.') }
  prove dawn.link().strip_prefix(opening) == dawn.words().join(".")
}

proof fn name_reads_back(signal: Signal, word: Str) {
  require word == signal.name
  claim Signal.from_name(word) == signal
}

proof fn words_read_back(dawn: Dawn, words: [Str]) {
  require is_playable(dawn.version, dawn.dares) and words == dawn.words()
  claim read_words(words) == dawn

  prove words[1].to_int() == dawn.seed

  if dawn.dares is some(dares) {
    prove words.size == 9 and words[0] == "2" and words[8] == "end"
    name_reads_back(dares.muddle[0], words[2])
    name_reads_back(dares.muddle[1], words[3])
    name_reads_back(dares.muddle[2], words[4])
    prove Alarm.from_name(words[5]) == dares.rumor.alarm
    name_reads_back(dares.rumor.errand, words[6])
    name_reads_back(dares.secret, words[7])
    prove [dares.muddle[0], dares.muddle[1], dares.muddle[2]] == dares.muddle
  }
}

pub proof fn link_reads_back(dawn: Dawn) {
  claim if is_playable(dawn.version, dawn.dares) { read_link(dawn.link()) == dawn }

  splits_into_words(dawn)
  if is_playable(dawn.version, dawn.dares) and dawn.link().strip_prefix(opening) is some(rest) {
    words_read_back(dawn, rest.split('.').list())
  }
}

// Cutting a text short loses some of its words, or else some of its last one.
proof fn cut_loses_words(whole: [u8], left: [u8]) {
  require left.is_prefix_of(whole) and left.size < whole.size

  spec (all, kept) = (whole.parts('.'), left.parts('.'))
  claim kept.size <= all.size
  claim every i in 0..kept.size { kept[i].is_prefix_of(all[i]) }
  claim if kept.size == all.size { kept[kept.size - 1].size < all[all.size - 1].size }

  decreases left.size

  if left.find('.') is some(at) { cut_loses_words(whole[at + 1..], left[at + 1..]) }
}

pub proof fn cut_link_holds_no_day(dawn: Dawn, left: Str) {
  require is_playable(dawn.version, dawn.dares)
  require left.bytes.is_prefix_of(dawn.link().bytes) and 0 < left.size < dawn.link().size
  claim is_link(left) and read_link(left) is none

  splits_into_words(dawn)
  if left.strip_prefix(opening) is some(rest) and dawn.link().strip_prefix(opening) is some(whole) {
    cut_loses_words(whole.bytes, rest.bytes)
    (all, kept) = (whole.bytes.parts('.'), rest.bytes.parts('.'))
    prove (all[0] == "1" and all.size == 3) or (all[0] == "2" and all.size == 9)
  }
}
