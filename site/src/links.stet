// What a link to a day adds to the page's address, which is one of:
//
//     #day=1.SEED.end
//     #day=2.SEED.MUDDLE.MUDDLE.MUDDLE.ALARM.ERRAND.SECRET.end
//
// Browsers don't send that to a server. It ends with a word, since a seed that's cut short is
// another seed, and chat apps leave a final mark out of a link.
import ./rules/dares { Dares, Rumor }
import ./rules/villagers { Alarm, Signal }

const opening = "#day="

// A day before its first move. It has dares in version 2 of the rules, and none in version 1.
pub data Dawn { version: Int, seed: Int, dares: Dares? }

pub spec fn is_playable(dawn: Dawn) -> Bool {
  match dawn.dares {
    none => dawn.version == 1
    some(dares) => dawn.version == 2 and dares.make_sense()
  }
}

pub fn Dawn.link(self) -> Text {
  claim result.size <= 200

  dares = @dares else return "{opening}{@version}.{@seed}.end"
  [first, second, third] = dares.muddle
  muddle = "{first.name}.{second.name}.{third.name}"
  rumor = "{dares.rumor.alarm.name}.{dares.rumor.errand.name}"
  "{opening}{@version}.{@seed}.{muddle}.{rumor}.{dares.secret.name}.end"
}

// `added` runs from the `#`, and is empty if there's none.
pub data Address { plain: Text, added: Text }

pub fn split_address(url: Str) -> Address {
  at = url.find('#') else url.size
  Address { plain: url[..at], added: url[at..] }
}

// Whether this was meant for a link, however little of it is left.
pub fn is_link(added: Str) -> Bool {
  not added.is_empty() and (added.starts_with(opening) or opening.starts_with(added))
}

pub fn read_link(added: Str) -> Dawn? {
  claim if result is some(dawn) { is_playable(dawn) }

  match (try added.strip_prefix(opening)).split('.').list() {
    ["1", seed, "end"] => Dawn { version: 1, seed: try seed.to_int(), dares: none }
    ["2", seed, first, second, third, alarm, errand, secret, "end"] => {
      dares = Dares {
        muddle: [
          try Signal.from_name(first),
          try Signal.from_name(second),
          try Signal.from_name(third),
        ],
        rumor: Rumor { alarm: try Alarm.from_name(alarm), errand: try Signal.from_name(errand) },
        secret: try Signal.from_name(secret),
      }

      if dares.make_sense() { Dawn { version: 2, seed: try seed.to_int(), dares } } else { none }
    }
    else => none
  }
}

pub proof fn link_reads_back(dawn: Dawn) {
  claim if is_playable(dawn) { read_link(dawn.link()) == dawn }
}

pub proof fn cut_link_holds_no_day(dawn: Dawn, left: Str) {
  require left.bytes.is_prefix_of(dawn.link().bytes) and 0 < left.size < dawn.link().size
  claim is_link(left) and read_link(left) is none
}
