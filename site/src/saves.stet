// A day as the browser keeps it, and which such days can be played.
import json { Json }
import ./rules/dares { Dares }
import ./rules/day { Move }

// A change to what a seed and its moves mean needs a new version.
pub const rules_version = 2

// The version, the seed and the dares say which day it is, and are all that a link holds. `version`
// is that of the rules that the day was begun under. The day is worked out afresh from these and
// the moves, so a saved game can't hold what the rules forbid.
pub data SavedGame { version: Int = 1, seed: Int, dares: Dares? = none, moves: List<Move> = [] }
pub SavedGame is Json

pub fn SavedGame.without_moves(self) -> SavedGame { SavedGame { ..self, moves: [] } }

pub fn SavedGame.is_same_day(self, other: SavedGame) -> Bool {
  @without_moves() == other.without_moves()
}

// Whether `later` is this game, or this game played on.
pub fn SavedGame.leads_to(self, later: SavedGame) -> Bool {
  @is_same_day(later) and @moves.size <= later.moves.size and @moves == later.moves[..@moves.size]
}

// The claims about saves and links go by this, so it stays apart from the check below.
pub spec fn is_playable(version: Int, dares: Dares?) -> Bool {
  match dares {
    none => version == 1
    some(three) => version == 2 and three.make_sense()
  }
}

// Saves and links both have to pass this. Version 1 had no dares, so any that come with it mean
// that the version was garbled.
pub fn SavedGame.makes_sense(self) -> Bool {
  dares = @dares else return @version == 1
  @version == rules_version and dares.make_sense()
}

pub fn read_save(text: Str) -> SavedGame? {
  claim if result is some(save) { is_playable(save.version, save.dares) }

  save = try json.try_decode<SavedGame>(text)
  if not save.makes_sense() { return none }
  if not save.moves.is_empty() { return save }

  // A garbled field is skipped, and a null is taken for an empty list, so lost moves could pass for
  // a day that hasn't begun. json.decode_strict would tell, but adds a quarter to the download.
  fields = try json.try_decode<Map<Text, json.RawJson>>(text)
  is_intact = fields.all((name, _) => name is "version" | "seed" | "dares" | "moves")
  if is_intact and not text.contains("null") { save } else { none }
}

// However many moves it has, a save never reads back with other dares.
pub proof fn dares_read_back(save: SavedGame) {
  claim if read_save(json.encode(save)) is some(again) { again.dares == save.dares }
}
