// Reads a save one move at a time, so that a damaged move doesn't take the others with it.
import json { RawJson }
import ./memory { Memory, Trick }
import ./moves { Move }

// `lost` counts the moves that were left out.
pub data Salvage { memory: Memory, lost: Int }

// A save, taken apart into the text of each move, and that of a Memory which has none.
data Parts { entries: List<Text>, rest: Text }

// Gives none if the damage isn't just within moves.
pub fn salvage(save: Str) -> Salvage? {
  Parts { entries, rest } = try (parse(save) else cut_up(save))
  memory = (try json.try_decode<Memory>(rest)).with_tricks(entries.filter_map(read_entry))
  Salvage { memory, lost: entries.size - memory.tricks.size }
}

// Gives none if anything would be lost.
pub fn read_whole(save: Str) -> Memory? {
  Salvage { memory, lost } = try salvage(save)
  if lost == 0 { memory } else { none }
}

fn parse(save: Str) -> Parts? {
  doc = json.parse(save) catch json.Error(_) { return none }
  entries = doc.at("tricks").list(f: entry => entry.json()) catch json.Error(_) { return none }
  rest = json.merged(save, `{"tricks":[]}`) catch json.Error(_) { return none }
  Parts { entries, rest }
}

// A stray character in one move stops the whole save from being JSON. This goes by how the page
// spells a move's two ends, so a move that's intact comes out whole, whatever is next to it.
fn cut_up(save: Str) -> Parts? {
  (opening, closing) = (`{"tricks":[`, `],"visit":`)
  (moves, some(rest)) = (try save.strip_prefix(opening)).cut_last_text(closing) else return none
  lines = ",{moves.replace("\n", "\r")},"
    .replace(`[{"steps":`, "\n" + `[{"steps":`)
    .replace("true}]", "true}]\n")
    .replace("false}]", "false}]\n")

  // What's left of a move has a field in it, or else a comma on each side.
  entries = lines.split_text("\n").filter(line => line.contains(`":`) or line.count(",") > 1)
  Parts { entries: entries.map(entry => copy entry), rest: opening + closing + rest }
}

// A misspelled field would be skipped, and its default would be a guess. So an unknown one is only
// allowed in a trick that lacks nothing, which a later version of the page may have saved.
fn read_entry(entry: Str) -> (Move, Trick)? {
  (steps, record) = try json.try_decode<(RawJson, RawJson)>(entry)
  move = json.decode_strict<Move>(steps.text()) catch json.Error(_) { return none }
  lacks_nothing = [`"cheers"`, `"is_learned"`].all(field => record.text().contains(field))
  trick = json.decode_strict<Trick>(record.text(), ignores_unknown_names: lacks_nothing) catch _ {
    return none
  }

  (move, trick)
}
