// Reads a save one move at a time, so that a damaged move doesn't take the others with it.
import json { RawJson }
import ./memory { Memory, Trick }
import ./moves { Move }

// `lost` counts the moves that are missing, and may be 0 even if the save was damaged.
pub data Salvage { memory: Memory, lost: Int, is_damaged: Bool }

// The page saves each of these once for each move.
const fields = ["steps", "name", "cheers", "is_learned"]

// A save, taken apart into the text of each move, and that of a Memory which has none.
data Parts { entries: List<Text>, rest: Text }

// Gives none if the damage isn't just within moves.
pub fn salvage(save: Str) -> Salvage? {
  parsed = parse(save)
  is_json = parsed is not none
  Parts { entries, rest } = try (parsed else cut_up(save))
  var readable = List<(Move, Trick)>(), unreadable = List<Text>()
  for entry in entries {
    if read_entry(entry) is some(found) { readable.push(found) } else { unreadable.push(entry) }
  }

  // An exact copy of an entry loses nothing, but other steps may have been damaged into a repeat.
  memory = (try json.try_decode<Memory>(rest)).with_tricks(readable)
  repeats = Set.of(readable).size - memory.tricks.size
  is_damaged = not is_json or memory.tricks.size < entries.size
  Salvage { memory, lost: repeats + moves_in(unreadable), is_damaged }
}

// Gives none if the save is damaged at all.
pub fn read_whole(save: Str) -> Memory? {
  Salvage { memory, is_damaged, .. } = try salvage(save)
  if is_damaged { none } else { memory }
}

// Damage can join two moves or split one, so this goes by the field that's left most often. An
// entry that has none of them is taken for a move that was written over.
fn moves_in(unreadable: [Text]) -> Int {
  var most = 0
  for field in fields {
    most = max(most, unreadable.sum(entry => times_in(entry, field)))
  }

  most + unreadable.count(entry => fields.all(field => times_in(entry, field) == 0))
}

// A field that comes twice running has been doubled, and is no sign of another move.
fn times_in(entry: Str, field: Str) -> Int {
  var times = 0, was_field = false
  for piece in entry.split_text(`":`) {
    is_field = piece.ends_with("\"{field}")
    if is_field and not was_field { times += 1 }
    was_field = is_field
  }

  times
}

fn parse(save: Str) -> Parts? {
  doc = json.parse(save) catch json.Error(_) { return none }
  entries = doc.at("tricks").list(f: entry => entry.json()) catch json.Error(_) { return none }
  rest = json.merged(save, `{"tricks":[]}`) catch json.Error(_) { return none }
  Parts { entries, rest }
}

// A stray character in one move stops the whole save from being JSON. This goes by how the page
// spells a move's two ends, so a move that's intact comes out whole, whatever is next to it.
fn cut_up(save: Str) -> Parts? {
  (opening, closing) = (`{"tricks":[`, `],"visit":`)
  (moves, some(rest)) = (try save.strip_prefix(opening)).cut_last_text(closing) else return none
  lines = ",{moves.replace("\n", "\r")},"
    .replace(`[{"steps":`, "\n" + `[{"steps":`)
    .replace("true}]", "true}]\n")
    .replace("false}]", "false}]\n")

  entries = lines.split_text("\n").filter(line => is_left_of_a_move(line))
  Parts { entries: entries.map(entry => copy entry), rest: opening + closing + rest }
}

// What's left of a move has a field in it, or else is something with a comma on each side.
fn is_left_of_a_move(line: Str) -> Bool {
  if line.contains(`":`) { return true }
  (_, some(after_first)) = line.cut(',') else return false
  (between, some(_)) = after_first.cut_last(',') else return false
  not between.replace(",", "").is_blank()
}

// A misspelled field would be skipped, and its default would be a guess. So an unknown one is only
// allowed in a trick that lacks nothing, which a later version of the page may have saved.
fn read_entry(entry: Str) -> (Move, Trick)? {
  (steps, record) = try json.try_decode<(RawJson, RawJson)>(entry)
  move = json.decode_strict<Move>(steps.text()) catch json.Error(_) { return none }
  lacks_nothing = [`"cheers"`, `"is_learned"`].all(field => record.text().contains(field))
  trick = json.decode_strict<Trick>(record.text(), ignores_unknown_names: lacks_nothing) catch _ {
    return none
  }

  (move, trick)
}
