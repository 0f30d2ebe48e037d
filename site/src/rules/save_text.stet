// All that's known about how a save is spelled. The page writes it on one line, with an entry for
// each move:
//
//     {"tricks":[ENTRY,ENTRY],"visit":4}
//     ENTRY = [{"steps":[…]},{"name":"Outback Stomp","cheers":3,"is_learned":true}]
import json { RawJson }
import ./memory { Trick }
import ./moves { Move }

const list_start = `{"tricks":[`
const list_end = `],"visit":`
const entry_start = `[{"steps":`
const entry_ends = ["true}]", "false}]"]

// Each entry has each of these once. An older save has no names.
const fields = ["steps", "name", "cheers", "is_learned"]
const fields_that_cant_be_guessed = [`"cheers"`, `"is_learned"`]
const field_end = `":`

// A save, taken apart into the text of each move, and that of a Memory which has none.
pub data Parts { entries: List<Text>, rest: Text, is_json: Bool }

// Gives none if the list of moves can't be found.
pub fn take_apart(save: Str) -> Parts? { parse(save) else cut_up(save) }

fn parse(save: Str) -> Parts? {
  doc = json.parse(save) catch json.Error(_) { return none }
  entries = doc.at("tricks").list(f: entry => entry.json()) catch json.Error(_) { return none }
  rest = json.merged(save, list_start + "]}") catch json.Error(_) { return none }
  Parts { entries, rest, is_json: true }
}

// A stray character in one move stops the whole save from being JSON. This goes by an entry's two
// ends instead, so a move that's intact comes out whole, whatever is next to it.
fn cut_up(save: Str) -> Parts? {
  (list, some(rest)) = (try save.strip_prefix(list_start)).cut_last_text(list_end) else return none

  // The cuts are marked by newlines, so those that are there already have to go. JSON treats a
  // carriage return just as it does a newline, so this neither damages an entry nor mends one.
  var marked = list.replace("\n", "\r")

  // What stands in for the first move or the last then has a comma on each side, as any other does.
  marked = ",{marked},".replace(entry_start, "\n" + entry_start)
  for end in entry_ends { marked = marked.replace(end, "{end}\n") }

  pieces = marked.split_text("\n").filter(piece => has_trace_of_a_move(piece))
  Parts {
    entries: pieces.map(piece => copy piece),
    rest: list_start + list_end + rest,
    is_json: false,
  }
}

// Such a piece has a field in it, or else something with a comma on each side. Any other piece is
// just what came between two moves.
fn has_trace_of_a_move(piece: Str) -> Bool {
  if piece.contains(field_end) { return true }
  (_, some(after_first)) = piece.cut(',') else return false
  (between, some(_)) = after_first.cut_last(',') else return false
  not between.replace(",", "").is_blank()
}

// A misspelled field would be skipped, and its default would be a guess. So an unknown one is only
// allowed in a trick that lacks nothing, which a later version of the page may have saved.
pub fn read_entry(entry: Str) -> (Move, Trick)? {
  (steps, record) = try json.try_decode<(RawJson, RawJson)>(entry)
  move = json.decode_strict<Move>(steps.text()) catch json.Error(_) { return none }
  lacks_nothing = fields_that_cant_be_guessed.all(field => record.text().contains(field))
  trick = json.decode_strict<Trick>(record.text(), ignores_unknown_names: lacks_nothing) catch _ {
    return none
  }

  (move, trick)
}

// Damage can join two moves or split one, so this goes by the field that remains most often. An
// entry that has none of them is taken for a move that was written over.
pub fn moves_in(unreadable: [Text]) -> Int {
  var most = 0
  for field in fields {
    most = max(most, unreadable.sum(entry => times_in(entry, field)))
  }

  most + unreadable.count(entry => fields.all(field => times_in(entry, field) == 0))
}

// A field that comes twice running has been doubled, and is no sign of another move.
fn times_in(entry: Str, field: Str) -> Int {
  var times = 0, was_field = false
  for piece in entry.split_text(field_end) {
    is_field = piece.ends_with("\"{field}")
    if is_field and not was_field { times += 1 }
    was_field = is_field
  }

  times
}
