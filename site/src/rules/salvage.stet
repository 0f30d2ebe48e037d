// Reads a save one move at a time, so that a damaged move doesn't take the others with it.
import json
import ./memory { Memory, Trick }
import ./moves { Move }
import ./save_text { Parts, moves_in, read_entry, take_apart }

// `lost` counts the moves that are missing, and may be 0 even if the save was damaged.
pub data Salvage { memory: Memory, lost: Int, is_damaged: Bool }

data Entries { readable: List<(Move, Trick)> = [], unreadable: List<Text> = [] }

// Gives none if the damage isn't just within moves.
pub fn salvage(save: Str) -> Salvage? {
  parts = try take_apart(save)
  entries = read_entries(parts.entries)
  memory = (try json.try_decode<Memory>(parts.rest)).with_tricks(entries.readable)
  Salvage { lost: moves_lost(entries, memory), is_damaged: shows_damage(parts, memory), memory }
}

// Gives none if the save is damaged at all.
pub fn read_whole(save: Str) -> Memory? {
  Salvage { memory, is_damaged, .. } = try salvage(save)
  if is_damaged { none } else { memory }
}

fn read_entries(texts: [Text]) -> Entries {
  var entries = Entries {}
  for text in texts {
    match read_entry(text) {
      some(found) => entries.readable.push(found)
      none => entries.unreadable.push(text)
    }
  }

  entries
}

// A whole save is JSON, and each of its entries is a move that's kept.
fn shows_damage(parts: Parts, kept: Memory) -> Bool {
  not parts.is_json or kept.tricks.size < parts.entries.size
}

fn moves_lost(entries: Entries, kept: Memory) -> Int {
  // An exact copy of an entry loses nothing, but other steps may have been damaged into a repeat.
  repeats = Set.of(entries.readable).size - kept.tricks.size
  repeats + moves_in(entries.unreadable)
}
