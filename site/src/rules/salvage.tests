import ./samples { fanned_bows, fans_then_flaps, fans_then_hops, knowing, stomps, twirl_and_hop }

fn three_tricks() -> Memory {
  var memory = knowing([stomps, stomps, fanned_bows])
  memory.applaud(twirl_and_hop)
  memory.note_dancing(Moment.epoch())
  _ = memory.come_back(Moment.epoch() + 1h)
  _ = memory.forget(fanned_bows)
  memory.applaud(fanned_bows)
  memory.note_dancing(Moment.epoch() + 2h)
  memory
}

fn without(take memory: Memory, moves: [Move]) -> Memory {
  for move in moves { _ = memory.forget(move) }
  memory
}

fn entry_of(save: Str, place: Int) -> Text { json.parse(save).at("tricks").item(place).json() }

test "a whole save is read as it was written, however it's laid out" (moves: List<Move>) {
  memory = knowing(moves)
  for save in [json.encode(memory), json.pretty(json.encode(memory))] {
    expect json.encode(read_whole(save)) == json.encode(memory)
  }
}

test "no change to one character of a move touches the rest of the save" {
  set_time_limit(2m)
  (place, scrawl) = (each(0..3), each("", "x", "7", "\"", ",", "[", "]", "\{", "}", "\\", "\n"))
  memory = three_tricks()
  (save, victim) = (json.encode(memory), memory.tricks.keys()[place])
  entry = entry_of(save, place)
  for at in 0..entry.size {
    scrawled = save.replace(entry, entry[..at] + scrawl + entry[at + 1..])
    salvaged = salvage(scrawled) else panic("{scrawled} wasn't read")
    expect salvaged.lost == 3 - salvaged.memory.tricks.size
    expect json.encode(without(salvaged.memory, [victim])) == json.encode(without(memory, [victim]))
  }
}

test "each damaged move is counted, whichever they are and whatever is wrong with them" {
  (from, to) = each(
    (`"beats":`, `"beats":1.`),
    (`"beats":`, `"beats":x`),
    (`"lead":"`, `"lead":"x`),
    (`"steps":`, `"steps":[],"were":`),
    (`"cheers":`, `"cheers":-`),
    (`"cheers":`, `"cheers":1,"cheers":`),
    (`"beats":`, `"partnre":"fan","beats":`),
    (`"cheers"`, `"cheerz"`),
    (`"is_learned"`, `"is_lerned"`),
    (`[{"steps"`, `{"steps"`),
    (`e}]`, `e}`),
  )
  memory = three_tricks()
  whole = json.encode(memory)
  places = [0, 1, 2].filter(_ => each(true, false))
  var save = whole
  for place in places {
    save = save.replace(entry_of(whole, place), entry_of(whole, place).replace(from, to))
  }

  expected = without(memory, places.map(place => memory.tricks.keys()[place]))
  expect json.encode(salvage(save)?.memory) == json.encode(expected)
  expect salvage(save)?.lost == places.size
}

test "a move that's been replaced outright, or that repeats an earlier one, is one lost" {
  save = json.encode(three_tricks())
  replacement = each("null", "x", "[]", entry_of(save, 0).replace(`"cheers":2`, `"cheers":9`))
  expect salvage(save.replace(entry_of(save, 1), replacement))
    == Salvage { memory: without(three_tricks(), [twirl_and_hop]), lost: 1, is_damaged: true }
}

test "a move that has gone without a trace can't be told from a stray comma, and isn't counted" {
  save = json.encode(three_tricks())
  expect salvage(save.replace(entry_of(save, 1), ""))
    == Salvage { memory: without(three_tricks(), [twirl_and_hop]), lost: 0, is_damaged: true }
}

test "a twin keeps its name if the other is lost" {
  save = json.encode(knowing([fans_then_hops, fans_then_flaps])).replace("ripple", "rip")
  expect salvage(save)?.memory.name_of(fans_then_flaps) == "Velvet Thunder Sunburst No. 2"
}

test "a field that a later version has added to a trick isn't damage" {
  save = json.encode(three_tricks()).replace(`"cheers"`, `"mood":"sly","cheers"`)
  expect read_whole(save) == three_tricks()
}

test "a save that's cut off, or is damaged outside its moves, can't be read" {
  save = json.encode(three_tricks())
  for size in 0..save.size { expect salvage(save[..size]) is none }
  for (from, to) in [(`"visit":2`, `"visit":0`), ("tricks", "trickz"), ("1970", "x")] {
    expect salvage(save.replace(from, to)) is none
  }
}

// Where the move at this place begins in the save.
fn start_of(save: Str, place: Int) -> Int {
  save.bytes.find_bytes(entry_of(save, place)) else panic("the entry is from this save")
}

test "whatever is cut out or written over where two moves meet, the count is of those missing" {
  set_time_limit(2m)
  (place, scrawl) = (each(1, 2), each("", "x", " ", "\"", ",", ",,", "[", "]", "\{", "}", "]["))
  save = json.encode(three_tricks())
  comma = start_of(save, place) - 1
  for from in comma - 24..=comma + 1 {
    for to in max(from, comma)..=comma + 24 {
      scrawled = save[..from] + scrawl + save[to..]
      salvaged = salvage(scrawled) else panic("{scrawled} wasn't read")
      expect (scrawled, salvaged.lost) == (scrawled, 3 - salvaged.memory.tricks.size)
      if scrawled.replace(" ", "") != save.replace(" ", "") { expect read_whole(scrawled) is none }
    }
  }
}

test "whatever stretch of the moves is cut out, no more are called lost than are missing" (
  from: u16,
  length: u16,
) {
  save = json.encode(three_tricks())
  (first, end) = (start_of(save, 0), start_of(save, 2) + entry_of(save, 2).size)
  start = first + Int(from) % (end - first)
  cut = save[..start] + save[start + Int(length) % (end - start + 1)..]
  salvaged = salvage(cut) else panic("{cut} wasn't read")
  expect 0 <= salvaged.lost <= 3 - salvaged.memory.tricks.size
}

test "a move that's in two pieces is one lost, and one that's there twice is none" {
  save = json.encode(three_tricks())
  entry = entry_of(save, each(0..3))
  (replacement, lost) = each(
    (copy entry[1..entry.size - 1], 1),
    (entry.replace("]},", "]}],["), 1),
    ("{entry},{entry}", 0),
  )
  damaged = save.replace(entry, replacement)
  expect salvage(damaged)?.lost == lost and salvage(damaged)?.memory.tricks.size == 3 - lost
  expect read_whole(damaged) is none
}
