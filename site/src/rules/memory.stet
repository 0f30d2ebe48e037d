// What the bird keeps from one visit to the next. Applause turns an experiment into a trick that it
// practices, and rest turns that into one that it has learned.
import json { Json }
import ./moves { Move }
import ./names { first_free_name }

// A nap is only long enough for this many tricks to stick.
pub const learned_in_a_nap = 2

// A break of this long is a full rest, and whatever follows it is a new visit.
pub const full_rest = 30m

const highest_tally = 999_999

// How many times something has happened, such as applause or a visit.
pub type Tally = Int where 1 <= it <= highest_tally

// A trick is a kept move, whether it's being practiced or has been learned. An older save has no
// names, and gets them as it's read.
pub data Trick { name: Text = "", cheers: Tally = 1, is_learned: Bool = false }
pub Trick is Json

// A move as it was when it was forgotten. Other files can get one only from `forget`, and can't
// copy it, so each Forget gives one chance to undo it.
pub unique type Forgotten { pub readonly move: Move, pub readonly trick: Trick }

pub type Memory {
  pub readonly tricks: Map<Move, Trick> = Map(),
  pub readonly visit: Tally = 1,
  last_danced: Moment? = none,
}
  // No two kept moves have the same name.
  // allow(slow-guard): salvage.stet decodes a Memory with no tricks, and then adds them.
  claim every move, trick in @tricks {
    every other, rival in @tricks { move == other or trick.name != rival.name }
  }
  // These three also cover any method that's added later.
  claim every pub method except [forget] { loses_nothing(old self, self) }
  claim every pub method except [applaud, undo_forget] { adds_no_applause(old self, self) }
  claim every pub method { renames_nothing(old self, self) }

pub Memory is Json { is_saved = true }

pub fn Memory.new() -> Memory { Memory {} }

// This memory, but with the tricks that were read from a save. A repeated move is left out, and one
// that has no name of its own gets one that nothing in the save has.
pub fn Memory.with_tricks(self, entries: [(Move, Trick)]) -> Memory {
  claim every move: Move {
    if entries.first_where(entry => entry.0 == move) is some((_, saved)) {
      result.cheers_for(move) == saved.cheers and result.has_learned(move) == saved.is_learned
    } else {
      not result.tricks.has(move)
    }
  }

  // A move keeps its saved name, unless the save gives that to another move too.
  claim every move, trick in result.tricks {
    entries.first_where(entry => entry.0 == move) is some((_, saved))
      and (trick.name == saved.name
        or saved.name == ""
        or any (other, rival) in entries { other != move and rival.name == saved.name })
  }

  saved_names = Set.of(entries.map(entry => entry.1.name))
  var tricks = Map<Move, Trick>(), given = Set<Text>()
  for (move, trick) in entries {
    invariant every _, kept in tricks { given.has(kept.name) }
    invariant every name in given {
      not saved_names.has(name)
        or any entry in entries { tricks.has(entry.0) and entry.1.name == name }
    }

    if tricks.has(move) { continue }
    name = if trick.name != "" and not given.has(trick.name) {
      trick.name
    } else {
      first_free_name(move, other => given.has(other) or saved_names.has(other))
    }

    given.add(name)
    tricks[move] = Trick { ..trick, name }
  }

  Memory { ..self, tricks }
}

pub fn Memory.has_learned(self, move: Move) -> Bool { @tricks.get(move)?.is_learned else false }

pub fn Memory.cheers_for(self, move: Move) -> Int { @tricks.get(move)?.cheers else 0 }

// A move that isn't kept goes by the name that it would be kept under.
pub fn Memory.name_of(self, move: Move) -> Text {
  claim if @tricks.get(move) is some(trick) { result == trick.name }

  if @tricks.get(move) is some(trick) { return trick.name }
  first_free_name(move, name => @tricks.any((_, trick) => trick.name == name))
}

pub fn Memory.repertoire(self) -> List<Move> { @tricks.keys().filter(move => @has_learned(move)) }

pub fn Memory.practicing(self) -> List<Move> {
  @tricks.keys().filter(move => not @has_learned(move))
}

// Every trick is still there, with all its applause, and nothing has been unlearned.
spec fn loses_nothing(before: Memory, after: Memory) -> Bool {
  every move, trick in before.tricks {
    after.tricks.get(move) is some(kept)
      and kept.cheers >= trick.cheers
      and (kept.is_learned or not trick.is_learned)
  }
}

// Every trick was there before, with just as much applause.
spec fn adds_no_applause(before: Memory, after: Memory) -> Bool {
  every move, trick in after.tricks { before.tricks.get(move)?.cheers == trick.cheers }
}

// Every move that's still kept has the name that it had.
spec fn renames_nothing(before: Memory, after: Memory) -> Bool {
  every move, _ in before.tricks {
    not after.tricks.has(move) or after.name_of(move) == before.name_of(move)
  }
}

// These moves have just been learned, and no others have.
spec fn teaches_only(moves: [Move], before: Memory, after: Memory) -> Bool {
  every move: Move {
    moves.has(move) == (after.has_learned(move) and not before.has_learned(move))
  }
}

pub fn Memory.applaud(edit self, move: Move) {
  claim @tricks.has(move)
  claim @cheers_for(move) == min(old @cheers_for(move) + 1, highest_tally)
  claim every other: Move {
    other == move or @tricks.get(other) == (old @tricks).get(other)
  }

  // An experiment is kept under the name that it went by.
  claim @name_of(move) == old @name_of(move)

  // Applause alone teaches nothing.
  claim every other: Move { @has_learned(other) == old @has_learned(other) }

  if edit @tricks.get(move) is some(trick) {
    trick.cheers = one_more(trick.cheers)
  } else {
    @tricks[move] = Trick { name: @name_of(move) }
  }
}

// The most applauded of the tricks that are being practiced stick. Returns those.
pub fn Memory.nap(edit self) -> List<Move> {
  claim result.size == min(learned_in_a_nap, (old @practicing()).size)
  claim every move in result { @has_learned(move) }
  claim teaches_only(result, old self, self)
  claim every later in 0..result.size { not result[..later].has(result[later]) }

  // No move is passed over for one that has had less applause.
  claim every move in result {
    every _, trick in @tricks { trick.is_learned or trick.cheers <= @cheers_for(move) }
  }

  var favorites = @practicing().sorted_by(move => -@cheers_for(move))
  favorites.truncate(learned_in_a_nap)
  @learn(favorites)
  favorites
}

pub fn Memory.note_dancing(edit self, now: Moment) { @last_danced = now }

pub fn Memory.is_rested(self, now: Moment) -> Bool {
  @last_danced is some(then) and now - then >= full_rest
}

// After a full rest, every trick sticks and a new visit begins. Returns the ones that stuck.
pub fn Memory.come_back(edit self, now: Moment) -> List<Move> {
  claim if old @is_rested(now) {
    every move, _ in old @tricks { @has_learned(move) }
  } else {
    identical(self, old self)
  }

  claim teaches_only(result, old self, self)

  // One rest starts one visit.
  claim if old @is_rested(now) {
    @visit == min(old @visit + 1, highest_tally) and @last_danced is none
  }

  if not @is_rested(now) { return [] }
  practiced = @practicing()
  @learn(practiced)
  @visit = one_more(@visit)
  @last_danced = none
  practiced
}

// Returns what it takes to undo this, or none if the move wasn't kept.
pub fn Memory.forget(edit self, move: Move) -> Forgotten? {
  claim every other: Move {
    @tricks.get(other) == if other == move { none } else { (old @tricks).get(other) }
  }

  claim result?.trick == (old @tricks).get(move)
  claim if result is some(forgotten) { forgotten.move == move }

  forgotten = Forgotten { move, trick: try @tricks.get(move) }
  @tricks.retain((other, _) => other != move)
  forgotten
}

// Brings a move back as the newest. If it has been kept again meanwhile, it also has what it has
// earned since.
pub fn Memory.undo_forget(edit self, forgotten: Forgotten) {
  claim every other: Move {
    other == forgotten.move or @tricks.get(other) == (old @tricks).get(other)
  }

  claim @tricks.keys()
    == (old @tricks).keys().filter(other => other != forgotten.move) + [forgotten.move]
  claim @visit == old @visit and @last_danced == old @last_danced

  // It has all the applause and learning that it had, then and since, and no more.
  claim @cheers_for(forgotten.move)
    == min(forgotten.trick.cheers + old @cheers_for(forgotten.move), highest_tally)
  claim @has_learned(forgotten.move)
    == (forgotten.trick.is_learned or old @has_learned(forgotten.move))

  // It's just as it was, unless it has been kept again, or another move has taken its name.
  claim @tricks.get(forgotten.move) == forgotten.trick or any other, rival in old @tricks {
    other == forgotten.move or rival.name == forgotten.trick.name
  }

  (move, then) = (forgotten.move, forgotten.trick)
  is_name_free = not @tricks.has(move) and not @tricks.any((_, other) => other.name == then.name)
  trick = Trick {
    name: if is_name_free { then.name } else { @name_of(move) },
    cheers: min(then.cheers + @cheers_for(move), highest_tally),
    is_learned: then.is_learned or @has_learned(move),
  }

  @tricks.retain((other, _) => other != move)
  spec others = @tricks.keys()
  prove others == (old @tricks).keys().filter(other => other != move)
  @tricks[move] = trick
  prove @tricks.keys() == others + [move]
}

fn Memory.learn(edit self, moves: [Move]) {
  for move, edit trick in @tricks {
    if moves.has(move) { trick.is_learned = true }
  }
}

fn one_more(tally: Tally) -> Tally { Tally.of(tally + 1) else tally }
