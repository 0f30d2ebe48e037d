// What the bird keeps from one visit to the next. Applause turns an experiment into a trick that it
// practices, and rest turns that into one that it has learned.
import json { Json }
import ./moves { Move }
import ./names { usual_name }

// A nap is only long enough for this many tricks to stick.
pub const learned_in_a_nap = 2

// A break of this long is a full rest, and whatever follows it is a new visit.
pub const full_rest = 30m

const highest_count = 999_999

pub type Count = Int where 1 <= it <= highest_count

pub data Trick { cheers: Count = 1, is_learned: Bool = false }
pub Trick is Json

pub type Memory {
  pub readonly tricks: Map<Move, Trick> = Map(),
  pub readonly visit: Count = 1,
  last_danced: Moment? = none,
}
  // These also cover any method that's added later.
  claim every pub method except [forget] { loses_nothing(old self, self) }
  claim every pub method except [applaud] { adds_no_applause(old self, self) }
  claim every pub method { renames_nothing(old self, self) }
  claim every pub method { has_twins(old self) or not has_twins(self) }

pub Memory is Json { is_saved = true }

pub fn Memory.new() -> Memory { Memory {} }

// This memory, but with the tricks that were read from a save. A repeated move is left out.
pub fn Memory.with_tricks(self, entries: [(Move, Trick)]) -> Memory {
  claim not has_twins(result)
  claim every move: Move {
    result.tricks.get(move) == entries.first_where(entry => entry.0 == move)?.1
  }

  var tricks = Map<Move, Trick>()
  for (move, trick) in entries {
    if not tricks.has(move) { tricks[move] = trick }
  }

  Memory { ..self, tricks }
}

pub fn Memory.has_learned(self, move: Move) -> Bool { @tricks.get(move)?.is_learned else false }

pub fn Memory.cheers_for(self, move: Move) -> Int { @tricks.get(move)?.cheers else 0 }

pub fn Memory.name_of(self, move: Move) -> Text { usual_name(move) }

pub fn Memory.repertoire(self) -> List<Move> { @tricks.keys().filter(move => @has_learned(move)) }

pub fn Memory.practicing(self) -> List<Move> {
  @tricks.keys().filter(move => not @has_learned(move))
}

// Every trick is still there, with all its applause, and nothing has been unlearned.
spec fn loses_nothing(before: Memory, after: Memory) -> Bool {
  every move, trick in before.tricks {
    after.tricks.get(move) is some(kept)
      and kept.cheers >= trick.cheers
      and (kept.is_learned or not trick.is_learned)
  }
}

// Every trick was there before, with just as much applause.
spec fn adds_no_applause(before: Memory, after: Memory) -> Bool {
  every move, trick in after.tricks { before.tricks.get(move)?.cheers == trick.cheers }
}

spec fn has_twins(memory: Memory) -> Bool {
  any move, _ in memory.tricks {
    any other, _ in memory.tricks {
      move != other and memory.name_of(move) == memory.name_of(other)
    }
  }
}

// Every move that's still kept has the name that it had.
spec fn renames_nothing(before: Memory, after: Memory) -> Bool {
  every move, _ in before.tricks {
    not after.tricks.has(move) or after.name_of(move) == before.name_of(move)
  }
}

// These moves have just been learned, and no others have.
spec fn teaches_only(moves: [Move], before: Memory, after: Memory) -> Bool {
  every move: Move {
    moves.has(move) == (after.has_learned(move) and not before.has_learned(move))
  }
}

pub fn Memory.applaud(edit self, move: Move) {
  claim @tricks.has(move)
  claim @cheers_for(move) == min(old @cheers_for(move) + 1, highest_count)
  claim every other: Move {
    other == move or @tricks.get(other) == (old @tricks).get(other)
  }

  // An experiment is kept under the name that it went by.
  claim @name_of(move) == old @name_of(move)

  // Applause alone teaches nothing.
  claim every other: Move { @has_learned(other) == old @has_learned(other) }

  if edit @tricks.get(move) is some(trick) {
    trick.cheers = one_more(trick.cheers)
  } else {
    @tricks[move] = Trick {}
  }
}

// The most applauded of the tricks that are being practiced stick. Returns those.
pub fn Memory.nap(edit self) -> List<Move> {
  claim result.size == min(learned_in_a_nap, (old @practicing()).size)
  claim every move in result { @has_learned(move) }
  claim teaches_only(result, old self, self)
  claim every later in 0..result.size { not result[..later].has(result[later]) }

  // No move is passed over for one that has had less applause.
  claim every move in result {
    every _, trick in @tricks { trick.is_learned or trick.cheers <= @cheers_for(move) }
  }

  var favorites = @practicing().sorted_by(move => -@cheers_for(move))
  favorites.truncate(learned_in_a_nap)
  @learn(favorites)
  favorites
}

pub fn Memory.note_dancing(edit self, now: Moment) { @last_danced = now }

pub fn Memory.is_rested(self, now: Moment) -> Bool {
  @last_danced is some(then) and now - then >= full_rest
}

// After a full rest, every trick sticks and a new visit begins. Returns the ones that stuck.
pub fn Memory.come_back(edit self, now: Moment) -> List<Move> {
  claim if old @is_rested(now) {
    every move, _ in old @tricks { @has_learned(move) }
  } else {
    identical(self, old self)
  }

  claim teaches_only(result, old self, self)

  // One rest starts one visit.
  claim if old @is_rested(now) {
    @visit == min(old @visit + 1, highest_count) and @last_danced is none
  }

  if not @is_rested(now) { return [] }
  practiced = @practicing()
  @learn(practiced)
  @visit = one_more(@visit)
  @last_danced = none
  practiced
}

pub fn Memory.forget(edit self, move: Move) {
  claim every other: Move {
    @tricks.get(other) == if other == move { none } else { (old @tricks).get(other) }
  }

  @tricks.retain((other, _) => other != move)
}

fn Memory.learn(edit self, moves: [Move]) {
  for move, edit trick in @tricks {
    if moves.has(move) { trick.is_learned = true }
  }
}

fn one_more(count: Count) -> Count { Count.of(count + 1) else count }
