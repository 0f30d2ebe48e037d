// What the bird keeps from one visit to the next. Applause turns an experiment into a trick that it
// practices, and rest turns that into one that it has learned.
import json { Json }
import ./moves { Move }

// A nap is only long enough for this many tricks to stick.
pub const learned_in_a_nap = 2

// A break of this long is a full rest, and whatever follows it is a new visit.
pub const full_rest = 30m

pub type Count = Int where 1 <= it <= 999_999

pub data Trick { cheers: Count = 1, is_learned: Bool = false }

pub type Memory {
  pub readonly tricks: Map<Move, Trick> = Map(),
  pub readonly visit: Count = 1,
  last_danced: Moment? = none,
}

pub Memory is Json

pub fn Memory.new() -> Memory { Memory {} }

pub fn Memory.has_learned(self, move: Move) -> Bool { @tricks.get(move)?.is_learned else false }

pub fn Memory.cheers_for(self, move: Move) -> Int { @tricks.get(move)?.cheers else 0 }

pub fn Memory.repertoire(self) -> List<Move> { @tricks.keys().filter(move => @has_learned(move)) }

pub fn Memory.practicing(self) -> List<Move> {
  @tricks.keys().filter(move => not @has_learned(move))
}

// Every trick is still there, with all its applause, and nothing has been unlearned.
spec fn loses_nothing(before: Memory, after: Memory) -> Bool {
  every move, trick in before.tricks {
    after.cheers_for(move) >= trick.cheers and (after.has_learned(move) or not trick.is_learned)
  }
}

pub fn Memory.applaud(edit self, move: Move) {
  claim @tricks.has(move)
  claim loses_nothing(old self, self)

  // Applause alone teaches nothing.
  claim every other: Move { @has_learned(other) == old @has_learned(other) }

  if edit @tricks.get(move) is some(trick) {
    trick.cheers = one_more(trick.cheers)
  } else {
    @tricks[move] = Trick {}
  }
}

// The most applauded of the tricks that are being practiced stick. Returns those.
pub fn Memory.nap(edit self) -> List<Move> {
  claim loses_nothing(old self, self)
  claim result.size == min(learned_in_a_nap, (old @practicing()).size)
  claim every move in result { @has_learned(move) }

  var favorites = @practicing().sorted_by(move => -@cheers_for(move))
  favorites.truncate(learned_in_a_nap)
  @learn(favorites)
  favorites
}

pub fn Memory.note_dancing(edit self, now: Moment) { @last_danced = now }

pub fn Memory.is_rested(self, now: Moment) -> Bool {
  @last_danced is some(then) and now - then >= full_rest
}

// After a full rest, every trick sticks and a new visit begins. Returns the ones that stuck.
pub fn Memory.come_back(edit self, now: Moment) -> List<Move> {
  claim loses_nothing(old self, self)
  claim if old @is_rested(now) {
    every move, _ in old @tricks { @has_learned(move) }
  } else {
    identical(self, old self)
  }

  if not @is_rested(now) { return [] }
  practiced = @practicing()
  @learn(practiced)
  @visit = one_more(@visit)
  @last_danced = none
  practiced
}

pub fn Memory.forget(edit self, move: Move) {
  claim every other: Move {
    @tricks.get(other) == if other == move { none } else { (old @tricks).get(other) }
  }

  @tricks.retain((other, _) => other != move)
}

fn Memory.learn(edit self, moves: [Move]) {
  for move, edit trick in @tricks {
    if moves.has(move) { trick.is_learned = true }
  }
}

fn one_more(count: Count) -> Count { Count.of(count + 1) else count }
