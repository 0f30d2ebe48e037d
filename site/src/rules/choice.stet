// How the bird decides what to dance next.
import random { Rng }
import ./counter { Bar }
import ./invention { invent }
import ./memory { Memory }
import ./moves { Move, groove }
import ./pulse { Period }

// The bird is bored of a move that has been this many of its recent ones.
pub const repeats_that_bore = 3
const recent_moves = 8

// A move that lasts whole bars has this many times the appeal. It has to be a lot, since the few
// favorites soon grow stale, and the others stay fresh.
const whole_bar_appeal = 16.0

// The moves that it has danced lately, oldest first.
pub type Boredom { pub readonly recent: List<Move> = [] }
  claim @recent.size <= recent_moves

pub fn Boredom.new() -> Boredom { Boredom {} }

// It remembers the last eight moves, of which this is the newest.
pub spec fn Boredom.has_noted(self, move: Move, before: Boredom) -> Bool {
  @recent == before.recent[max(0, before.recent.size - 7)..] + [move]
}

pub fn Boredom.note(edit self, move: Move) {
  claim @has_noted(move, old self)

  @recent.push(move)
  if @recent.size > recent_moves { _ = @recent.remove(0) }
}

// Each move that the bird begins is noted once, and isn't one that it was bored of. Only a rest
// makes any other difference.
pub spec fn Boredom.has_kept_up(self, begun: Move?, before: Boredom, is_rested: Bool) -> Bool {
  if is_rested { return begun is none and @recent.is_empty() }
  move = begun else return self == before
  not before.is_bored_of(move) and @has_noted(move, before)
}

pub fn Boredom.repeats(self, move: Move) -> Size { @recent.count(other => other == move) }

pub fn Boredom.is_bored_of(self, move: Move) -> Bool {
  claim result == (@recent.count(other => other == move) >= 3)

  @repeats(move) >= repeats_that_bore
}

// A jam is for trying things out, and a show is for the repertoire.
pub type Occasion = jam | show

pub type Refusal = too_fast | bored

// Why the bird won't dance this move now, if it won't. It needs no pulse to know that it's bored.
pub fn refusal(move: Move, boredom: Boredom, period: Period?) -> Refusal? {
  if period is some(known) and not move.fits(known) { return :too_fast }
  if boredom.is_bored_of(move) { :bored } else { none }
}

pub fn choose(
  memory: Memory,
  boredom: Boredom,
  occasion: Occasion,
  period: Period,
  bar: Bar?,
  edit rng: Rng,
) -> Move {
  claim result.fits(period)
  claim result.is_groove() or boredom.repeats(result) < repeats_that_bore

  // Only a kept move may end partway through a bar.
  claim if bar is some(beats) { memory.tricks.has(result) or result.beats() % beats == 0 }

  idea = recall(memory, boredom, occasion, period, bar, edit rng)
    else invent(memory, period, bar, edit rng)
  if refusal(idea, boredom, period) is none { idea } else { groove(beats: bar else 4) }
}

// Picks one of the bird's tricks, or none if it would sooner try something new.
fn recall(
  memory: Memory,
  boredom: Boredom,
  occasion: Occasion,
  period: Period,
  bar: Bar?,
  edit rng: Rng,
) -> Move? {
  willing = memory.tricks.keys().filter(move => refusal(move, boredom, period) is none)
  appeals = willing.map(move => {
    fondness = F64(memory.cheers_for(move)).sqrt() * eagerness(occasion, memory.has_learned(move))
    fondness / F64(1 + boredom.repeats(move)).powi(2)
  })

  // As its tricks grow stale, the bird is likelier to invent.
  total = appeals.sum()
  if rng.chance(curiosity(occasion)) or rng.chance(0.5 / (total + 0.5)) { return none }

  // The count only sways which trick it is, so a bird whose tricks don't suit still performs them.
  weights = List.filled_by(willing.size, index => appeals[index] * favor(willing[index], bar))
  willing[try rng.weighted(weights)]
}

fn favor(move: Move, bar: Bar?) -> F64 {
  if bar is not none and move.lasts_whole_bars(bar) { whole_bar_appeal } else { 1.0 }
}

table eagerness(occasion: Occasion, is_learned: Bool) -> F64 {
  :jam  | false => 2.0
  :jam  | true  => 1.0
  :show | false => 0.5
  :show | true  => 20.0
}

// How often it invents, however good its tricks are.
table curiosity(occasion: Occasion) -> F64 {
  :jam  => 0.5
  :show => 0.1
}
