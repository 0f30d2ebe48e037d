// How the bird dreams up a move. This only proposes one, and choice.stet decides.
import random { Rng }
import ./body { Gesture, idle_gesture }
import ./counter { Bar }
import ./memory { Memory }
import ./moves { Beats, Move, Step }
import ./pulse { Period }
import ./style

// Each of these gives the beats of a move's steps.
const phrasings: List<List<Beats>> = [
  [4],
  [2, 2],
  [2, 2],
  [4, 2],
  [4, 4],
  [4, 1],
  [2, 2, 4],
  [1, 1, 2],
  [4, 1, 1],
  [2, 4, 1],
]

// These take their place when the bird counts in 3.
const waltz_phrasings: List<List<Beats>> = [
  [3],
  [2, 1],
  [1, 2],
  [3, 3],
  [3, 3],
  [1, 1, 1],
  [3, 2, 1],
  [1, 2, 3],
  [2, 1, 3],
  [3, 3, 3],
]

// How often a step is borrowed from a move that the bird has learned.
const borrowing_chance = 0.25

pub fn invent(memory: Memory, period: Period, bar: Bar?, edit rng: Rng) -> Move {
  claim result.fits(period)
  claim if bar is some(beats) { result.beats() % beats == 0 }
  claim every step in result.steps { suits(step, bar) }

  urges = urges_of(memory)
  known_steps = memory.repertoire().flat_map(move => move.steps)
  choices = if bar == 3 { waltz_phrasings } else { phrasings }
  phrasing = choices[rng.below(choices.size)]
  var steps = List<Step>()
  for beats in phrasing {
    borrowed = if rng.chance(borrowing_chance) { rng.choice(known_steps) } else { none }
    previous = steps.last()?.lead
    idea = if borrowed is some(step) and step.lead != previous {
      step
    } else {
      new_step(urges, previous, edit rng)
    }

    steps.push(stretched_to_fit(Step { ..idea, beats }, period, bar))
  }

  filled_out(Move { steps }, bar)
}

// In 3 a step never lasts four beats, and otherwise it never lasts three.
spec fn suits(step: Step, bar: Bar?) -> Bool {
  step.beats != if bar == 3 { 4 } else { 3 }
}

// How much the bird feels like each gesture. Its favorites get up to two thirds of the total, so it
// never stops trying the others.
fn urges_of(memory: Memory) -> List<F64> {
  total = F64(style.total_fondness(memory))
  has_wings = style.has_found_wings(memory)
  Gesture.all.map(gesture => {
    if gesture == idle_gesture(gesture.part) { return 0.0 }
    if gesture.part == :wings and not has_wings { return 0.0 }
    novelty = if gesture.part == :wings { 2.0 } else { 1.0 }
    novelty + 28.0 * F64(style.fondness(memory, gesture)) / (total + 8.0)
  })
}

fn new_step(urges: [F64], previous: Gesture?, edit rng: Rng) -> Step {
  lead = draw(urges, edit rng, gesture => gesture != previous)
  partner = draw(urges, edit rng, gesture => gesture.part != lead.part)
  Step { lead, partner: if rng.chance(0.7) { partner } else { none }, beats: 1 }
}

fn draw(urges: [F64], edit rng: Rng, is_allowed: fn(Gesture) -> Bool) -> Gesture {
  weights = Gesture.all.map(gesture => if is_allowed(gesture) { urges[Int(gesture)] } else { 0.0 })
  Gesture.all[rng.weighted(weights) else panic("three parts always have gestures to offer")]
}

fn stretched_to_fit(take step: Step, period: Period, bar: Bar?) -> Step {
  proved require suits(step, bar)
  claim result.fits(period) and suits(result, bar)

  while not step.fits(period) { step.beats = longer(step.beats, bar) }
  step
}

// Lengthens the shortest step until the move lasts whole bars.
fn filled_out(take move: Move, bar: Bar?) -> Move {
  proved require every step in move.steps { suits(step, bar) }
  claim result.lasts_whole_bars(bar)
  claim every step in result.steps { suits(step, bar) }
  claim every period: Period { result.fits(period) or not (old move).fits(period) }

  while not move.lasts_whole_bars(bar) {
    var shortest = 0
    for index, step in move.steps {
      if step.beats < move.steps[shortest].beats { shortest = index }
    }

    move.steps[shortest].beats = longer(move.steps[shortest].beats, bar)
  }

  move
}

// The longest step never needs this, since it's whole bars, and fits at any tempo.
fn longer(beats: Beats, bar: Bar?) -> Beats {
  if bar == 3 { beats + 1 } else { 2 * beats }
}
