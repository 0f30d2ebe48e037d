// How the bird dreams up a move. This only proposes one, and choice.stet decides.
import random { Rng }
import ./body { Gesture, idle_gesture }
import ./memory { Memory }
import ./moves { Beats, Move, Step }
import ./pulse { Period }
import ./style

// Each of these gives the beats of a move's steps.
const phrasings: List<List<Beats>> = [
  [4],
  [2, 2],
  [2, 2],
  [4, 2],
  [4, 4],
  [4, 1],
  [2, 2, 4],
  [1, 1, 2],
  [4, 1, 1],
  [2, 4, 1],
]

// How often a step is borrowed from a move that the bird has learned.
const borrowing_chance = 0.25

pub fn invent(memory: Memory, period: Period, edit rng: Rng) -> Move {
  urges = urges_of(memory)
  known_steps = memory.repertoire().flat_map(move => move.steps)
  phrasing = phrasings[rng.below(phrasings.size)]
  var steps = List<Step>()
  for beats in phrasing {
    borrowed = if rng.chance(borrowing_chance) { rng.choice(known_steps) } else { none }
    previous = steps.last()?.lead
    idea = if borrowed is some(step) and step.lead != previous {
      step
    } else {
      new_step(urges, previous, edit rng)
    }

    steps.push(stretched_to_fit(Step { ..idea, beats }, period))
  }

  Move { steps }
}

// How much the bird feels like each gesture. Its favorites get up to two thirds of the total, so it
// never stops trying the others.
fn urges_of(memory: Memory) -> List<F64> {
  total = F64(style.total_fondness(memory))
  has_wings = style.has_found_wings(memory)
  Gesture.all.map(gesture => {
    if gesture == idle_gesture(gesture.part) { return 0.0 }
    if gesture.part == :wings and not has_wings { return 0.0 }
    novelty = if gesture.part == :wings { 2.0 } else { 1.0 }
    novelty + 28.0 * F64(style.fondness(memory, gesture)) / (total + 8.0)
  })
}

fn new_step(urges: [F64], previous: Gesture?, edit rng: Rng) -> Step {
  lead = draw(urges, edit rng, gesture => gesture != previous)
  partner = draw(urges, edit rng, gesture => gesture.part != lead.part)
  Step { lead, partner: if rng.chance(0.7) { partner } else { none }, beats: 1 }
}

fn draw(urges: [F64], edit rng: Rng, is_allowed: fn(Gesture) -> Bool) -> Gesture {
  weights = Gesture.all.map(gesture => if is_allowed(gesture) { urges[Int(gesture)] } else { 0.0 })
  Gesture.all[rng.weighted(weights) else panic("three parts always have gestures to offer")]
}

fn stretched_to_fit(take step: Step, period: Period) -> Step {
  while not step.fits(period) and step.beats < 4 { step.beats *= 2 }
  step
}
