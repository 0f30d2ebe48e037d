// The proof that the bird goes only by sounds that have already been played.
import ./beat_finder { Sound }
import ./bird { Bird }
import ./choice { Occasion }
import ./memory { Memory }

// Two queues that agree up to the present leave the bird just the same, whatever else is in them.
// That covers its predictions, its count, its choice of move and its timing.
pub proof fn future_is_inaudible(
  bird: Bird,
  queued: [Sound],
  other: [Sound],
  now: Int,
  memory: Memory,
  occasion: Occasion,
) {
  require queued.filter(sound => sound.at <= now) == other.filter(sound => sound.at <= now)
  claim if advanced(bird, queued, now, memory, occasion) returns first {
    if advanced(bird, other, now, memory, occasion) returns second { identical(first, second) }
  }
}

// What it makes of the sounds doesn't depend on whether they're a tune, or on what it has learned.
pub proof fn counts_by_ear(bird: Bird, queued: [Sound], now: Int, memory: Memory, other: Memory) {
  claim if advanced(bird, queued, now, memory, :show) returns first {
    if advanced(bird, queued, now, other, :jam) returns second { identical(first.ear, second.ear) }
  }
}

fn advanced(
  take bird: Bird,
  queued: [Sound],
  now: Int,
  memory: Memory,
  occasion: Occasion,
) -> Bird {
  bird.advance(queued, now, memory, occasion)
  bird
}
