// After a move that it hasn't learned, the bird keeps time and waits to hear what you thought.
import ./counter { Bar }
import ./memory { Memory }
import ./moves { Beats, Move }

// With a count, it waits for at least the shorter time, and then for a one.
const pause_beats = 4
const counted_pause_beats = 3

// `beats` is how long it has kept time since its latest move, if that's one that it hasn't learned.
pub type Pause { beats: Size? = none }

pub fn Pause.new() -> Pause { Pause {} }

pub fn Pause.note_beat(edit self, danced: Move, memory: Memory) {
  @beats = if danced.is_groove() {
    @beats.map(beats => beats + 1)
  } else if memory.has_learned(danced) {
    none
  } else {
    0
  }
}

// The pause is measured in beats that the bird has danced. Each beat of keeping time adds to it,
// and a move that isn't learned starts a new one.
pub spec fn Pause.has_noted(self, danced: Move?, before: Pause, memory: Memory) -> Bool {
  move = danced else return self == before
  if not move.is_groove() {
    return if memory.has_learned(move) { @beats is none } else { @beats == 0 }
  }

  earlier = before.beats else return @beats is none
  @beats is some(more) and more == earlier + 1
}

// How many more beats to keep time for, or none if the pause is over. With a count, this is asked
// on a one, so the wait is a whole bar.
pub fn Pause.beats_left(self, bar: Bar?) -> Beats? {
  paused = try @beats
  match bar {
    some(beats) if paused < counted_pause_beats => beats
    none if paused < pause_beats => pause_beats - paused
    else => none
  }
}

pub spec fn Pause.is_over(self, bar: Bar?) -> Bool {
  beats = @beats else return true
  beats >= if bar is none { 4 } else { 3 }
}
