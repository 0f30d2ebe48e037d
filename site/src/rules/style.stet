// The bird's style is never stored. It's worked out from the applause that its tricks have had.
import ./body { Gesture, Part }
import ./memory { Memory }

// A young bird doesn't think of using its wings until it has learned this many moves.
pub const moves_before_wings = 3

pub fn has_found_wings(memory: Memory) -> Bool { memory.repertoire().size >= moves_before_wings }

// The applause for all the tricks that have this gesture in them.
pub fn fondness(memory: Memory, gesture: Gesture) -> Int {
  var cheers = 0
  for move, trick in memory.tricks {
    if move.gestures().has(gesture) { cheers += trick.cheers }
  }

  cheers
}

pub fn total_fondness(memory: Memory) -> Int {
  Gesture.all.sum(gesture => fondness(memory, gesture))
}

// How much of the applause has gone to this part's gestures, in percent.
pub fn share_of(memory: Memory, part: Part) -> Int {
  total = total_fondness(memory)
  if total == 0 { return 0 }
  own = Gesture.all
    .filter(gesture => gesture.part == part)
    .sum(gesture => fondness(memory, gesture))
  (100 * own + total / 2) / total
}

// The gestures that have had any applause, with the best loved first.
pub fn favorites(memory: Memory) -> List<Gesture> {
  applauded = Gesture.all.filter(gesture => fondness(memory, gesture) > 0)
  applauded.sorted_by(gesture => -fondness(memory, gesture))
}
