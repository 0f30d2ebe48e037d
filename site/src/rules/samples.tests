// Moves and sounds that the tests share.
import ./beat_finder { Sound }
import ./memory { Memory }
import ./moves { Move, Step }

// This fits at any tempo.
pub const stomps = Move { steps: [Step { lead: :stomp, beats: 4 }] }

// So does this.
pub const fanned_bows = Move { steps: [Step { lead: :bow, partner: :fan, beats: 4 }] }

// The twirl needs 900 ms, so a beat has to last 450.
pub const twirl_and_hop = Move {
  steps: [Step { lead: :twirl, beats: 2 }, Step { lead: :hop, partner: :quiver, beats: 1 }],
}

// This just fits at the fastest tempo, as one twirl.
pub const waltz_twirl = Move { steps: [Step { lead: :twirl, beats: 3 }] }

// The usual name of both of these is the Velvet Thunder Sunburst.
pub const fans_then_hops = Move {
  steps: [
    Step { lead: :fan, partner: :stomp, beats: 4 },
    Step { lead: :hop, partner: :ripple, beats: 4 },
  ],
}

pub const fans_then_flaps = Move {
  steps: [Step { lead: :fan, partner: :stomp, beats: 4 }, Step { lead: :flap, beats: 4 }],
}

pub fn practicing(moves: [Move]) -> Memory {
  var memory = Memory()
  for move in moves { memory.applaud(move) }
  memory
}

pub fn knowing(moves: [Move]) -> Memory {
  var memory = Memory()
  for move in moves {
    memory.applaud(move)
    _ = memory.nap()
  }

  memory
}

// In a rhythm, B is the Boom, D the Dum and T the Tak.
pub fn stroke(drum: u8, at: Int) -> Sound {
  Sound { at, weight: if drum == 'D' { 9 } else { 10 }, is_boom: drum == 'B' }
}
