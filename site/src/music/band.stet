// Turns a score into timed notes, at whatever tempo is asked for as it goes along.
import ./synth { Note }
import ./tunes { Tune }

pub const slowest_tempo = 60
pub const fastest_tempo = 190

pub type Tempo = Int where slowest_tempo <= it <= fastest_tempo

// Notes go to the speaker this early, so that a slow frame can't make them late.
const lookahead_ms = 250

// The next half beat is number `slot`, and falls at `next_at`.
pub type Band { pub readonly tune: Tune, slot: Int = 0, next_at: F64 }

pub fn Band.new(tune: Tune, now: Int) -> Band { Band { tune, next_at: F64(now + lookahead_ms) } }

// Gives each note once, shortly before it's due.
pub fn Band.upcoming_notes(edit self, now: Int, tempo: Tempo) -> List<Note> {
  // After a stall the band picks up where it was, and doesn't play all that it missed at once.
  @next_at = max(@next_at, F64(now))

  var notes = List<Note>()
  while @next_at <= F64(now + lookahead_ms) {
    at = @next_at.round().to_int_clamped()
    for line in @tune.score() {
      for pitch in line.slots[@slot % line.slots.size] {
        notes.push(Note { voice: line.voice, at, pitch })
      }
    }

    @slot += 1
    @next_at += 30_000.0 / F64(tempo)
  }

  notes
}
