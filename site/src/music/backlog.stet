// The notes that are waiting for the audio to run. The browser would keep them for ever, and then
// sound them all at once.
import ./synth { Note, Voice }

// Audio that has been allowed may take this long to start. After that it must have been refused.
const longest_wait_ms = 1000

// Notes that are asked for this close together are meant to sound together.
const together_ms = 50

// A note with no `asked_at` has given way to a later one, and sounds only if it's asked for again.
data Held { note: Note, asked_at: Int? }

fn Held.is_asked_for(self, now: Int, within: Int) -> Bool {
  @asked_at is some(at) and now - at <= within
}

pub type Backlog { held: List<Held> = [] }

pub fn Backlog.new() -> Backlog { Backlog {} }

pub fn Backlog.add(edit self, note: Note, now: Int) {
  @held.retain(earlier => earlier.note.voice != note.voice)
  for edit earlier in @held {
    if not earlier.is_asked_for(now, together_ms) { earlier.asked_at = none }
  }

  @held.push(Held { note, asked_at: now })
}

// This does nothing if the voice's latest note has sounded.
pub fn Backlog.ask_again(edit self, voice: Voice, now: Int) {
  note = @held.first_where(held => held.note.voice == voice)?.note else return
  @add(note, now)
}

pub fn Backlog.is_waiting(self, now: Int) -> Bool {
  @held.any(held => held.is_asked_for(now, longest_wait_ms))
}

// The audio is running, so this gives up the notes that are still wanted.
pub fn Backlog.release(edit self, now: Int) -> List<Note> {
  wanted = @held.filter(held => held.is_asked_for(now, longest_wait_ms))
  @held.retain(held => not held.is_asked_for(now, longest_wait_ms))
  wanted.map(held => held.note)
}
