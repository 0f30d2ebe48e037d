// The sounds on their way from the speaker to the bird.
import ../rules/beat_finder { Sound }
import ../rules/bird { Bird }
import ../rules/choice { Occasion }
import ../rules/memory { Memory }
import ../rules/news { News }
import ./synth { Note }

// The queue is private, so that no other file can shift a sound in time, or show it to the bird.
pub type Air { queued: List<Sound> = [] }

pub fn Air.new() -> Air { Air {} }

pub fn Air.carry(edit self, note: Note) {
  claim @queued
    == old @queued
      + [Sound { at: note.at, weight: note.voice.weight, is_boom: note.voice == :kick }]

  @queued.push(sound_of(note))
}

// All that the bird can tell of a note.
pub fn sound_of(note: Note) -> Sound {
  Sound { at: note.at, weight: note.voice.weight, is_boom: note.voice == :kick }
}

// Starts a nap, or returns false if the bird isn't sleepy. A speaker that lags may still have
// seconds of a tune to play, which the bird will hear, but sleep through.
pub fn Air.lay_down(edit self, edit bird: Bird) -> Bool {
  claim result == (old bird).is_sleepy()
  claim @queued
    == if bird.is_napping() and not (old bird).is_napping() {
      (old @queued).map(sound => Sound { ..sound, is_leftover: true })
    } else {
      old @queued
    }

  was_napping = bird.is_napping()
  if not bird.lie_down() { return false }
  if not was_napping {
    @queued = @queued.map(sound => Sound { ..sound, is_leftover: true })
  }

  true
}

// Moves the bird on to `now`, with the sounds that have been played by then.
pub fn Air.reach(
  edit self,
  edit bird: Bird,
  now: Int,
  memory: Memory,
  occasion: Occasion,
) -> News? {
  claim before Bird.advance(_, offered, time) { offered == old @queued and time == now }

  // No sound is heard twice, and none is dropped before it's played.
  claim Bird.advance.calls.size == 1
  claim @queued == (old @queued).filter(sound => sound.at > now)

  news = bird.advance(@queued, now, memory, occasion)
  @queued.retain(sound => sound.at > now)
  news
}
