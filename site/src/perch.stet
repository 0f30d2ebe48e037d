// The bird, the sounds on their way to it, and the frame loop that brings the two together.
import ./jukebox
import ./music/air { Air }
import ./music/speaker { Speaker }
import ./music/synth { Note }
import ./picture/pose { Pose }
import ./rest
import ./rules/bird { Bird }
import ./rules/choice { Occasion, Refusal }
import ./rules/moves { Move }
import ./saved
import ./speech

// The drawing trails its target by about this long, which rounds off the joins between steps.
const easing_ms = 35

pub data Beat { key at: Int, is_one: Bool }

pub var bird = Bird(Random.below(1_000_000_000))
pub var shown_pose = pose.waiting(0)

// When the bird's latest beats fell, whether or not a sound came with them.
pub var danced_beats: List<Beat> = []

// The time of the latest frame.
pub live now = @bird.ear.now

live is_dancing = @bird.dance is not none

// Sounds that the speaker has been given, and that the bird hasn't heard yet.
var air = Air()

pub fn milliseconds(time: F64) -> Int { time.round().to_int_clamped() }

pub fn play(note: Note) {
  Speaker.play(note)
  @air.carry(note)
}

// The bird knows clapping from music, so this doesn't go to its ear.
pub fn applaud() {
  Speaker.play(Note { voice: :applause, at: @now })
  if @bird.take_applause() is some(move) {
    saved.applaud(move)
    Speaker.play(Note { voice: :chirp, at: @now + 250, pitch: Random.below(5) })
    speech.blurt(:delighted)
  } else if @bird.spotlight is none {
    speech.blurt(:baffled)
  }
}

pub fn ask_for(move: Move) {
  match @bird.ask_for(move) {
    some(reason) => refuse(reason)
    none => if not @is_dancing and not @bird.is_napping() { speech.blurt(:needs_music) }
  }
}

fn refuse(reason: Refusal) {
  match reason {
    :too_fast => speech.blurt(:too_fast)
    :bored => speech.blurt(:bored)
  }
}

pub fn nap() {
  if @air.lay_down(edit @bird) { jukebox.stop() } else { speech.blurt(:wide_awake) }
}

// A rest may end at any moment, since the page can be left open, or the computer put to sleep.
task notice_full_rest {
  loop {
    if Window.is_visible() { rest.welcome_back() }
    await sleep(2s)
  }
}

task record_dancing {
  loop {
    await until @is_dancing
    rest.welcome_back()
    saved.note_dancing(Clock.now())
    await sleep(10s)

    // A hidden tab has no frames, so a bird that was left in mid-move counts as resting.
    _ = await Window.next_frame()
  }
}

// Another tab may be the one that notices a rest, so this goes by the tally of visits.
task refresh_for_each_visit {
  restart on saved.memory.visit

  @bird.refresh()
}

task animate {
  loop { advance(milliseconds(await Window.next_frame())) }
}

fn advance(time: Int) {
  elapsed = max(0, time - @now)
  occasion: Occasion = if jukebox.playing is none { :jam } else { :show }
  match @air.reach(edit @bird, time, saved.memory, occasion) {
    some(:rested) => rest.finish_nap()
    some(:woken) => speech.blurt(:woken)
    some(:refused(reason)) => refuse(reason)
    none => {}
  }

  note_beat()
  @shown_pose += (target_pose() - @shown_pose) * (1.0 - (-F64(elapsed) / F64(easing_ms)).exp())
}

pub fn beat_at(time: Int) -> Beat { Beat { at: time, is_one: @bird.ear.beats_to_one(time) == 0 } }

fn note_beat() {
  dance = @bird.dance else return
  beat = beat_at(dance.beat_start)
  if @danced_beats.last()?.at != beat.at {
    @danced_beats.push(beat)
  } else if beat.is_one and @danced_beats.last() != beat {
    // The Boom that makes a beat a one may come a little after it.
    @danced_beats[@danced_beats.size - 1] = beat
  }

  if @danced_beats.size > 16 { _ = @danced_beats.remove(0) }
}

fn target_pose() -> Pose {
  if @bird.is_napping() { return pose.asleep(@now) }
  if @bird.dance is some(dance) { return expression() + pose.of_dance(dance, @now + easing_ms) }
  expression() + if @bird.ear.sounds.is_empty() { pose.waiting(@now) } else { pose.listening }
}

fn expression() -> Pose {
  is_blinking = @now % 4100 > 3940
  Pose {
    eyelids: if is_blinking { 1.0 } else { 0.0 },
    beak: if speech.remark is none { 0.0 } else { 0.8 },
  }
}
