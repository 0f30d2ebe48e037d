// The bird's hearing. This is the only way by which a sound can affect what the bird does.
import ./beat_finder { Sound, adjust, agreement, best_pulse }
import ./pulse { Pulse }

// The bird won't guess at a pulse from fewer sounds than this, and doubts one that it already has.
pub const sounds_needed = 4

// After this much silence it lets go of the pulse.
pub const patience_ms = 2600

// It remembers sounds for this long.
const span_ms = 5000

// Sounds that are closer together than this are heard as one.
const blur_ms = 50

// It gives up a pulse only once this many sounds in a row have spoken against it.
const stubbornness = 4

// A pulse that agrees with the sounds less than this is no pulse at all.
const least_agreement = 45

pub type Ear {
  pub readonly now: Int = 0,
  pub readonly sounds: List<Sound> = [],
  pub readonly belief: Belief? = none,
}
  // Nothing that the bird has heard is still to come.
  claim every sound in @sounds { sound.at <= @now }

// `certainty` is from 0 to 100, and `doubts` counts the latest sounds that didn't suit the pulse.
pub data Belief { pulse: Pulse, certainty: Int, doubts: Int = 0 }

pub fn Ear.new() -> Ear { Ear {} }

pub fn Ear.pulse(self) -> Pulse? { @belief?.pulse }

pub fn Ear.is_puzzled(self) -> Bool { (@belief?.doubts else 0) > 0 }

// Moves on to `now`. A tune's notes have to be queued early, so `queued` may have sounds that
// haven't been played yet. Those are ignored, and the caller offers them again later.
pub fn Ear.listen(edit self, queued: [Sound], now: Int) {
  claim @now == max(old @now, now)

  // It makes up no sound, and shifts none in time.
  claim every heard in @sounds {
    has_time(old @sounds, heard.at) or has_time(queued, heard.at)
  }

  // Until a sound is played, the bird keeps its idea of the pulse or loses it.
  claim if every sound in queued { sound.at > now } { @belief is none or @belief == old @belief }

  @take_in(queued.filter(sound => sound.at <= now), now)
}

spec fn has_time(sounds: [Sound], at: Int) -> Bool {
  any sound in sounds { sound.at == at }
}

fn Ear.take_in(edit self, played: [Sound], now: Int) {
  proved require every sound in played { sound.at <= now }

  // Only a sound can give the bird a new idea. Silence can only take one away.
  claim if played.is_empty() { @belief is none or @belief == old @belief }

  @now = max(@now, now)
  for sound in played.sorted_by(sound => (sound.at, -sound.weight)) {
    @forget_if_silent_until(sound.at)
    @hear(sound)
  }

  @forget_if_silent_until(@now)
}

fn Ear.forget_if_silent_until(edit self, time: Int) {
  if @sounds.last() is some(latest) and time - latest.at > patience_ms {
    @sounds.clear()
    @belief = none
  }
}

fn Ear.hear(edit self, sound: Sound) {
  proved require sound.at <= @now

  if @sounds.last() is some(latest) and sound.at - latest.at < blur_ms {
    @sounds[@sounds.size - 1].weight = max(latest.weight, sound.weight)
    return
  }

  @sounds.retain(earlier => sound.at - earlier.at <= span_ms)
  @sounds.push(sound)
  @belief = reconsider(@belief, @sounds)
}

// Weighs the pulse that the bird believes in against the best one that it could find afresh.
fn reconsider(belief: Belief?, sounds: [Sound]) -> Belief? {
  // A surprise takes time to follow. Until the fourth doubt in a row, the pulse is only nudged.
  claim if belief is some(held) and held.doubts < 3 {
    result is some(kept)
      and kept.doubts <= max(0, held.doubts + 1)
      and if adjust(held.pulse, sounds) returns nudged { kept.pulse == nudged }
  }

  rival = fresh_belief(sounds)
  held = belief else return rival
  pulse = adjust(held.pulse, sounds)
  certainty = agreement(pulse, sounds)
  is_outdone = (rival?.certainty else least_agreement - 10) > certainty * 112 / 100
  if sounds.size >= sounds_needed and not is_outdone { return Belief { pulse, certainty } }
  if held.doubts + 1 >= stubbornness { return rival }
  Belief { pulse, certainty, doubts: held.doubts + 1 }
}

fn fresh_belief(sounds: [Sound]) -> Belief? {
  if sounds.size < sounds_needed { return none }
  pulse = try best_pulse(sounds)
  certainty = agreement(pulse, sounds)
  if certainty >= least_agreement { Belief { pulse, certainty } } else { none }
}
