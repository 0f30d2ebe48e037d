// The bird's hearing. This is the only way by which a sound can affect what the bird does.
import ./beat_finder { Sound, adjust, agreement, best_pulse }
import ./counter { Bar, Counter }
import ./pulse { Pulse }
import ./swing { Swing }

// The bird won't guess at a pulse from fewer sounds than this, and doubts one that it already has.
pub const sounds_needed = 4

// After this much silence it lets go of the pulse.
pub const longest_silence_ms = 2600

// It remembers sounds for this long.
const span_ms = 5000

// Sounds that are closer together than this are heard as one.
const blur_ms = 50

// It gives up a pulse only once this many sounds in a row have spoken against it.
const stubbornness = 4

// A pulse that agrees with the sounds less than this is no pulse at all.
const least_agreement = 45

// A Boom is on a beat if it's no further from it than the period divided by this.
const boom_strictness = 6

pub type Ear {
  pub readonly now: Int = 0,
  pub readonly sounds: List<Sound> = [],
  pub readonly belief: Belief? = none,
  swing: Swing = Swing(),
}
  // Nothing that the bird has heard is still to come.
  claim every sound in @sounds { sound.at <= @now }

// `certainty` is from 0 to 100, and `doubts` counts the latest sounds that didn't suit the pulse.
// The counter is part of the belief, so it goes when the pulse is lost or traded for another. It
// knows beats by their numbers, which stay the same as the pulse is nudged.
pub data Belief {
  pulse: Pulse,
  certainty: Int,
  doubts: Int = 0,
  beat_at_anchor: Int = 0,
  counter: Counter = Counter(),
}

fn Belief.beat_nearest(self, time: Int) -> Int { @beat_at_anchor + @pulse.beats_to(time) }

pub fn Ear.new() -> Ear { Ear {} }

pub fn Ear.pulse(self) -> Pulse? { @belief?.pulse }

// The beats in a bar, if the bird has a count.
pub fn Ear.bar(self) -> Bar? { @belief?.counter.count?.bar }

// How many beats there are to the next one, from the beat that's nearest to `time`. This is 0 if
// that beat is a one, and none if there's no count.
pub fn Ear.beats_to_one(self, time: Int) -> Int? {
  claim if @bar() is some(bar) {
    result is some(beats) and 0 <= beats < bar
  } else {
    result is none
  }

  belief = try @belief
  (try belief.counter.count).beats_to_one(belief.beat_nearest(time))
}

pub fn Ear.drop_count(edit self) {
  claim @bar() is none and @now == old @now and @sounds == old @sounds
  claim @belief == (old @belief).map(belief => Belief { ..belief, counter: Counter() })

  if edit @belief is some(belief) { belief.counter = Counter() }
}

pub fn Ear.is_puzzled(self) -> Bool { (@belief?.doubts else 0) > 0 }

// Moves on to `now`. A tune's notes have to be queued early, so `queued` may have sounds that
// haven't been played yet. Those are ignored, and the caller offers them again later.
pub fn Ear.listen(edit self, queued: [Sound], now: Int) {
  claim @now == max(old @now, now)

  // It makes up no sound, and shifts none in time.
  claim every heard in @sounds {
    has_time(old @sounds, heard.at) or has_time(queued, heard.at)
  }

  // Until a sound is played, the bird keeps its ideas of the pulse and the count, or loses them.
  claim if every sound in queued { sound.at > now } { is_nothing_new(@belief, old @belief) }

  // Only a Boom that has been played can give it a count, or change the one that it has.
  claim if every sound in queued { sound.at > now or not sound.is_boom } {
    is_no_new_count(@belief, old @belief)
  }

  @take_in(queued.filter(sound => sound.at <= now), now)
}

spec fn has_time(sounds: [Sound], at: Int) -> Bool {
  any sound in sounds { sound.at == at }
}

spec fn is_nothing_new(belief: Belief?, before: Belief?) -> Bool {
  kept = belief else return true
  held = before else return false
  kept.pulse == held.pulse
    and kept.certainty == held.certainty
    and kept.doubts == held.doubts
    and kept.beat_at_anchor == held.beat_at_anchor
    and is_no_new_count(belief, before)
}

spec fn is_no_new_count(belief: Belief?, before: Belief?) -> Bool {
  belief?.counter.count is none or belief?.counter.count == before?.counter.count
}

fn Ear.take_in(edit self, played: [Sound], now: Int) {
  proved require every sound in played { sound.at <= now }

  // Only a sound can give the bird a new idea. Silence can only take one away.
  claim if played.is_empty() { is_nothing_new(@belief, old @belief) }
  claim if every sound in played { not sound.is_boom } { is_no_new_count(@belief, old @belief) }

  @now = max(@now, now)
  for sound in played.sorted_by(sound => (sound.at, -sound.weight)) {
    invariant if every other in played { not other.is_boom } {
      is_no_new_count(@belief, old @belief)
    }

    @wait_until(sound.at)
    @hear(sound)
    if sound.is_boom and edit @belief is some(belief) { belief.count_boom(sound.at) }
  }

  @wait_until(@now)
}

fn Ear.wait_until(edit self, time: Int) {
  if @sounds.last() is some(latest) and time - latest.at > longest_silence_ms {
    @sounds.clear()
    @belief = none
  }

  if edit @belief is some(belief) { belief.pass_beats(time) }
}

fn Belief.count_boom(edit self, time: Int) {
  // A Boom counts just if it's within a sixth of a beat.
  spec miss = old (time - @pulse.anchor).floor_mod(@pulse.period)
  claim Counter.hear_boom.calls.size
    == if 6 * min(miss, @pulse.period - miss) <= @pulse.period { 1 } else { 0 }

  beat_time = @pulse.anchor + @pulse.beats_to(time) * @pulse.period
  if (time - beat_time).abs() <= @leeway() { @counter.hear_boom(@beat_nearest(time)) }
}

// A beat has passed once a Boom would be too late for it.
fn Belief.pass_beats(edit self, time: Int) {
  first_open = @pulse.beat_after(time - @leeway() - 1)
  @counter.pass(@beat_nearest(first_open) - 1)
}

fn Belief.leeway(self) -> Int { @pulse.period / boom_strictness }

fn Ear.hear(edit self, sound: Sound) {
  proved require sound.at <= @now

  if @sounds.last() is some(latest) and sound.at - latest.at < blur_ms {
    @sounds[@sounds.size - 1].weight = max(latest.weight, sound.weight)
    return
  }

  @sounds.retain(earlier => sound.at - earlier.at <= span_ms)
  @sounds.push(sound)
  @swing.hear(sound.at)
  @belief = reconsider(@belief, @swing.without_offbeats(@sounds))
}

// Weighs the pulse that the bird believes in against the best one that it could find afresh.
fn reconsider(belief: Belief?, sounds: [Sound]) -> Belief? {
  // A surprise takes time to follow. Until the fourth doubt in a row, the pulse is only nudged.
  claim if belief is some(held) and held.doubts < 3 {
    result is some(kept)
      and kept.doubts <= max(0, held.doubts + 1)
      and kept.counter == held.counter
      and if adjust(held.pulse, sounds) returns nudged { kept.pulse == nudged }
  }

  // A count stays only with the pulse that it was found in.
  claim if result is some(next)
      and (next.counter.count is not none or not next.counter.booms.is_empty()) {
    belief is some(held)
      and next.counter == held.counter
      and if adjust(held.pulse, sounds) returns nudged { next.pulse == nudged }
  }

  rival = fresh_belief(sounds)
  held = belief else return rival
  pulse = adjust(held.pulse, sounds)
  certainty = agreement(pulse, sounds)
  is_outdone = (rival?.certainty else least_agreement - 10) > certainty * 112 / 100
  is_doubted = sounds.size < sounds_needed or is_outdone
  if is_doubted and held.doubts + 1 >= stubbornness { return rival }
  Belief {
    pulse,
    certainty,
    doubts: if is_doubted { held.doubts + 1 } else { 0 },
    beat_at_anchor: held.beat_nearest(pulse.anchor),
    counter: copy held.counter,
  }
}

fn fresh_belief(sounds: [Sound]) -> Belief? {
  if sounds.size < sounds_needed { return none }
  pulse = try best_pulse(sounds)
  certainty = agreement(pulse, sounds)
  if certainty >= least_agreement { Belief { pulse, certainty } } else { none }
}
