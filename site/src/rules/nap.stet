// How tired the bird is, and the nap that rests it.
import ./beat_finder { Sound }
import ./news { News }

// The bird will only nap once it has danced this many beats.
const beats_before_nap = 16

const nap_ms = 6000

// It sleeps through any sound for this long, as it settles down.
const settling_ms = 1000

// There's no `started` while the bird is awake.
pub type Nap { beats_since_rest: Int = 0, pub readonly started: Int? = none }

pub fn Nap.new() -> Nap { Nap {} }

pub fn Nap.note_beat(edit self) { @beats_since_rest += 1 }

pub fn Nap.is_due(self) -> Bool { @beats_since_rest >= beats_before_nap }

pub fn Nap.clear_tiredness(edit self) { @beats_since_rest = 0 }

// A nap that has already begun isn't made any longer.
pub fn Nap.begin(edit self, now: Int) { @started = @started else now }

// Returns how the nap has ended, if it has.
pub fn Nap.sleep_on(edit self, played: [Sound], now: Int) -> News? {
  started = try @started
  is_disturbed =
    played.any(sound => not sound.is_leftover and settling_ms < sound.at - started < nap_ms)
  if not is_disturbed and now < started + nap_ms { return none }
  @started = none
  if is_disturbed { :woken } else { :rested }
}

// Only a whole nap rests the bird, and a new sound that's played in its sleep ends that nap.
pub spec fn Nap.has_gone_on(self, before: Nap, played: [Sound], now: Int, news: News?) -> Bool {
  started = before.started else return @started is none and news != :rested and news != :woken
  if any sound in played {
    not sound.is_leftover and started + 1000 < sound.at < started + 6000
  } {
    return news == :woken and @started is none
  }

  if now < started + 6000 { return news is none and @started == started }
  news == :rested and @started is none and not @is_due()
}
