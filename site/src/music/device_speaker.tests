// These try the real DeviceSpeaker, and stand in only for the browser's audio.
import browser
import random
import tasks
import test_tabs { BrowserTab, css, wait }
import ../visitor { arrive }
import ./band { Band, Tempo }

with AudioDevice = FakeDevice { is_allowed: false, latency: 0.0 }

// Audio that behaves as Chromium's does. It fills a whole buffer at a time, so its clock jumps, and
// a buffer begins to be heard `latency` later. `speed` is its clock's, against the page's. Times
// are in seconds.
shared type FakeDevice {
  frames: Int = 512,
  latency: F64 = 0.02,
  speed: F64 = 1.0,
  says_what_is_heard: Bool = true,
  is_allowed: Bool = true,
  running_since: F64? = none,
  started: List<(Note, F64)> = [],
  sounded_earlier: List<(Note, F64)> = [],
}

fn page_time() -> F64 { F64(Clock.monotonic_micros()) / 1e6 }

fn FakeDevice.buffer(self) -> F64 { F64(@frames) / 48_000.0 }

fn FakeDevice.audio_time(self) -> F64 {
  since = @running_since else return 0.0
  (((page_time() - since) * @speed / @buffer()).floor() + 1.0) * @buffer()
}

FakeDevice is AudioDevice {
  fn read(self) -> (AudioContextState, Reading)? {
    reading = Reading {
      page: page_time(),
      audio: @audio_time(),
      latency: @latency,
      buffer: @buffer(),
      heard: if @says_what_is_heard {
        @running_since.map(since => (page_time() - since - @latency) * @speed)
      } else {
        none
      },
    }

    (if @running_since is none { :suspended } else { :running }, reading)
  }

  fn wake(edit self) {
    if @is_allowed and @running_since is none { @running_since = page_time() }
  }

  fn start(edit self, note: Note, time: F64) { @started.push((note, max(time, @audio_time()))) }
}

// Each note that has come out or is on its way, and when it's heard, in ms on the page's clock.
fn FakeDevice.sounded(self) -> List<(Note, F64)> {
  since = @running_since else return @sounded_earlier
  @sounded_earlier
    + @started.map(((note, time)) => (note, 1000.0 * (since + time / @speed + @latency)))
}

// A phone call stops the audio, which stays stopped until the page asks for it and is allowed.
fn FakeDevice.interrupt(edit self) {
  @is_allowed = false
  if @running_since is none { return }
  @sounded_earlier = @sounded()
  @started = []
  @running_since = none
}

test "the earliest that a note can be heard is after the lag, and never unless the audio runs" {
  (state, latency, now, earliest) = each(
    (AudioContextState.running, 0.5, 10_000, some(10_500)),
    (:running, 0.0, 10_000, 10_000),
    (:running, 0.5, 9984, 10_500),
    (:running, 0.0004, 10_000, 10_001),
    (:suspended, 0.5, 10_000, none),
    (:interrupted, 0.5, 10_000, none),
    (:closed, 0.5, 10_000, none),
  )
  AudioDevice.read.answer_next((state, Reading { page: 10.0, audio: 2.0, latency }))
  expect DeviceSpeaker {}.earliest(now) == earliest and AudioDevice.wake.calls.is_empty()
}

test "a tune waits for the lag that the browser reports, and hands over no note while it's suspended"
    with test_tabs, AudioDevice = FakeDevice { is_allowed: each(true, false), latency: 0.5 } {
  set_time_limit(2m)
  is_running = AudioDevice.is_allowed
  tab = arrive()
  wait(10s)
  tab.set_frame_rate(50)
  tab.click("Galah Galop")
  wait(400ms)
  expect tab.count(css(".heard")) == 0
  wait(200ms)
  expect (tab.count(css(".heard")) > 0) == is_running
  wait(2s)
  expect (tab.count(css(".heard")) > 0) == is_running
}

test "with a large buffer, the Boogie's half beats are even from its third bar on"
    with test_tabs, AudioDevice = FakeDevice { frames: each(2048, 4096), latency: 0.088 } {
  set_time_limit(2m)
  tab = arrive()
  tab.click("Billabong Boogie")
  wait(30s)
  hats = AudioDevice.sounded().filter(((note, _)) => note.voice == :hat)
  expect hats.size > 110 and tab.texts(css(".guess span")) == ["116 bpm in 4"]
  for place in 17..hats.size {
    expect (hats[place].1 - hats[place - 1].1 - 259.0).abs() <= 10.0
  }
}

type Quanta = Int where 1 <= it <= 128
type Lag = Int where 0 <= it <= 500
type Drift = Int where -20 <= it <= 20

test "on any device, a tune sounds steady, and each note is heard at the time that the bird has" (
  quanta: Quanta,
  lag: Lag,
  drift: Drift,
  says_what_is_heard: Bool,
  tempo: Tempo,
  seed: u8,
)
    with AudioDevice = FakeDevice {
      frames: 128 * quanta,
      latency: F64(lag) / 1000.0,
      speed: 1.0 + F64(drift) / 10_000.0,
      says_what_is_heard,
    } {
  var rng = random.new(seed), band = Band(:boogie, 0), tune_clock = AudioClock()
  while page_time() < 20.0 {
    _ = tasks.sleep(1ms * rng.between(8, 100))
    earliest = DeviceSpeaker {}.earliest(Clock.monotonic_micros() / 1000) else {
      DeviceSpeaker {}.wake()
      continue
    }

    (_, reading) = AudioDevice.read() else panic("this device always answers")
    for note in band.upcoming_notes(earliest, tempo) {
      AudioDevice.start(note, tune_clock.start_of(note.at, reading))
    }
  }

  hats = AudioDevice.sounded().filter(((note, _)) => note.voice == :hat)
  expect hats.size >= 38

  // A browser that doesn't say what's being heard leaves that unknown, to within a buffer.
  unknown = if says_what_is_heard { 0.0 } else { 500.0 * AudioDevice.buffer() }
  unevenness = if says_what_is_heard { 5.0 } else { 8.0 }
  for place, (note, heard_at) in hats {
    expect (heard_at - F64(note.at)).abs() <= 5.0 + unknown
    if place > 0 {
      expect (heard_at - hats[place - 1].1 - 30_000.0 / F64(tempo)).abs() <= unevenness
    }
  }
}

// The drums that have been heard, and when, to the nearest tenth of a second.
fn drums_heard() -> List<(Voice, Int)> {
  AudioDevice.sounded()
    .map(((note, at)) => (note.voice, 100 * (at / 100.0).round().to_int_clamped()))
}

// A browser first allows sound as a finger lifts, if at all.
fn tap_for(tab: BrowserTab, pad: Str, time: Duration, is_allowed: Bool) {
  tab.finger_down(pad, 10.0, 10.0)
  wait(time)
  AudioDevice.is_allowed = is_allowed
  tab.finger_up()
}

test "the first drum sounds as the finger lifts, or else never, and the second sounds alone"
    with test_tabs {
  set_time_limit(2m)
  is_allowed = each(true, false)
  tab = arrive()
  tap_for(tab, "Boom", 200ms, is_allowed)
  wait(3s)
  AudioDevice.is_allowed = true
  tap_for(tab, "Tak", 200ms, true)
  wait(2s)
  expect drums_heard() == if is_allowed { [(:kick, 200), (:snare, 3200)] } else { [(:snare, 3200)] }
}

test "whenever the audio stops, a drum sounds once while its finger is down, or as it lifts, or never"
    with test_tabs {
  set_time_limit(5m)
  tab = arrive()
  var rng = random.new(1), expected = List<(Voice, Int)>()
  for _ in 0..30 {
    if rng.below(2) == 0 { AudioDevice.interrupt() }
    (pad, voice) = [("Boom", Voice.kick), ("Tak", Voice.snare)][rng.below(2)]
    (landed_at, held_for) = (Clock.monotonic_micros() / 1000, [100, 300, 2000][rng.below(3)])
    was_running = AudioDevice.running_since is not none
    if was_running { expected.push((voice, landed_at)) }
    if rng.below(4) == 0 {
      // The finger scrolls the page, say, and so never lifts from the pad.
      tab.finger_down(pad, 10.0, 10.0)
      wait(1ms * held_for)
      tab.cancel_touch()
    } else {
      is_allowed = rng.below(2) == 0
      tap_for(tab, pad, 1ms * held_for, is_allowed)
      if is_allowed and not was_running { expected.push((voice, landed_at + held_for)) }
    }

    wait(1ms * [200, 1500][rng.below(2)])
    expect drums_heard() == expected
  }
}
