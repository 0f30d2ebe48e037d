// These try the real WebAudio, and stand in only for the browser's audio.
import test_tabs { css, wait }
import ../visitor { arrive }

// The page's clock is at 10,000 ms.
data Reported { state: AudioContextState, latency: F64 }

Reported is AudioDevice {
  fn read(self) -> (AudioContextState, Reading)? {
    (@state, Reading { page: 10.0, audio: 2.0, latency: @latency })
  }

  fn wake(self) {}

  fn start(self, _note: Note, _time: F64) {}
}

test "the earliest that a note can be heard is after the lag, and never unless the audio runs" {
  (state, latency, now, earliest) = each(
    (AudioContextState.running, 0.5, 10_000, some(10_500)),
    (:running, 0.0, 10_000, 10_000),
    (:running, 0.5, 9984, 10_500),
    (:running, 0.0004, 10_000, 10_001),
    (:suspended, 0.5, 10_000, none),
    (:interrupted, 0.5, 10_000, none),
    (:closed, 0.5, 10_000, none),
  )
  with AudioDevice = Reported { state, latency } { expect WebAudio {}.earliest(now) == earliest }
}

test "a tune waits for the lag that the browser reports, and hands over no note while it's suspended"
    with test_tabs, AudioDevice = Reported { state: each(:running, :suspended), latency: 0.5 } {
  set_time_limit(2m)
  is_running = AudioDevice.read()?.0 == :running
  tab = arrive()
  wait(10s)
  tab.click("Galah Galop")
  wait(400ms)
  expect tab.count(css(".heard")) == 0
  wait(200ms)
  expect (tab.count(css(".heard")) > 0) == is_running
  wait(2s)
  expect (tab.count(css(".heard")) > 0) == is_running
}
