// The audio began 8 seconds after the page, and takes an eighth of a second to be heard.
const reading = Reading { page: 10.0, audio: 2.0, latency: 0.125 }

test "a note sets off early enough to be heard on time, or else at once" {
  var clock = AudioClock()
  expect clock.start_of(10_250, reading) == 2.125
  expect clock.start_of(10_000, reading) == 2.0
}

test "a coarse tick doesn't move a note, but audio that was suspended does" {
  var clock = AudioClock()
  expect clock.start_of(10_250, reading) == 2.125
  expect clock.start_of(10_250, Reading { ..reading, audio: 2.02 }) == 2.125
  expect clock.start_of(10_250, Reading { ..reading, page: 10.0625 }) == 2.0625
}
