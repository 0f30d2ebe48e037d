// The audio began 8 seconds after the page, and takes an eighth of a second to be heard.
const reading = Reading { page: 10.0, audio: 2.0, latency: 0.125 }

test "a note sets off early enough to be heard on time, or else at once" {
  var clock = AudioClock()
  expect clock.start_of(10_250, reading) == 2.125
  expect clock.start_of(10_000, reading) == 2.0
}

test "a coarse tick doesn't move a note, but audio that was suspended does" {
  var clock = AudioClock()
  expect clock.start_of(10_250, reading) == 2.125
  expect clock.start_of(10_250, Reading { ..reading, audio: 2.02 }) == 2.125
  expect clock.start_of(10_250, Reading { ..reading, page: 10.0625 }) == 2.0625
}

test "what the browser says is being heard places a note within a buffer, and no further" {
  (heard, start) = each((1.8125, 2.0625), (-50.0, 2.0), (50.0, 2.125))
  var clock = AudioClock()
  expect clock.start_of(10_500, Reading { ..reading, buffer: 0.125, heard }) == start + 0.25
}
