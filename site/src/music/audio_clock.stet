// Turns a time on the page's clock into one on the speaker's. If this made a note late, the bird
// would hear it before anyone else did.

// The two clocks at one moment, and how long a sound takes to reach the listener, all in seconds.
pub data Reading { page: F64, audio: F64, latency: F64 }

// `offset` is the audio clock minus the page's.
pub type AudioClock { offset: F64 = 0.0 }

pub fn AudioClock.new() -> AudioClock { AudioClock {} }

// When to start a note so that it's heard at `at`, or as soon as it can be if that's too near.
pub fn AudioClock.start_of(edit self, at: Int, now: Reading) -> F64 {
  // The audio clock ticks coarsely, and following every tick would make a tune stumble. So the
  // offset is only corrected once it's well out.
  offset = now.audio - now.page
  if (offset - @offset).abs() > 0.03 { @offset = offset }

  max(now.audio, F64(at) / 1000.0 + @offset - now.latency)
}
