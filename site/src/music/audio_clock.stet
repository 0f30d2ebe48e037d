// Turns a time on the page's clock into one on the speaker's. If this made a note late, the bird
// would hear it before anyone else did.

// A reading is taken at its word if it's out by this many seconds more than a buffer.
const jump_seconds = 0.03

// Anything less is made up by bending time by this fraction, which is too little to hear.
const bend = 0.01

// The two clocks at one moment, in seconds. The audio clock jumps by a whole `buffer` at a time,
// which begins to reach the listener after `latency`. `heard` is the audio time that's reaching
// them now, if the browser says.
pub data Reading { page: F64, audio: F64, latency: F64, buffer: F64 = 0.0, heard: F64? = none }

pub fn Reading.page_ms(self) -> Int { (1000.0 * @page).round().to_int_clamped() }

// A note that's started now is heard within this long.
pub fn Reading.longest_lag(self) -> F64 { @latency + @buffer }

// The audio time that's being heard, minus the page's time. `heard` is trusted only to say how far
// through a buffer that is, since it can be far out as the audio starts.
fn Reading.offset(self) -> F64 {
  lag = @heard.map(heard => @audio - heard) else (@latency + @buffer / 2.0)
  @audio - lag.clamp(@latency, @longest_lag()) - @page
}

// `offset` is the one that notes go by, and `set_at` is on the page's clock.
pub type AudioClock { offset: F64? = none, set_at: F64 = 0.0 }

pub fn AudioClock.new() -> AudioClock { AudioClock {} }

// When to start a note so that it's heard at `at`, or as soon as it can be if that's too near.
pub fn AudioClock.start_of(edit self, at: Int, now: Reading) -> F64 {
  // Following every reading would make a tune stumble.
  measured = now.offset()
  var offset = measured
  if @offset is some(held) and (measured - held).abs() <= jump_seconds + now.buffer {
    step = bend * (now.page - @set_at)
    offset = measured.clamp(held - step, held + step)
  }

  @offset = offset
  @set_at = now.page
  max(now.audio, F64(at) / 1000.0 + offset)
}
