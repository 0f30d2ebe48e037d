// A steady beat, as the bird imagines it. All times are in milliseconds on the page's clock.

// The bird can follow from 200 beats a minute down to 50.
pub const shortest_period = 300
pub const longest_period = 1200

// The time from one beat to the next.
pub type Period = Int where shortest_period <= it <= longest_period

// One beat falls at `anchor`, and the others are whole periods before and after it.
pub data Pulse { period: Period, anchor: Int }

pub fn Pulse.beats_a_minute(self) -> Int { (60_000 + @period / 2) / @period }

pub spec fn Pulse.has_beat_at(self, time: Int) -> Bool { (time - @anchor).floor_mod(@period) == 0 }

// Predicts the first beat that comes later than `time`.
pub fn Pulse.beat_after(self, time: Int) -> Int {
  claim time < result <= time + @period
  claim @has_beat_at(result)

  @anchor + ((time - @anchor).floor_div(@period) + 1) * @period
}

// How many beats after the anchor is the one that's nearest to `time`.
pub fn Pulse.beats_to(self, time: Int) -> Int {
  claim 2 * (time - (@anchor + result * @period)).abs() <= @period

  (time - @anchor + @period / 2).floor_div(@period)
}

expect Pulse { period: 500, anchor: 1100 }.beat_after(1600) == 2100
expect Pulse { period: 500, anchor: 1100 }.beat_after(0) == 100
expect Pulse { period: 353, anchor: 0 }.beats_a_minute() == 170
