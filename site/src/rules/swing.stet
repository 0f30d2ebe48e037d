// Tells a swing from other rhythms. In a swing each beat is a long gap and then a short one, which
// is half as long. The sound between the two is the offbeat.
import ./beat_finder { Sound }

// It takes this many swung beats in a row to notice a swing, since two bars of straight half beats
// can pass for five. Fewer will do to keep it in mind, so that a slip doesn't end it.
const beats_to_notice = 6
const beats_to_renew = 3
const lasts_ms = 5000

// These are 180 and 70 beats a minute, with room for an unsteady hand. Anything much slower is a
// waltz with a rest in it.
const shortest_beat = 320
const longest_beat = 870

// A gap may be this far out, which allows for strokes that are each 15 ms early or late.
const leeway_ms = 36

// `times` has those of the latest sounds, oldest first.
pub type Swing { times: List<Int> = [], pub readonly noticed: Noticed? = none }

// How long a beat was, and when the swing was last heard.
pub data Noticed { period: Int, at: Int }

pub fn Swing.new() -> Swing { Swing {} }

pub fn Swing.hear(edit self, at: Int) {
  @times.push(at)
  if @times.size > 2 * beats_to_notice + 1 { _ = @times.remove(0) }
  if @noticed is some(noticed) and at - noticed.at > lasts_ms { @noticed = none }

  needed = if @noticed is none { beats_to_notice } else { beats_to_renew }
  if swung_period(@times, needed) is some(period) { @noticed = Noticed { period, at } }
}

// The length of a beat, if the times end with this many swung ones, counting from either gap.
fn swung_period(times: [Int], beats: Int) -> Int? {
  if times.size <= 2 * beats { return none }
  run = times[times.size - 1 - 2 * beats..]
  gaps = List.filled_by(2 * beats, place => run[place + 1] - run[place])
  period = gaps.sum() / beats
  if not (shortest_beat <= period <= longest_beat) { return none }

  first = if gaps[0] > gaps[1] { 2 * period / 3 } else { period / 3 }
  for place, gap in gaps {
    expected = if place % 2 == 0 { first } else { period - first }
    if (gap - expected).abs() > leeway_ms { return none }
  }

  period
}

// Leaves the sounds that the pulse is to be found in, which are in order of time.
pub fn Swing.without_offbeats(self, sounds: [Sound]) -> List<Sound> {
  claim if @noticed is none { result == sounds }

  Noticed { period, .. } = @noticed else return sounds

  // Once the swing is known, the hand may be less exact.
  leeway = period / 8
  var kept = List<Sound>()
  for place, sound in sounds {
    ends_long = place == 0 or (sound.at - sounds[place - 1].at - 2 * period / 3).abs() <= leeway
    begins_short =
      place == sounds.size - 1 or (sounds[place + 1].at - sound.at - period / 3).abs() <= leeway
    if not (ends_long and begins_short) { kept.push(sound) }
  }

  kept
}
