// Finds a pulse in some sounds, by laying many grids of beats over them and scoring each.
import ./pulse { Period, Pulse, longest_period, shortest_period }

// A kick drum has a weight of 10, and a hi-hat has 1. The kick drum is the Boom. A leftover was
// already on its way when the bird lay down for a nap.
pub data Sound { at: Int, weight: Int, is_boom: Bool = false, is_leftover: Bool = false }

// A sound this far from where it was expected gets about a third of the credit.
const tolerance_ms = 48.0

// A sound this much older than the newest counts for about a third as much.
const attention_ms = 2400.0

// Where two readings are about as good, the bird takes the one that's nearer to this.
const favorite_period = 520.0

// A grid is tried through each of this many of the newest sounds.
const anchors_tried = 5

// A pulse that's still being adjusted, and so isn't yet rounded or in range.
data Grid { period: F64, anchor: F64 }

// The pulse that best explains the sounds, which are in order of time.
pub fn best_pulse(sounds: [Sound]) -> Pulse? {
  var grids = List<Grid>()
  for sound in sounds[max(0, sounds.size - anchors_tried)..] {
    var period = F64(shortest_period)
    while period <= F64(longest_period) {
      grids.push(Grid { period, anchor: F64(sound.at) })
      period *= 1.02
    }
  }

  best = try grids.max_by(grid => grid.score(sounds))
  best.fitted_to(sounds).rounded()
}

// Nudges a pulse toward the sounds that fall near its beats, to follow a player who drifts.
pub fn adjust(pulse: Pulse, sounds: [Sound]) -> Pulse { grid_of(pulse).fitted_to(sounds).rounded() }

// How well a pulse explains the sounds, from 0 to 100.
pub fn agreement(pulse: Pulse, sounds: [Sound]) -> Int {
  (100.0 * grid_of(pulse).score(sounds)).round().to_int_clamped(0, 100)
}

fn grid_of(pulse: Pulse) -> Grid {
  Grid { period: F64(pulse.period), anchor: F64(pulse.anchor) }
}

fn Grid.rounded(self) -> Pulse {
  period: Period = @period.round().to_int_clamped(shortest_period, longest_period)
  Pulse { period, anchor: @anchor.round().to_int_clamped() }
}

// Where a sound falls, in beats after the anchor.
fn Grid.place_of(self, sound: Sound) -> F64 { (F64(sound.at) - @anchor) / @period }

// This is 1 for a place that's on a beat, and falls quickly to 0 on either side.
fn Grid.closeness(self, place: F64) -> F64 {
  error = (place - place.round()) * @period / tolerance_ms
  (-error * error).exp()
}

fn freshness(age: F64) -> F64 { (-age / attention_ms).exp() }

// A grid that's too slow leaves sounds unexplained, and one that's too fast leaves beats empty.
fn Grid.score(self, sounds: [Sound]) -> F64 {
  newest = sounds.last() else return 0.0
  var total = 0.0, on_beats = 0.0, between_beats = 0.0, heaviest = 1.0
  for sound in sounds {
    weight = F64(sound.weight) * freshness(F64(newest.at - sound.at))
    place = @place_of(sound)
    total += weight
    on_beats += weight * @closeness(place)
    between_beats += weight * @closeness(place + 0.5)
    heaviest = max(heaviest, F64(sound.weight))
  }

  explained = (on_beats + 0.55 * between_beats) / max(total, 1.0)
  filled = min(1.0, on_beats / (heaviest * @fresh_beats(sounds[0], newest)))
  octaves_off = (@period / favorite_period).log2()
  explained * filled.pow(0.7) * (1.0 - 0.1 * octaves_off * octaves_off)
}

// Counts the beats from one sound to another, with older ones counting for less.
fn Grid.fresh_beats(self, oldest: Sound, newest: Sound) -> F64 {
  var count = 0.0, beat = (@place_of(oldest) - 0.2).ceil()
  while beat <= @place_of(newest) + 0.2 {
    count += freshness((@place_of(newest) - beat) * @period)
    beat += 1.0
  }

  max(count, 1.0)
}

// Draws the least-squares line through the sounds that are near a beat or halfway between two.
fn Grid.fitted_to(self, sounds: [Sound]) -> Grid {
  newest = sounds.last() else return self
  var total = 0.0, sum_x = 0.0, sum_y = 0.0, sum_xx = 0.0, sum_xy = 0.0
  for sound in sounds {
    place = @place_of(sound)
    x = (2.0 * place).round() / 2.0
    if (place - x).abs() > 0.16 { continue }

    y = F64(sound.at) - @anchor
    weight = F64(sound.weight) * freshness(F64(newest.at - sound.at)).powi(2)
    total += weight
    sum_x += weight * x
    sum_y += weight * y
    sum_xx += weight * x * x
    sum_xy += weight * x * y
  }

  // A line needs sounds at two places.
  spread = total * sum_xx - sum_x * sum_x
  if spread < 0.001 { return self }

  period = (total * sum_xy - sum_x * sum_y) / spread
  anchor = @anchor + (sum_y - period * sum_x) / total

  // Anchoring at the newest beat keeps the rounding of the period from adding up.
  Grid { period, anchor: anchor + period * @place_of(newest).round() }
}
