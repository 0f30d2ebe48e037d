import ./samples { stomps, twirl_and_hop }

// When each beat ends, if the move is chosen at 120 beats a minute and the pulse then changes.
fn beat_ends(move: Move, later: Pulse) -> List<Int> {
  var dance = Dance(move, Pulse { period: 500, anchor: 0 }, 0), ends = List<Int>()
  loop {
    ends.push(dance.beat_end)
    dance = dance.after_beat(later) else return ends
  }
}

test "a move lands on each predicted beat, and then ends" {
  expect beat_ends(twirl_and_hop, Pulse { period: 500, anchor: 0 }) == [500, 1000, 1500]
}

test "at any steady tempo, every beat of a move is one of the pulse's" (move: Move, anchor: u16) {
  period: Period = each(300, 353, 500, 899, 901, 1200)
  if not move.fits(period) { return }
  pulse = Pulse { period, anchor }
  var dance: Dance? = Dance(move, pulse, anchor)
  for beat in 1..=move.beats() {
    expect dance?.beat_end == anchor + beat * period
    dance = dance?.after_beat(pulse)
  }

  expect dance is none
}

test "a beat that starts off the pulse ends on it, as near as it can to a period later" {
  // Two stomps take 560 ms, so from 441 on the body can't make the beat at 1000.
  (start, end) = each((1, 1000), (440, 1000), (441, 1001), (499, 1059), (500, 2000), (999, 2000))
  expect Dance(stomps, Pulse { period: 1000, anchor: 0 }, start).beat_end == end
}

test "a move bends to a new tempo" {
  expect beat_ends(stomps, Pulse { period: 400, anchor: 500 }) == [500, 900, 1300, 1700]
}

test "the bird falls behind sooner than rush its body" {
  // The twirl can't make the beat at 800, and the hop rejoins the pulse at 1400.
  expect beat_ends(twirl_and_hop, Pulse { period: 300, anchor: 500 }) == [500, 950, 1400]
}

test "each part moves at its own pace" {
  dance = Dance(stomps, Pulse { period: 400, anchor: 0 }, 0)
  expect Part.all.map(part => dance.cycles_of(part, 200)) == [0.25, 0.5, 0.5, 0.125]
}

test "through any changes of tempo, a part makes whole cycles, evenly and never too fast" (
  move: Move,
  part: Part,
  first: Period,
  later: List<Period>,
) {
  var period = first
  while not move.fits(period) { period += 1 }
  var dance = Dance(move, Pulse { period, anchor: 0 }, 0)
  for step in move.steps {
    // Cycles are counted in twelfths, since a float can't add up thirds exactly.
    var twelfths = 0
    for _ in 0..step.beats {
      (start, length) = (dance.beat_start, dance.beat_end - dance.beat_start)
      cycles = F64(twelfths) / 12.0
      expect dance.cycles_of(part, start) == cycles
      made = (12.0 * (dance.cycles_of(part, start + length) - cycles)).round().to_int_clamped()
      expect 0 < made * step.gesture_of(part).quickest_ms <= 12 * length
      early = dance.cycles_of(part, start + 100) - cycles
      expect (early - F64(made) / 12.0 * 100.0 / F64(length)).abs() < 0.0001

      // The drawing looks a little ahead, and mustn't run on into a beat that isn't planned yet.
      twelfths += made
      for ahead in [0, 35] {
        expect dance.cycles_of(part, start + length + ahead) == F64(twelfths) / 12.0
      }

      period = later.get(dance.beats_done()) else period
      dance = dance.after_beat(Pulse { period, anchor: 0 }) else dance
    }

    expect twelfths % 12 == 0
  }
}

test "a move that follows a rise in tempo still lasts a whole number of beats" {
  twirls = Move { steps: [Step { lead: :twirl, beats: 2 }] }
  faster = Pulse { period: 400, anchor: 500 }
  start = beat_ends(twirls, faster).last() else panic("a move has beats")
  var dance = Dance(stomps, faster, start)
  while dance.after_beat(faster) is some(next) { dance = next }
  expect dance.beat_end - dance.started == 4 * faster.period
}

test "a last beat that the body can't make is held until the next" {
  twirls = Move { steps: [Step { lead: :twirl, beats: 2 }] }
  (period, end) = each((450, 950), (449, 1398), (300, 1100))
  expect beat_ends(twirls, Pulse { period, anchor: 500 }) == [500, end]
}
