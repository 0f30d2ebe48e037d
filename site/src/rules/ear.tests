import random
import ./pulse { Period }

// Plays one drum after each gap.
fn drum(edit ear: Ear, gaps: [Int]) {
  for gap in gaps {
    at = ear.now + gap
    ear.listen([Sound { at, weight: 10 }], at)
  }
}

fn after_drumming(gaps: [Int], times: Int) -> Ear {
  var ear = Ear()
  for _ in 0..times { drum(edit ear, gaps) }
  ear
}

test "four even taps give the pulse, and three don't" {
  period = each(300, 353, 500, 750, 1000, 1200)
  expect after_drumming([period], 3).pulse() is none
  expect after_drumming([period], 4).pulse() == Pulse { period, anchor: 4 * period }
  expect after_drumming([period], 20).pulse() == Pulse { period, anchor: 20 * period }
}

test "taps that are too quick to be beats are heard as half beats" {
  expect after_drumming([250], 16).pulse()?.period == 500
}

test "the pulse is found under a rhythm" {
  rhythm: List<Int> =
    each([500, 250, 250], [500, 500, 250, 250, 500], [500, 500, 1000], [750, 250, 500, 500])
  expect after_drumming(rhythm, 5).pulse()?.period == 500
}

test "an unsteady hand is followed" {
  period = each(360, 500, 800)
  var rng = random.new(each(0..6)), ear = Ear()
  for beat in 1..=30 {
    at = beat * period + rng.between(-35, 35)
    ear.listen([Sound { at, weight: 10 }], at)
    if beat < 8 { continue }
    pulse = ear.pulse() else panic("the pulse was lost at beat {beat}")
    expect (pulse.beat_after(at + period / 2) - (beat + 1) * period).abs() <= 60
  }
}

test "a player who slowly speeds up is followed without surprise" {
  var ear = after_drumming([600], 8)
  for step in 1..=50 {
    drum(edit ear, [600 - 3 * step])
    expect not ear.is_puzzled()
  }

  expect (ear.pulse()?.period else 0) is 450..=465
}

test "a sudden change of tempo takes time to follow" {
  (before, after) = each((600, 400), (400, 600), (500, 420), (500, 700), (800, 400), (400, 800))
  var ear = after_drumming([before], 12)
  drum(edit ear, [after, after])
  expect ((ear.pulse()?.period else 0) - before).abs() < 25

  drum(edit ear, List.filled(12, after))
  expect ((ear.pulse()?.period else 0) - after).abs() < 8
}

test "wild drumming takes four sounds to make the bird give up its pulse" (gaps: List<u8>) {
  var ear = after_drumming([500], 8)
  for gap in gaps[..min(3, gaps.size)] {
    drum(edit ear, [10 * Int(gap)])
    expect ear.pulse() is not none
  }
}

test "one stray tap doesn't shake the pulse" {
  var ear = after_drumming([500], 8)
  drum(edit ear, [130, 370, 500])
  expect ear.pulse() == Pulse { period: 500, anchor: 5000 }
}

test "two hands that land together are one sound" {
  ear = after_drumming([480, 20], 4)
  expect ear.sounds.size == 4 and ear.pulse()?.period == 500
}

test "the pulse outlasts a pause, but not a long silence" {
  var ear = after_drumming([500], 4)
  ear.listen([], 4600)
  expect ear.pulse() is not none
  ear.listen([], 4601)
  expect ear.pulse() is none and ear.sounds.is_empty()
}

test "a sound that's queued isn't heard until it's played" {
  var ear = Ear()
  ear.listen([500, 1000, 1500, 2000].map(at => Sound { at, weight: 10 }), 1999)
  expect ear.sounds.size == 3 and ear.pulse() is none
}

test "slow taps that miss the pulse make the bird give it up" {
  var ear = after_drumming([500], 10)
  drum(edit ear, List.filled(10, 1850))
  expect ear.pulse() is none
}

type Gap = Int where 200 <= it <= 3000

test "whatever steady tapping comes next, the bird ends up in time with it or stops" (
  first: Period,
  gap: Gap,
) {
  var ear = after_drumming([first], 10)
  drum(edit ear, List.filled(30, gap))
  for _ in 0..4 {
    // The next tap should be on a beat, or halfway between two.
    if ear.pulse() is some(pulse) {
      late = (ear.now + gap - pulse.anchor).floor_mod(pulse.period)
      expect [0, pulse.period / 2, pulse.period].any(place => (late - place).abs() <= 50)
    }

    drum(edit ear, [gap])
  }
}
