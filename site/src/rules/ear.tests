import random
import ./pulse { Period }
import ./samples { stroke }

// Plays one drum after each gap.
fn drum(edit ear: Ear, gaps: [Int]) {
  for gap in gaps {
    at = ear.now + gap
    ear.listen([Sound { at, weight: 10 }], at)
  }
}

fn after_drumming(gaps: [Int], times: Int) -> Ear {
  var ear = Ear()
  for _ in 0..times { drum(edit ear, gaps) }
  ear
}

test "four even taps give the pulse, and three don't" {
  period = each(300, 353, 500, 750, 1000, 1200)
  expect after_drumming([period], 3).pulse() is none
  expect after_drumming([period], 4).pulse() == Pulse { period, anchor: 4 * period }
  expect after_drumming([period], 20).pulse() == Pulse { period, anchor: 20 * period }
}

test "taps that are too quick to be beats are heard as half beats" {
  expect after_drumming([250], 16).pulse()?.period == 500
}

test "the pulse is found under a rhythm" {
  rhythm: List<Int> =
    each([500, 250, 250], [500, 500, 250, 250, 500], [500, 500, 1000], [750, 250, 500, 500])
  expect after_drumming(rhythm, 5).pulse()?.period == 500
}

test "an unsteady hand is followed" {
  period = each(360, 500, 800)
  var rng = random.new(each(0..6)), ear = Ear()
  for beat in 1..=30 {
    at = beat * period + rng.between(-35, 35)
    ear.listen([Sound { at, weight: 10 }], at)
    if beat < 8 { continue }
    pulse = ear.pulse() else panic("the pulse was lost at beat {beat}")
    expect (pulse.beat_after(at + period / 2) - (beat + 1) * period).abs() <= 60
  }
}

test "a player who slowly speeds up is followed without surprise" {
  var ear = after_drumming([600], 8)
  for step in 1..=50 {
    drum(edit ear, [600 - 3 * step])
    expect not ear.is_puzzled()
  }

  expect (ear.pulse()?.period else 0) is 450..=465
}

test "a sudden change of tempo takes time to follow" {
  (before, after) = each((600, 400), (400, 600), (500, 420), (500, 700), (800, 400), (400, 800))
  var ear = after_drumming([before], 12)
  drum(edit ear, [after, after])
  expect ((ear.pulse()?.period else 0) - before).abs() < 25

  drum(edit ear, List.filled(12, after))
  expect ((ear.pulse()?.period else 0) - after).abs() < 8
}

test "wild drumming takes four sounds to make the bird give up its pulse" (gaps: List<u8>) {
  var ear = after_drumming([500], 8)
  for gap in gaps[..min(3, gaps.size)] {
    drum(edit ear, [10 * Int(gap)])
    expect ear.pulse() is not none
  }
}

test "one stray tap doesn't shake the pulse" {
  var ear = after_drumming([500], 8)
  drum(edit ear, [130, 370, 500])
  expect ear.pulse() == Pulse { period: 500, anchor: 5000 }
}

test "two hands that land together are one sound" {
  ear = after_drumming([480, 20], 4)
  expect ear.sounds.size == 4 and ear.pulse()?.period == 500
}

test "the pulse outlasts a pause, but not a long silence" {
  var ear = after_drumming([500], 4)
  ear.listen([], 4600)
  expect ear.pulse() is not none
  ear.listen([], 4601)
  expect ear.pulse() is none and ear.sounds.is_empty()
}

test "a sound that's queued isn't heard until it's played" {
  var ear = Ear()
  ear.listen([500, 1000, 1500, 2000].map(at => Sound { at, weight: 10 }), 1999)
  expect ear.sounds.size == 3 and ear.pulse() is none
}

test "slow taps that miss the pulse make the bird give it up" {
  var ear = after_drumming([500], 10)
  drum(edit ear, List.filled(10, 1850))
  expect ear.pulse() is none
}

type Gap = Int where 200 <= it <= 3000

test "whatever steady tapping comes next, the bird ends up in time with it or stops" (
  first: Period,
  gap: Gap,
) {
  var ear = after_drumming([first], 10)
  drum(edit ear, List.filled(30, gap))
  for _ in 0..4 {
    // The next tap should be on a beat, or halfway between two.
    if ear.pulse() is some(pulse) {
      late = (ear.now + gap - pulse.anchor).floor_mod(pulse.period)
      expect [0, pulse.period / 2, pulse.period].any(place => (late - place).abs() <= 50)
    }

    drum(edit ear, [gap])
  }
}

// Plays a stroke on each beat at 120 beats a minute, and gives the count after each. A dot is none.
fn play(edit ear: Ear, rhythm: Str) -> Text {
  var counts = ""
  for letter in rhythm.bytes {
    at = (ear.now / 500 + 1) * 500
    ear.listen([stroke(letter, at)], at)
    counts.add(ear.bar().map(bar => "{bar}") else ".")
  }

  counts
}

// The next beat is a one.
fn counting_four() -> Ear {
  var ear = Ear()
  expect play(edit ear, "BTDT".repeat(5)).ends_with("4444")
  ear
}

test "the Booms that come with a pulse give the count, and other rhythms give none" {
  (rhythm, counts) = each(
    ("BT".repeat(6), "........2222"),
    ("BTT".repeat(5), ".........333333"),
    ("BTDT".repeat(4), "............4444"),
    ("D".repeat(30), ".".repeat(30)),
    ("B".repeat(30), ".".repeat(30)),
    ("BTTTT".repeat(6), ".".repeat(30)),
  )
  var ear = Ear()
  expect play(edit ear, rhythm) == counts and ear.pulse()?.period == 500
}

test "one odd bar leaves the count and the one as they were" {
  var ear = counting_four()
  expect play(edit ear, each("BTBT", "DTDT") + "BTDTBTDT") == "4".repeat(12)
  expect [1, 2, 3, 4].map(beats => ear.beats_to_one(ear.now + 500 * beats)) == [0, 3, 2, 1]
}

test "the count goes once a Boom would be too late for a second one, but the pulse stays" {
  var ear = counting_four()
  expect play(edit ear, "DTDTD") == "44444"
  ear.listen([], ear.now + 83)
  expect ear.bar() == 4
  ear.listen([], ear.now + 1)
  expect ear.bar() is none and play(edit ear, "TDT") == "..." and ear.pulse()?.period == 500
}

test "a new pattern has its count by its fourth Boom" {
  (rhythm, counts) = each(("BTTBTTBTTB", "4444444443"), ("BTBTBTB", "4444442"))
  var ear = counting_four()
  expect play(edit ear, rhythm) == counts and ear.beats_to_one(ear.now) == 0
}

test "a Boom counts only within a sixth of a beat, whether or not another sound comes with it" {
  (late, counts) = each((-84, false), (-83, true), (0, true), (20, true), (83, true), (84, false))
  var ear = counting_four()
  _ = play(edit ear, "DTDT")
  one = ear.now + 500
  others: List<Sound> = each([], [stroke('T', one)])
  ear.listen(others + [stroke('B', one + late)], one + 200)
  expect (ear.bar() == 4) == counts
}

test "a Boom between the beats doesn't break a run" {
  var ear = after_drumming([500], 8)
  for _ in 0..2 {
    _ = play(edit ear, "BT")
    ear.listen([stroke('B', ear.now + 250)], ear.now + 250)
    _ = play(edit ear, "T")
  }

  expect play(edit ear, "B") == "3"
}

test "a Boom that's queued isn't counted until it's played" {
  var ear = Ear()
  _ = play(edit ear, "BTTBTTBTT")
  ear.listen([stroke('B', 5000)], 4999)
  expect ear.bar() is none
  ear.listen([stroke('B', 5000)], 5000)
  expect ear.bar() == 3
}

test "the count follows a hand that's unsteady, and speeds up" {
  rhythm = each("BT", "BTT", "BTDT")
  var rng = random.new(each(0..4)), ear = Ear(), due = 0
  for beat in 0..80 {
    due += 600 - 2 * beat
    at = due + rng.between(-25, 25)
    ear.listen([stroke(rhythm[beat % rhythm.size], at)], at)
    if beat >= 4 * rhythm.size {
      expect ear.beats_to_one(at) == (-beat).floor_mod(rhythm.size)
    }
  }
}

test "the count and its Booms go with the pulse, whether that's lost or traded" {
  var ear = counting_four()
  if each(true, false) {
    ear.listen([], ear.now + longest_silence_ms + 1)
  } else {
    // With five strokes in the time of four, every one still has its Boom.
    var beat = 0
    while (ear.pulse()?.period else 0) > 450 {
      expect ear.bar() == 4
      at = ear.now + if beat == 0 { 500 } else { 400 }
      ear.listen([stroke("BTTTT"[beat % 5], at)], at)
      beat += 1
    }
  }

  expect ear.bar() is none and (ear.belief?.counter.booms.size else 0) <= 1
}

// Plays a stroke on each beat from 1,000 ms on, with a Tik two thirds of the way to the next.
fn swing(edit ear: Ear, rhythm: Str, tempo: Int) {
  for beat, letter in rhythm.bytes {
    at = 1000 + 60_000 * beat / tempo
    tik = Sound { at: at + 40_000 / tempo, weight: 8 }
    ear.listen([stroke(letter, at), tik], tik.at)
  }
}

test "eight swung bars give the tempo and the count, with the ones on the Booms" {
  (bar, tempo) = (each("BTDT", "BTT"), each(70, 100, 125, 130, 155, 180))
  var ear = Ear()
  swing(edit ear, bar.repeat(8), tempo)
  expect ear.pulse()?.beats_a_minute() == tempo and ear.bar() == bar.size
  expect ear.beats_to_one(1000 + 60_000 * 8 * bar.size / tempo) == 0
}

test "a swing on one drum has its beats on the strokes that begin the long gaps" {
  var ear = Ear()
  for at in 0..20_000 by 750 {
    ear.listen([stroke('D', at), stroke('D', at + 500)], at + 500)
  }

  expect ear.pulse() == Pulse { period: 750, anchor: 19_500 } and ear.bar() is none
}

test "a waltz with a rest in it is too slow to be a swing" {
  (long, short, tempo) = each((800, 400, 150), (667, 333, 180), (600, 300, 200))
  var ear = Ear()
  for bar in 0..10 {
    at = bar * (long + short)
    ear.listen([stroke('B', at), stroke('T', at + long)], at + long)
  }

  expect ear.pulse()?.beats_a_minute() == tempo and ear.bar() == 3
}

type SwungTempo = Int where 70 <= it <= 180
type Hand = exact | unsteady | lurching

// How late a stroke is. A lurching hand is always as far out as an unsteady one can be.
fn Hand.error(self, edit rng: random.Rng) -> Int {
  match self {
    :exact => 0
    :unsteady => rng.between(-15, 15)
    :lurching => 30 * rng.below(2) - 15
  }
}

test "whatever came before, a swing ends with the drummer's own beats and ones" (
  tempo: SwungTempo,
  bar: Bar,
  hand: Hand,
  before: Period?,
  seed: u8,
) {
  set_time_limit(2m)
  var rng = random.new(seed), ear = Ear()
  if before is some(period) { drum(edit ear, List.filled(6, period)) }

  // The strokes between the beats may be lighter than those on them, or heavier.
  (start, on_weight, off_weight) = (ear.now + 400, rng.between(8, 10), rng.between(8, 10))
  for beat in 0..10 * bar {
    at = start + 60_000 * beat / tempo
    on = Sound { at: at + hand.error(edit rng), weight: on_weight, is_boom: beat % bar == 0 }
    off = Sound { at: at + 40_000 / tempo + hand.error(edit rng), weight: off_weight }
    ear.listen([on, off], off.at)
    if beat < 9 * bar { continue }

    next = start + 60_000 * (beat + 1) / tempo
    pulse = ear.pulse() else panic("there's no pulse at beat {beat}")
    expect (pulse.beats_a_minute() - tempo).abs() <= if hand == :exact { 0 } else { 2 }
    expect (pulse.beat_after(at + pulse.period / 2) - next).abs() <= 30
    expect ear.bar() == bar and ear.beats_to_one(at) == (-beat).floor_mod(bar)
  }
}

test "a straight rhythm that's long, short, long, short for a while keeps its pulse" {
  half_beats = each("21212", "12121", "2121212122", "21212121211")
  gaps = half_beats.bytes.map(digit => 250 * Int(digit - '0'))
  var ear = after_drumming(gaps, 4)
  for gap in gaps {
    drum(edit ear, [gap])
    expect ear.pulse()?.period == 500
  }
}

test "a missed or stray stroke leaves a swing's pulse and count as they were" {
  (tempo, slip) = (each(70, 100, 180), each("missed", "stray", "straight"))
  var ear = Ear()
  for beat in 0..40 {
    (at, period) = (60_000 * beat / tempo, 60_000 / tempo)
    tiks: List<Int> = match if beat == 26 { slip } else { "" } {
      "missed" => []
      "stray" => [period / 3, 2 * period / 3]
      "straight" => [period / 2]
      else => [2 * period / 3]
    }

    sounds = tiks.map(late => Sound { at: at + late, weight: 8 })
    ear.listen([stroke("BTDT"[beat % 4], at)] + sounds, at + 2 * period / 3)
    if beat < 24 { continue }
    expect ((ear.pulse()?.beats_a_minute() else 0) - tempo).abs() <= 2
    expect ear.beats_to_one(at) == (-beat).floor_mod(4)
  }
}
