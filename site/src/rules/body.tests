test "a fast song gets half-time bows and frantic toes" {
  expect easiest_pace(:bow, 4, 350) == :half
  expect easiest_pace(:flick, 4, 350) == :single
  expect easiest_pace(:tap, 4, 350) == :double
}

test "a slow song gets a bow on every beat, and two flicks of the crest" {
  expect easiest_pace(:bow, 4, 800) == :single
  expect easiest_pace(:flick, 4, 800) == :double
}

test "the head drops to half time for comfort, before it has to" {
  expect can_keep_pace(:nod, :single, 4, 400)
  expect easiest_pace(:nod, 4, 400) == :half
}

test "a cycle has to fit in the beats that it's given" {
  expect easiest_pace(:nod, 1, 400) == :single
  expect easiest_pace(:bow, 1, 520) == :single
  expect easiest_pace(:bow, 1, 519) is none
}

test "a cycle may take all of a three-beat step, but not two beats of it, or three of four" {
  expect easiest_pace(:twirl, 3, 300) == :third
  expect easiest_pace(:bow, 3, 350) == :third
  expect easiest_pace(:spread, 4, 400) == :quarter
}

test "each part idles with a gesture of its own" (part: Part) {
  expect idle_gesture(part).part == part
}

test "of the paces that it can manage, a part takes the nearest to its own speed" {
  gesture = Gesture.all[each(0..Gesture.all.size)]
  beats = each(1, 2, 3, 4)
  for period in 300..=1200 by 10 {
    lengths = [period / 2, period, 2 * period, 3 * period, 4 * period].filter(
      length => gesture.quickest_ms <= length and (beats * period) % length == 0
    )
    chosen = easiest_pace(gesture, beats, period).map(pace => pace.half_beats * period / 2)
    expect (chosen is none) == lengths.is_empty()
    length = chosen else continue
    expect lengths.has(length)

    // Strain is counted in whole percents, so anything closer than that is a tie.
    for other in lengths {
      expect distance(length, gesture.part) < distance(other, gesture.part) + 0.01
    }
  }
}

fn distance(cycle_ms: Int, part: Part) -> F64 {
  (F64(cycle_ms) / F64(part.comfortable_ms)).ln().abs()
}
