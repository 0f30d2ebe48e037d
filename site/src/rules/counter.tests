// Gives the count after each beat of a rhythm, in which B is a Boom. A dot is no count.
fn counts(rhythm: Str) -> Text {
  var counter = Counter(), shown = ""
  for beat, letter in rhythm.bytes {
    if letter == 'B' { counter.hear_boom(beat) }
    counter.pass(beat)
    shown.add(counter.count.map(count => "{count.bar}") else ".")
  }

  shown
}

test counts {
  "B-B-B-B-"               => "....2222"
  "B--B--B--"              => "......333"
  "B---B---B-"             => "........44"
  "BBBBBBBB"               => "........"
  "B----B----B----B"       => "................"
  "B--B---B--B"            => "..........."
  "B---B---B-B-B---B"      => "........444444444"
  "B---B---B-B-B-B-"       => "........44444422"
  "B-B-B---B---B---B"      => "....2222222222224"
  "B--B--B-----B-----B"    => "......3333333333333"
  "B--B--B-------"         => "......333333.."
  "B---B---B--B--B--B"     => "........44444444.3"
  "B---B---B----B---B---B" => "........44444444.....4"
}

test "two Booms on one beat count as one" {
  var counter = Counter()
  for beat in [0, 3, 3, 6] { counter.hear_boom(beat) }
  expect counter.count == Count { bar: 3, one: 6 }
}

// A few Booms, each this many beats after the last.
type Gap = Int where 1 <= it <= 9
type Repeats = Int where 1 <= it <= 5

test "the counter agrees with counting aloud" (runs: List<(Gap, Repeats)>) {
  var counter = Counter(), beat = 0, gaps = List<Int>()
  var bar: Int? = none, place = 0, missed = 0
  counter.hear_boom(0)
  for gap in runs.flat_map(((gap, repeats)) => List.filled(repeats, gap)) {
    for step in 1..=gap {
      beat += 1
      is_boom = step == gap
      if bar is some(beats) {
        place = if place == beats { 1 } else { place + 1 }
        if place == 1 {
          missed = if is_boom { 0 } else { missed + 1 }
        }

        if missed == 2 { bar = none }
      }

      if is_boom {
        gaps.push(gap)
        if 2 <= gap <= 4
            and gaps.ends_with(List.filled(if bar is none { 2 } else { 3 }, Int(gap))) {
          (bar, place, missed) = (gap, 1, 0)
        }

        counter.hear_boom(beat)
      }

      counter.pass(beat)
      expect counter.count.map(count => Int(count.bar)) == bar
      if counter.count is some(count) { expect (count.beats_to_one(beat) == 0) == (place == 1) }
    }
  }
}
