test "a fast song gets half-time bows and frantic toes" {
  expect easiest_pace(:bow, 4, 350) == :half
  expect easiest_pace(:flick, 4, 350) == :single
  expect easiest_pace(:tap, 4, 350) == :double
}

test "a slow song gets a bow on every beat, and two flicks of the crest" {
  expect easiest_pace(:bow, 4, 800) == :single
  expect easiest_pace(:flick, 4, 800) == :double
}

test "the head drops to half time for comfort, before it has to" {
  expect can_swing(:nod, :single, 4, 400)
  expect easiest_pace(:nod, 4, 400) == :half
}

test "a swing has to fit in the beats that it's given" {
  expect easiest_pace(:nod, 1, 400) == :single
  expect easiest_pace(:bow, 1, 520) == :single
  expect easiest_pace(:bow, 1, 519) is none
}

test "each part idles with a gesture of its own" (part: Part) {
  expect idle_gesture(part).part == part
}
