// What has been noticed after a sound at 0, and another after each gap.
fn after(gaps: [Int]) -> Int? {
  var swing = Swing(), at = 0
  swing.hear(at)
  for gap in gaps {
    at += gap
    swing.hear(at)
  }

  swing.noticed?.period
}

fn repeated(gaps: [Int], times: Int) -> List<Int> {
  List.filled_by(times * gaps.size, place => gaps[place % gaps.size])
}

test "six swung beats in a row are a swing, from either gap, and a gap fewer isn't" {
  gaps = repeated(each([400, 200], [200, 400]), 6)
  expect after(gaps) == 600 and after(gaps[..11]) is none
}

test "a swing is from 70 to 180 beats a minute, with a long gap that's twice the short" {
  (long, short, is_swung) = each(
    (222, 111, true),
    (571, 286, true),
    (200, 100, false),
    (600, 300, false),
    (436, 164, true),
    (437, 163, false),
    (364, 236, true),
    (363, 237, false),
    (167, 167, false),
  )
  expect (after(repeated([long, short], 20)) is not none) == is_swung
}

test "three swung beats keep a swing in mind, and otherwise it goes after five seconds" {
  swung = repeated([400, 200], 6)
  expect after(swung + [2500, 2500]) == 600 and after(swung + [2500, 2501]) is none
  expect after(swung + repeated([600, 400, 200, 400, 200, 400, 200], 5)) == 600
  expect after(swung + repeated([600, 400, 200, 400, 200], 5)) is none
}

test "no two bars of straight half beats, played over and over, are taken for a swing" {
  set_time_limit(2m)
  for strokes in 0..(1 << 15) {
    var gaps: List<Int> = [250]
    for slot in 0..15 {
      if (strokes >> slot) % 2 == 1 { gaps.push(250) } else { gaps[gaps.size - 1] += 250 }
    }

    expect after(repeated(gaps, 3)) is none
  }
}
