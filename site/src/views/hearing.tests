import test_tabs { BrowserTab, css, wait }
import ../music/speaker { Speaker }
import ../rules/samples { fanned_bows, stomps, twirl_and_hop }
import ../visitor { FakeSpeaker, arrive, arrive_knowing, drum, drum_rhythm }

with test_tabs, Speaker = FakeSpeaker {}

// Where each mark on the timeline is, in tenths of a second from the present.
fn tenths(tab: BrowserTab, marks: Str) -> List<Int> {
  timeline = tab.bounding_box(css(".hearing > svg"))
  shares = tab.bounding_boxes(css(marks))
    .map(box => (box.x + box.width / 2.0 - timeline.x) / timeline.width)
  shares.map(share => (50.0 * share).round().to_int_clamped() - 35)
}

test "the timeline has each tap, the beats that were danced, and the ones that are expected" {
  set_time_limit(2m)
  tab = arrive()
  tab.set_frame_rate(50)
  drum(tab, 5, gap: 600ms)
  drum(tab, 1, gap: 200ms)
  expect tenths(tab, ".heard") == [-32, -26, -20, -14, -8, -2]
  expect tenths(tab, ".danced") == [-14, -8, -2]
  expect tenths(tab, ".expected") == [4, 10, 16]
}

test "fast drumming splits the body three ways" {
  tab = arrive()
  expect tab.texts(css(".paces li")) == ["Head still", "Crest still", "Feet still"]
  drum(tab, 5, gap: 350ms)
  expect tab.texts(css(".paces li")) == ["Head half time", "Crest on the beat", "Feet double time"]
}

test "the ones stand out at the Booms, both those that were danced and those that are expected" {
  set_time_limit(2m)
  tab = arrive()
  drum_rhythm(tab, "BTT".repeat(3))
  expect tab.count(css(".one")) == 0
  drum_rhythm(tab, "BTT".repeat(2) + "B")
  tab.press("j")
  wait(200ms)
  expect tenths(tab, ".danced.one") == [-37, -22, -7] and tenths(tab, ".expected.one") == [8]
  expect tab.count(css(".expected")) == 3 and tab.texts(css(".numeral")).all(text => text == "1")
}

test "a beat is marked as a one even if the Boom that gives the count comes just after it" {
  tab = arrive()
  tab.set_frame_rate(50)
  drum_rhythm(tab, "BTT".repeat(3))
  wait(60ms)
  expect tab.count(css(".one")) == 0
  tab.press("d")
  wait(40ms)
  expect tab.count(css(".danced.one")) == 1
}

test "the wings' pace is shown once the bird has found them" {
  (known, has_wings) = each((2, false), (3, true))
  tab = arrive_knowing([stomps, fanned_bows, twirl_and_hop][..known])
  drum(tab, 5, gap: 350ms)
  expect tab.texts(css(".paces li"))[3..] == if has_wings { ["Wings quarter time"] } else { [] }
}
