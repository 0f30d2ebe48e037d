import test_tabs { BrowserTab, css }
import ../music/speaker { Speaker }
import ../visitor { Silence, arrive, drum }

with test_tabs, Speaker = Silence {}

// Where each mark on the timeline is, in tenths of a second from the present.
fn tenths(tab: BrowserTab, marks: Str) -> List<Int> {
  timeline = tab.bounding_box(css(".hearing > svg"))
  shares = tab.bounding_boxes(css(marks))
    .map(box => (box.x + box.width / 2.0 - timeline.x) / timeline.width)
  shares.map(share => (50.0 * share).round().to_int_clamped() - 35)
}

test "the timeline has each tap, the beats that were danced, and the ones that are expected" {
  set_time_limit(2m)
  tab = arrive()
  tab.set_frame_rate(50)
  drum(tab, 5, gap: 600ms)
  drum(tab, 1, gap: 200ms)
  expect tenths(tab, ".heard") == [-32, -26, -20, -14, -8, -2]
  expect tenths(tab, ".danced") == [-14, -8, -2]
  expect tenths(tab, ".expected") == [4, 10, 16]
}

test "fast drumming splits the body three ways" {
  tab = arrive()
  expect tab.texts(css(".paces li")) == ["Head still", "Crest still", "Feet still"]
  drum(tab, 5, gap: 350ms)
  expect tab.texts(css(".paces li")) == ["Head half time", "Crest on the beat", "Feet double time"]
}
