import test_tabs { becomes_true, css, open_tab, role, wait }
import ./rules/body { Gesture }
import ./rules/moves { Move, Step }
import ./rules/samples { fanned_bows, twirl_and_hop }
import ./visitor { Silence, arrive, arrive_knowing, guess }

test "the page shows the bird" with test_tabs {
  expect open_tab("/").is_visible(role(:img, "A cockatoo on a branch"))
}

test "the keys don't drum while the guide is open" with test_tabs, Speaker = Silence {} {
  tab = arrive()
  tab.click("How it works")
  tab.press("f")
  tab.click("Let's dance")
  tab.press("j")
  expect Speaker.play.calls.map(call => call.args.note.voice) == [:snare]
}

test "the guide says how to drum a count, and opens at its top on a phone" with test_tabs {
  set_time_limit(2m)
  tab = arrive()
  tab.resize(360, 640)
  tab.click("How it works")
  expect tab.has_text(css("dialog[open]"), "Boom Tak Tak is in 3")
  expect tab.bounding_box(css("dialog[open] h2")).y > 0.0
}

test "on a phone the page fits, and the bird stays in sight above the jukebox"
    with test_tabs, Speaker = Silence {} {
  tab = arrive_knowing([fanned_bows, twirl_and_hop])
  tab.resize(360, 740)
  tab.click("Billabong Boogie")
  tab.scroll_by(css(".jukebox"), 0.0, 500.0)
  wait(1s)
  expect not tab.overflows_horizontally(css("html"))
    and not tab.overflows_horizontally(css(".records"))
  expect tab.bounding_box(css(".stage")).y == 0.0
}

fn many_moves() -> List<Move> {
  Gesture.all[1..7].map(lead => Move { steps: [Step { lead, beats: 4 }] })
}

const last_button = "#repertoire li:last-child button:last-child"

test "in a narrow window, a tune that gets the focus isn't behind the stage" with test_tabs {
  set_time_limit(2m)
  tab = arrive_knowing(many_moves())
  tab.resize(900, 800)
  tab.focus(css(last_button))
  while not tab.is_focused("Galah Galop") { tab.press("shift+tab") }
  expect not tab.bounding_box("Galah Galop").overlaps(tab.bounding_box(css(".stage")))
}

test "the keyboard reaches every control, and each is in sight while it has the focus"
    with test_tabs {
  set_time_limit(5m)
  (width, height) = each((360, 740), (900, 800), (900, 500), (1280, 800))
  tab = arrive_knowing(many_moves())
  tab.resize(width, height)
  tab.focus(css(last_button))
  controls = tab.count(css("button, input:enabled"))
  for (key, end) in [("shift+tab", "How it works"), ("tab", css(last_button))] {
    for _ in 1..controls {
      tab.press(key)
      focused = tab.bounding_box(css(":focus"))
      expect 0.0 < focused.y + focused.height / 2.0 < F64(height)
      expect not focused.overlaps(tab.bounding_box(css(".stage")))
    }

    expect tab.is_focused(end)
  }
}

test "a tune gets going with the browser's real audio" with test_tabs {
  set_time_limit(2m)
  tab = arrive()
  tab.click("Wattle Waltz")
  expect becomes_true(1m, () => guess(tab) == "144")
}

test "random use, with the browser's real audio, breaks nothing" with test_tabs {
  set_time_limit(2m)
  tab = arrive_knowing([fanned_bows, twirl_and_hop])
  tab.click("Wattle Waltz")
  wait(3s)
  tab.run_random_steps(30)
}
