import test_tabs { becomes_true, css, open_tab, role, wait }
import ./rules/samples { fanned_bows, twirl_and_hop }
import ./visitor { FakeSpeaker, arrive, arrive_knowing, guess }

test "the page shows the bird" with test_tabs {
  expect open_tab("/").is_visible(role(:img, "A cockatoo on a branch"))
}

test "the keys don't drum while the guide is open" with test_tabs, Speaker = FakeSpeaker {} {
  tab = arrive()
  tab.click("How it works")
  tab.press("f")
  tab.click("Let's dance")
  tab.press("j")
  expect Speaker.play.calls.map(call => call.args.note.voice) == [:snare]
}

test "the guide says how to drum a count" with test_tabs {
  tab = arrive()
  tab.click("How it works")
  expect tab.has_text(css("dialog[open]"), "Boom Tak Tak is in 3")
}

test "a tune gets going with the browser's real audio" with test_tabs {
  set_time_limit(2m)
  tab = arrive()
  tab.click("Wattle Waltz")
  expect becomes_true(1m, () => guess(tab) == "144")
}

test "random use, with the browser's real audio, breaks nothing" with test_tabs {
  set_time_limit(2m)
  tab = arrive_knowing([fanned_bows, twirl_and_hop])
  tab.click("Wattle Waltz")
  wait(3s)
  tab.run_random_steps(30)
}
