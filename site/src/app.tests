import test_tabs { becomes_true, css, open_tab, role, wait }
import ./rules/samples { fanned_bows, twirl_and_hop }
import ./visitor {
  FakeSpeaker, arrive, arrive_knowing, billed, drum, drum_rhythm, guess, notices, shown_count,
}

test "the page shows the bird" with test_tabs {
  expect open_tab("/").is_visible(role(:img, "A cockatoo on a branch"))
}

test "a first visit goes as README.md says" with test_tabs, Speaker = FakeSpeaker {} {
  set_time_limit(2m)
  tab = arrive()
  drum(tab, 3)
  expect tab.is_visible("listening…")
  drum(tab, 1)
  expect tab.texts(css(".guess span")) == ["120 bpm"] and tab.is_visible("Keeping time")
  drum(tab, 4)
  expect tab.is_visible("Trying something new")
  move = billed(tab)
  drum(tab, 1)
  expect tab.is_visible("Like the {move}? Applaud to keep it.")
  tab.press("space")
  expect tab.texts(css(".bubble")) == ["Pretty bird!"]
  expect tab.texts(css("#practicing h3")) == [move]
  drum(tab, 11)
  expect tab.is_visible("ready for one")
  tab.click("Nap")
  expect tab.is_visible("Shh! Biscuit is dreaming it over, and a drum would spoil it.")
  wait(6s)
  expect notices(tab) == ["Biscuit learned the {move}!"]
  expect tab.texts(css("#repertoire h3")) == [move]
  drum_rhythm(tab, "BTT".repeat(5))
  expect shown_count(tab) == "in 3"
}

test "the keys don't drum while the guide is open" with test_tabs, Speaker = FakeSpeaker {} {
  tab = arrive()
  tab.click("How it works")
  tab.press("f")
  tab.click("Let's dance")
  tab.press("j")
  expect Speaker.play.calls.map(call => call.args.note.voice) == [:snare]
}

test "the guide says how to drum a count" with test_tabs {
  tab = arrive()
  tab.click("How it works")
  expect tab.has_text(css("dialog[open]"), "Boom Tak Tak is in 3")
}

test "a tune gets going with the browser's real audio" with test_tabs {
  set_time_limit(2m)
  tab = arrive()
  tab.click("Wattle Waltz")
  expect becomes_true(1m, () => guess(tab) == "144")
}

test "random use, with the browser's real audio, breaks nothing" with test_tabs {
  set_time_limit(2m)
  tab = arrive_knowing([fanned_bows, twirl_and_hop])
  tab.click("Wattle Waltz")
  wait(3s)
  tab.run_random_steps(30)
}
