import test_tabs { open_tab, role }
import ./visitor { Silence, arrive }

test "the page shows the bird" with test_tabs {
  expect open_tab("/").is_visible(role(:img, "A cockatoo on a branch"))
}

test "the keys don't drum while the guide is open" with test_tabs, Speaker = Silence {} {
  tab = arrive()
  tab.click("How it works")
  tab.press("f")
  tab.click("Let's dance")
  tab.press("j")
  expect Speaker.play.calls.map(call => call.args.note.voice) == [:snare]
}
