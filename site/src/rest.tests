import test_tabs { BrowserTab, css, wait }
import ./music/speaker { Speaker }
import ./rules/samples { fanned_bows, stomps, twirl_and_hop }
import ./visitor {
  FakeSpeaker, applaud_a_move, arrive, arrive_knowing, arrive_practicing, drum, guess, notices,
}

with test_tabs, Speaker = FakeSpeaker {}

fn tire_out(tab: BrowserTab) { drum(tab, 16) }

test "a nap makes an applauded move stick" {
  set_time_limit(2m)
  tab = arrive()
  name = applaud_a_move(tab)
  tire_out(tab)
  wait(8s)
  expect tab.is_visible("Let Biscuit nap, to make new moves stick.")
  tab.click("Nap")
  wait(5s)
  tab.click("Nap")
  expect tab.count(css("#repertoire li")) == 0 and tab.count(css(".snore")) == 3
  wait(1200ms)
  expect tab.texts(css("#repertoire h3")) == [name] and tab.count(css(".snore")) == 0
  expect tab.has_text(css(".toast"), "Biscuit learned the {name}!")
}

test "a drum spoils a nap, but the move is kept for the next one" {
  tab = arrive()
  name = applaud_a_move(tab)
  tire_out(tab)
  tab.click("Nap")
  wait(500ms)
  expect guess(tab) == "" and tab.count(css(".expected")) == 0
  wait(2s)
  drum(tab, 1)
  expect tab.texts(css(".bubble")) == ["I was asleep!"]
  wait(6s)
  expect tab.texts(css("#practicing h3")) == [name]
  tab.click("Nap")
  wait(7s)
  expect tab.texts(css("#repertoire h3")) == [name]
}

test "the bird won't nap until it has danced, or twice in a row" {
  tab = arrive()
  tab.click("Nap")
  expect tab.texts(css(".bubble")) == ["Dance first!"]
  expect tab.is_visible("not sleepy yet")
  drum(tab, 24)
  expect tab.is_visible("ready for one")
  tab.click("Nap")
  wait(7s)
  expect tab.has_text(css(".toast"), "had no new moves to learn")
  tab.click("Nap")
  expect tab.texts(css(".bubble")) == ["Dance first!"]
}

test "time away makes a move stick, and a reload doesn't" {
  tab = arrive_knowing([stomps, fanned_bows])
  while tab.count(css("#practicing li")) == 0 { _ = applaud_a_move(tab) }
  tab.reload()
  expect tab.count(css("#repertoire li")) == 2
  tab.close()
  wait(31m)
  later = arrive()
  expect later.count(css("#repertoire li")) == 3
  expect later.has_text(css(".toast"), "wings can dance too")
}

test "a full rest teaches every move, and tells of the rest, the moves and the wings" {
  tab = arrive_practicing([stomps, fanned_bows, twirl_and_hop])
  drum(tab, 5)
  expect tab.is_visible("Keeping time")
  tab.close()
  wait(31m)
  later = arrive()
  expect later.is_visible("Visit 2") and later.count(css("#repertoire li")) == 3
  expect notices(later).reversed() == [
    "Welcome back! Biscuit has had a good long rest.",
    "Biscuit learned 3 moves!",
    "Biscuit has found out that wings can dance too!",
  ]
}

test "a full rest is counted from the end of the dancing, and not from its start" {
  (away, visit) = each((29m + 45s, "Visit 1"), (30m, "Visit 2"))
  tab = arrive()
  tab.set_frame_rate(4)
  drum(tab, 45, gap: 1s)
  tab.close()
  wait(away)
  expect arrive().is_visible(visit)
}

test "a full rest that two tabs notice at once is one new visit" {
  (first, second) = (arrive(), arrive())
  name = applaud_a_move(first)
  for tab in [first, second] { tab.hide() }
  wait(31m)
  for tab in [first, second] { tab.show() }
  wait(3s)
  for tab in [first, second] {
    expect tab.is_visible("Visit 2") and tab.texts(css("#repertoire h3")) == [name]
  }
}

test "a full rest refreshes a tired bird, whichever tab notices it" {
  is_noticed_elsewhere = each(false, true)
  tab = arrive()
  drum(tab, 24)
  expect tab.is_visible("ready for one")
  tab.hide()
  wait(31m)
  if is_noticed_elsewhere { expect arrive().is_visible("Visit 2") }
  tab.show()
  wait(3s)
  expect tab.is_visible("not sleepy yet")
}
