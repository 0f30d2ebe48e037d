import test_tabs { css, wait }
import ../music/speaker { Speaker }
import ../rules/samples { fanned_bows, stomps, twirl_and_hop }
import ../visitor { Silence, applaud_a_move, arrive, arrive_knowing }

with test_tabs, Speaker = Silence {}

test "an applauded experiment is listed once, and is still there after a reload" {
  tab = arrive()
  name = applaud_a_move(tab)
  tab.press("space")
  tab.reload()
  expect tab.texts(css("#practicing h3")) == [name]
  expect tab.has_text(css("#practicing .facts"), "♥ 1")
  expect tab.texts(css(".tricks h2")) == ["Practicing 1 to sleep on", "Repertoire 0 moves"]
}

test "a card gives its move's steps, beats, applause and top tempo, newest first" {
  tab = arrive_knowing([stomps, stomps, twirl_and_hop])
  expect tab.texts(css(".steps")) == ["twirls, then hops with crest quivers", "stomps"]
  expect tab.texts(css(".facts")) == ["3 beats · ♥ 1 · up to 133 bpm", "4 beats · ♥ 2"]
  expect tab.count(css(".facts i")) == 7
}

test "a move is forgotten only if the person is sure" {
  tab = arrive_knowing([stomps, fanned_bows])
  tab.click("Forget Outback Stomp")
  tab.click("Cancel")
  expect tab.count(css(".trick")) == 2
  tab.click("Forget Outback Stomp")
  tab.click(css("dialog .danger"))
  expect tab.texts(css(".trick h3")) == ["Sunday Royal Bow"]
}

test "two tabs teach the same bird" {
  (first, second) = (arrive(), arrive())
  for _ in 0..9 {
    for tab in [first, second] { tab.press("f") }
    wait(500ms)
  }

  for tab in [first, second] { tab.press("space") }
  names = [second, first].flat_map(tab => tab.texts(css(".billing strong")))
  expect names.size == 2
  for tab in [first, second] { expect tab.texts(css("#practicing h3")) == names }
}

test "a damaged save gives a new bird that can still learn" {
  tab = arrive()
  tab.store(:local, "cockatoo", `{"tricks":[[{"steps":[]},{}]]}`)
  tab.reload()
  name = applaud_a_move(tab)
  expect tab.texts(css(".trick h3")) == [name]
}
