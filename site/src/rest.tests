import test_tabs { BrowserTab, css, wait }
import ./music/speaker { Speaker }
import ./rules/samples { fanned_bows, stomps }
import ./visitor { Silence, applaud_a_move, arrive, arrive_knowing, drum, guess }

with test_tabs, Speaker = Silence {}

fn tire_out(tab: BrowserTab) { drum(tab, 16) }

test "a nap makes an applauded move stick" {
  set_time_limit(2m)
  tab = arrive()
  name = applaud_a_move(tab)
  tire_out(tab)
  wait(8s)
  expect tab.is_visible("Let Biscuit nap, to make new moves stick.")
  tab.click("Nap")
  wait(5s)
  tab.click("Nap")
  expect tab.count(css("#repertoire li")) == 0 and tab.count(css(".snore")) == 3
  wait(1200ms)
  expect tab.texts(css("#repertoire h3")) == [name] and tab.count(css(".snore")) == 0
  expect tab.has_text(css(".toast"), "Biscuit learned the {name}!")
}

test "a drum spoils a nap, but the move is kept for the next one" {
  tab = arrive()
  name = applaud_a_move(tab)
  tire_out(tab)
  tab.click("Nap")
  wait(500ms)
  expect guess(tab) == "" and tab.count(css(".expected")) == 0
  wait(2s)
  drum(tab, 1)
  expect tab.texts(css(".bubble")) == ["I was asleep!"]
  wait(6s)
  expect tab.texts(css("#practicing h3")) == [name]
  tab.click("Nap")
  wait(7s)
  expect tab.texts(css("#repertoire h3")) == [name]
}

test "the bird won't nap until it has danced, or twice in a row" {
  tab = arrive()
  tab.click("Nap")
  expect tab.texts(css(".bubble")) == ["Dance first!"]
  expect tab.is_visible("not sleepy yet")
  drum(tab, 24)
  expect tab.is_visible("ready for one")
  tab.click("Nap")
  wait(7s)
  expect tab.has_text(css(".toast"), "had no new moves to learn")
  tab.click("Nap")
  expect tab.texts(css(".bubble")) == ["Dance first!"]
}

test "time away makes a move stick, and a reload doesn't" {
  tab = arrive_knowing([stomps, fanned_bows])
  while tab.count(css("#practicing li")) == 0 { _ = applaud_a_move(tab) }
  tab.reload()
  expect tab.count(css("#repertoire li")) == 2
  tab.close()
  wait(31m)
  later = arrive()
  expect later.count(css("#repertoire li")) == 3
  expect later.has_text(css(".toast"), "wings can dance too")
}
