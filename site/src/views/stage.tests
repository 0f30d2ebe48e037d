import test_tabs { BrowserTab, css, wait }
import ../music/speaker { Speaker }
import ../visitor { FakeSpeaker, arrive, drum, drum_rhythm, guess, shown_count }

with test_tabs, Speaker = FakeSpeaker {}

test "the stage gives the count beside the tempo by the fifth Boom, and none before the third" {
  (bar, count) = each(("BT", "in 2"), ("BTT", "in 3"), ("BTDT", "in 4"))
  tab = arrive()
  drum_rhythm(tab, bar.repeat(2))
  expect shown_count(tab) == ""
  drum_rhythm(tab, bar.repeat(2) + "B")
  expect tab.texts(css(".guess span")) == ["120 bpm {count}"]
}

test "after two bars with no Boom, the stage has the tempo but no count" {
  tab = arrive()
  drum_rhythm(tab, "BTDT".repeat(5) + "DTDT")
  expect shown_count(tab) == "in 4"
  drum_rhythm(tab, "DTDT")
  expect tab.texts(css(".guess span")) == ["120 bpm"]
}

test "the count isn't saved" {
  tab = arrive()
  drum_rhythm(tab, "BTT".repeat(5))
  expect shown_count(tab) == "in 3"
  tab.reload()
  drum_rhythm(tab, "BTTBT")
  expect guess(tab) == "120" and shown_count(tab) == ""
}

test "the stage gives each tune's count" {
  (tune, count) = each(
    ("Gumnut Reggae", "in 4"),
    ("Billabong Boogie", "in 4"),
    ("Wattle Waltz", "in 3"),
    ("Galah Galop", "in 2"),
  )
  tab = arrive()
  tab.click(tune)
  wait(13s)
  expect shown_count(tab) == count
}

// Drums eight bars of Boom Tak Dum Tak at 100 beats a minute, with a Tik late in each beat.
fn drum_a_swing(tab: BrowserTab) {
  for key in "djfj".repeat(8).chars {
    tab.press("{key}")
    wait(400ms)
    tab.press("k")
    wait(200ms)
  }
}

test "the stage gives a swing's own tempo and count, and keeps them as the beat goes straight" {
  tab = arrive()
  drum_a_swing(tab)
  expect tab.texts(css(".guess span")) == ["100 bpm in 4"] and tab.is_visible("got it!")
  for key in "djfj".repeat(8).chars {
    tab.press("{key}")
    for _ in 0..6 {
      wait(100ms)
      expect tab.texts(css(".guess span")) == ["100 bpm in 4"]
    }
  }
}

test "three seconds after a swing, taps as far apart as its long gaps need a fifth" {
  tab = arrive()
  drum_a_swing(tab)
  wait(2800ms)
  drum(tab, 4, gap: 400ms)
  expect guess(tab) == "?"
  drum(tab, 1, gap: 400ms)
  expect guess(tab) == "150"
}
