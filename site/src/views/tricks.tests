import json
import test_tabs { BrowserTab, becomes_true, css, wait }
import ../music/speaker { Speaker }
import ../rules/samples {
  fanned_bows, fans_then_flaps, fans_then_hops, stomps, twirl_and_hop, waltz_twirl,
}
import ../visitor {
  FakeSpeaker, applaud_a_move, arrive, arrive_knowing, arrive_practicing, arrive_with, ask_and_wait,
  billed, drum, forget,
}

with test_tabs, Speaker = FakeSpeaker {}

test "an applauded experiment is listed once, and is still there after a reload" {
  tab = arrive()
  name = applaud_a_move(tab)
  tab.press("space")
  tab.reload()
  expect tab.texts(css("#practicing h3")) == [name]
  expect tab.has_text(css("#practicing .facts"), "♥ 1")
  expect tab.texts(css(".tricks h2")) == ["Practicing 1 to sleep on", "Repertoire 0 moves"]
}

test "a card gives its move's steps, beats, applause and top tempo, newest first" {
  tab = arrive_knowing([stomps, stomps, twirl_and_hop])
  expect tab.texts(css(".steps")) == ["twirls, then hops with crest quivers", "stomps"]
  expect tab.texts(css(".facts")) == ["3 beats · ♥ 1 · up to 133 bpm", "4 beats · ♥ 2"]
  expect tab.count(css(".facts i")) == 7
}

test "a move with a three-beat step has a card like any other, which a reload keeps" {
  tab = arrive_knowing([waltz_twirl])
  cards = tab.texts(css("#repertoire .trick"))
  expect cards == ["Sunday Twirl twirls 3 beats · ♥ 1"]
  drum(tab, 6)
  tab.reload()
  expect tab.texts(css("#repertoire .trick")) == cards
}

test "a move is forgotten only if the person is sure" {
  tab = arrive_knowing([stomps, fanned_bows])
  tab.click("Forget Outback Stomp")
  tab.click("Cancel")
  expect tab.count(css(".trick")) == 2
  forget(tab, "Outback Stomp")
  expect tab.texts(css(".trick h3")) == ["Sunday Royal Bow"]
}

test "no other control loses a move or its applause" {
  tab = arrive_knowing([stomps, stomps, fanned_bows])
  tab.type("Your bird's name", "Sir Fred")
  for control in ["Applaud", "Boom", "Ask for Outback Stomp", "Sly DJ", "Galah Galop"] {
    tab.click(control)
  }

  tab.type("Tempo", "190")
  wait(8s)
  tab.click("Nap")
  wait(7s)
  expect tab.has_text(css(".toast"), "Sir Fred woke up fresh")
  tab.click("How it works")
  tab.reload()
  expect tab.texts(css("#repertoire .facts")) == ["4 beats · ♥ 1", "4 beats · ♥ 2"]
}

test "two tabs teach the same bird" {
  set_time_limit(2m)
  (first, second) = (arrive(), arrive())
  for _ in 0..9 {
    for tab in [first, second] { tab.press("f") }
    wait(500ms)
  }

  for tab in [first, second] { tab.press("space") }
  names = [second, first].map(tab => billed(tab))
  expect not names.has("")
  for tab in [first, second] { expect tab.texts(css("#practicing h3")) == names }
}

test "a move that's asked for in silence is danced first" {
  tab = arrive_knowing([stomps, fanned_bows, twirl_and_hop])
  name = each("Outback Stomp", "Sunday Royal Bow")
  tab.click("Ask for {name}")
  expect tab.texts(css(".bubble")) == ["Music, please!"]
  expect applaud_a_move(tab) == name
}

// The moves whose Ask is lit.
fn requested(tab: BrowserTab) -> List<Text> { tab.texts(css(".trick:has(.requested) h3")) }

// Drums until the bird begins a move, of which it must say nothing new, and returns its name.
fn first_move(tab: BrowserTab, gap: Duration = 500ms) -> Text {
  var said = tab.texts(css(".bubble"))
  while billed(tab) == "" {
    drum(tab, 1, gap: gap)
    if tab.count(css(".bubble")) == 0 { said = [] }
    expect tab.texts(css(".bubble")) == said
  }

  billed(tab)
}

test "a request outlasts a nap" {
  tab = arrive_knowing([stomps])
  drum(tab, 20)
  wait(3s)
  expect tab.is_visible("ready for one") and not tab.is_visible("Bored of this for now")
  tab.click("Ask for Outback Stomp")
  expect tab.texts(css(".bubble")) == ["Music, please!"]
  tab.click("Nap")
  wait(7s)
  expect tab.is_visible("not sleepy yet") and requested(tab) == ["Outback Stomp"]
  expect first_move(tab) == "Outback Stomp" and requested(tab).is_empty()
}

test "a second request takes the place of the first, of which the bird says nothing" {
  tab = arrive_knowing([stomps, fanned_bows])
  for name in ["Outback Stomp", "Sunday Royal Bow"] { tab.click("Ask for {name}") }
  expect requested(tab) == ["Sunday Royal Bow"]
  wait(2s)
  expect tab.count(css(".bubble")) == 0 and first_move(tab) == "Sunday Royal Bow"
}

test "a request that's refused leaves the one that was waiting" {
  tab = arrive_knowing([stomps, twirl_and_hop])
  tab.click("Ask for Outback Stomp")
  drum(tab, 5, gap: 400ms)
  tab.click("Ask for Bonza Pogo Twirl")
  expect tab.texts(css(".bubble")) == ["Too fast for it!"] and requested(tab) == ["Outback Stomp"]
  expect first_move(tab, gap: 400ms) == "Outback Stomp"
}

test "a request is refused if the tune is too fast for it" {
  tab = arrive_knowing([twirl_and_hop])
  tab.click("Wattle Waltz")
  wait(5s)
  tab.click("Ask for Bonza Pogo Twirl")
  expect tab.texts(css(".bubble")) == ["Too fast for it!"] and tab.count(css(".requested")) == 0
}

test "a request that turns out to be too fast is refused as its light goes out, and only then" {
  set_time_limit(2m)
  (tune, is_too_fast) = each(("Galah Galop", true), ("Billabong Boogie", false))
  tab = arrive_knowing([twirl_and_hop])
  tab.click("Ask for Bonza Pogo Twirl")
  wait(2s)
  tab.click(tune)
  while tab.count(css(".requested")) == 1 {
    expect tab.count(css(".bubble")) == 0
    wait(100ms)
  }

  expect tab.texts(css(".bubble")) == if is_too_fast { ["Too fast for it!"] } else { [] }
  expect tab.count(css(".dancing")) == if is_too_fast { 0 } else { 1 }
  wait(2s)
  for _ in 0..20 {
    expect tab.count(css(".bubble")) == 0 and not (is_too_fast and tab.count(css(".dancing")) > 0)
    wait(500ms)
  }
}

test "the bird says nothing of a request for a move that has since been forgotten" {
  tab = arrive_knowing([twirl_and_hop])
  tab.click("Ask for Bonza Pogo Twirl")
  forget(tab, "Bonza Pogo Twirl")
  wait(2s)
  tab.click("Galah Galop")
  while not tab.is_visible("Trying something new") { wait(100ms) }
  expect tab.count(css(".bubble")) == 0
}

test "asking for a move over and over bores the bird, until it has had a nap" {
  tab = arrive_knowing([stomps])
  tab.click("Galah Galop")
  for _ in 0..3 {
    expect not tab.is_visible("Bored of this for now")
    tab.click("Ask for Outback Stomp")
    expect becomes_true(10s, () => tab.count(css(".requested")) == 0)
  }

  tab.click("Ask for Outback Stomp")
  expect tab.texts(css(".bubble")) == ["Bored of that!"] and tab.is_visible("Bored of this for now")
  wait(4s)
  tab.click("Nap")
  wait(7s)
  expect not tab.is_visible("Bored of this for now")
}

test "applause cures neither boredom nor tiredness" {
  tab = arrive_knowing([stomps])
  tab.click("Billabong Boogie")
  for _ in 0..3 { ask_and_wait(tab, "Outback Stomp") }
  wait(1s)
  tab.press("space")
  expect tab.texts(css(".facts")) == ["4 beats · ♥ 2"]
  expect tab.is_visible("Bored of this for now") and tab.is_visible("ready for one")
  tab.click("Ask for Outback Stomp")
  expect tab.texts(css(".bubble")) == ["Bored of that!"]
}

// Waits until another move, or none, is being danced, and returns how long that took.
fn wait_out(tab: BrowserTab, name: Str) -> Duration {
  var waited = 0ms
  while billed(tab) == name {
    wait(100ms)
    waited += 100ms
  }

  waited
}

fn play_the_waltz_at_120(tab: BrowserTab) {
  tab.click("Wattle Waltz")
  tab.type("Tempo", "120")
  wait(8s)
}

test "over the Waltz, a request keeps its light on until the next one" {
  tab = arrive_knowing([stomps, twirl_and_hop])
  play_the_waltz_at_120(tab)
  ask_and_wait(tab, "Outback Stomp")
  tab.click("Ask for Bonza Pogo Twirl")
  expect wait_out(tab, "Outback Stomp") == 2s
  expect tab.is_visible("Keeping time") and tab.count(css(".billing i")) == 2
  wait(900ms)
  expect tab.count(css(".requested")) == 1 and wait_out(tab, "") == 100ms
  expect billed(tab) == "Bonza Pogo Twirl" and tab.count(css(".requested")) == 0
  tab.click("Ask for Outback Stomp")
  expect wait_out(tab, "Bonza Pogo Twirl") == 1500ms and billed(tab) == "Outback Stomp"
}

test "over the Waltz, a four-beat move that's being practiced is followed by five of keeping time" {
  tab = arrive_practicing([stomps])
  play_the_waltz_at_120(tab)
  ask_and_wait(tab, "Outback Stomp")
  expect wait_out(tab, "Outback Stomp") == 2s and wait_out(tab, "") == 2500ms
}

test "over the Galop, a three-beat twirl is one cycle, and then a beat of keeping time" {
  tab = arrive_knowing([waltz_twirl])
  tab.click("Galah Galop")
  wait(5s)
  ask_and_wait(tab, "Sunday Twirl")
  expect tab.texts(css(".paces [data-part=feet]")) == ["Feet waltz time"]
  expect 1000ms <= wait_out(tab, "Sunday Twirl") <= 1100ms
  expect tab.is_visible("Keeping time") and 300ms <= wait_out(tab, "") <= 400ms
}

// A save from before names were saved, with two moves that have the same usual name.
fn older_save_of_twins() -> Text {
  twins = [fans_then_hops, fans_then_flaps]
  entries = twins.map(move => json.fill(`[?, {"cheers": 1, "is_learned": false}]`, move))
  `{"tricks":[` + entries.join(",") + `],"visit":1}`
}

const first_twin = "Velvet Thunder Sunburst"
const second_twin = "Velvet Thunder Sunburst No. 2"

test "the later of two twins in an older save is No. 2, everywhere on the page" {
  tab = arrive_with(older_save_of_twins())
  expect tab.texts(css(".trick h3")) == [second_twin, first_twin]
  expect tab.texts(css(".steps"))[0] == "crest fans with stomps, then flaps"
  tab.click("Ask for {second_twin}")
  expect applaud_a_move(tab) == second_twin and tab.texts(css(".dancing h3")) == [second_twin]
  expect tab.is_visible("Biscuit will remember that you liked the {second_twin}.")
  drum(tab, 16)
  tab.click("Nap")
  wait(7s)
  expect tab.has_text(css(".toast"), "learned the {second_twin} and the {first_twin}!")
  tab.click("Forget {second_twin}")
  expect tab.is_visible("Forget the {second_twin}?")
}

test "a twin keeps its name when the other is forgotten" {
  tab = arrive_with(older_save_of_twins())
  forget(tab, first_twin)
  tab.reload()
  expect tab.texts(css(".trick h3")) == [second_twin]
}

test "a forgotten twin that's applauded again takes the first name that's free" {
  tab = arrive_with(older_save_of_twins())
  tab.click("Ask for {second_twin}")
  drum(tab, 9)
  for name in [second_twin, first_twin] {
    expect billed(tab) == second_twin
    forget(tab, name)
  }

  expect tab.is_visible("Like the {first_twin}? Applaud to keep it.")
  tab.click("Applaud")
  expect tab.texts(css(".trick h3")) == [first_twin]
}
