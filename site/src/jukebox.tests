import test_tabs { css, wait }
import ./music/speaker { Speaker }
import ./rules/samples { fanned_bows, stomps, twirl_and_hop }
import ./visitor { FakeSpeaker, arrive, arrive_knowing, arrive_practicing, billed, guess }

with test_tabs, Speaker = FakeSpeaker {}

test "the bird follows the tempo slider by ear, and so lags behind it" {
  tab = arrive()
  tab.click("Billabong Boogie")
  wait(6s)
  expect guess(tab) == "116"
  tab.type("Tempo", "160")
  wait(500ms)
  expect tab.texts(css(".tempo")) == ["160 bpm"] and (guess(tab).to_int() else 0) is 110..=122
  wait(7s)
  expect guess(tab) == "160"
}

test "the bird hears each note of a tune as it's played, and not a frame sooner or later" {
  // On some of the galop's half beats, a hi-hat is the only sound.
  (tune, half_beats) = each(("Billabong Boogie", 7), ("Galah Galop", 11))
  tab = arrive()
  tab.set_frame_rate(50)
  tab.click(tune)
  var frames_with_a_future = 0

  // The page's clock starts from 0 as the tab opens.
  wait(100ms)
  for now in 120..=2000 by 20 {
    wait(20ms)
    times = Set.of(Speaker.play.calls.map(call => call.args.note.at))
    played = times.count(at => at <= now)
    expect tab.count(css(".heard")) == played
    if times.size > played { frames_with_a_future += 1 }
  }

  expect tab.count(css(".heard")) == half_beats and frames_with_a_future > 80
}

test "one tune replaces another, and a second press stops it" {
  tab = arrive()
  tab.click("Galah Galop")
  wait(2s)
  tab.click("Gumnut Reggae")
  wait(8s)
  expect guess(tab) == "80" and tab.texts(css("[aria-pressed=true]")) == ["Gumnut Reggae"]
  tab.click("Gumnut Reggae")
  played = Speaker.play.calls.size
  wait(3s)
  expect guess(tab) == "" and Speaker.play.calls.size == played
}

test "a tune that's stopped has no tempo to move, and starts again at its own" {
  tab = arrive()
  tab.click("Billabong Boogie")
  tab.type("Tempo", "160")
  expect tab.texts(css(".tempo")) == ["160 bpm"]
  tab.click("Billabong Boogie")
  expect tab.is_disabled("Tempo")
  tab.click("Billabong Boogie")
  expect tab.texts(css(".tempo")) == ["116 bpm"]
}

test "the bird performs its repertoire, but not a move that the tune is too fast for" {
  tab = arrive_knowing([stomps, fanned_bows, twirl_and_hop])
  tab.click("Galah Galop")
  var performed = Set<Text>()
  for _ in 0..25 {
    wait(1s)
    for name in tab.texts(css(".dancing h3")) {
      expect tab.is_visible("From the repertoire") and billed(tab) == name
      performed.add(name)
    }
  }

  expect performed.size == 2
    and performed.has("Outback Stomp")
    and performed.has("Sunday Royal Bow")
}

test "the sly DJ changes the tempo until it's switched off" {
  tab = arrive()
  tab.click("Sly DJ")
  tab.click("Galah Galop")
  wait(16s)
  changed = tab.value("Tempo")
  expect (changed.to_int() else 0) is 122..=146
  tab.click("Sly DJ")
  wait(16s)
  expect tab.value("Tempo") == changed and guess(tab) == changed
}

test "a nap stops the tune, whose last notes don't wake the bird" {
  tab = arrive()
  tab.click("Galah Galop")
  wait(9s)
  tab.click("Nap")
  wait(5s)
  expect tab.count(css(".snore")) == 3 and tab.is_disabled("Tempo")
}

test "a tune waits while its tab is hidden, and the bird then finds it again" {
  tab = arrive()
  tab.click("Wattle Waltz")
  wait(3s)
  tab.hide()
  played = Speaker.play.calls.size
  wait(1m)
  expect Speaker.play.calls.size == played
  tab.show()
  wait(5s)
  expect guess(tab) == "144"
}

test "over a tune, the bird spends most of its time on its repertoire" {
  set_time_limit(5m)
  tab = arrive_knowing([stomps, fanned_bows, twirl_and_hop])
  tab.set_frame_rate(4)
  tab.click("Billabong Boogie")
  var glimpses = 0
  for _ in 0..160 {
    wait(2s)
    if tab.is_visible("From the repertoire") { glimpses += 1 }
  }

  expect glimpses > 80
}

test "the bird doesn't dance to a tune while the browser's audio is suspended"
    with Speaker = FakeSpeaker { call_starts: 4000, call_ends: 12_000 } {
  tab = arrive()
  tab.click("Billabong Boogie")
  wait(4s)
  expect guess(tab) == "116"
  wait(7s)
  expect guess(tab) == ""
  wait(6s)
  expect guess(tab) == "116"
}

type Tenths = Int where 0 <= it <= 8

test "the bird is never given a note for a time at which the speaker can't sound it" (
  lag: Tenths,
  call_at: Tenths,
  call_lasts: Tenths,
  hidden_for: Tenths,
)
    with Speaker = FakeSpeaker {
      lag: 100 * lag,
      call_starts: 100 * call_at,
      call_ends: 100 * (call_at + call_lasts),
    } {
  set_time_limit(2m)
  tab = arrive()
  var notes_seen = 0
  for tenth in 1..=20 {
    wait(100ms)
    if tenth == 1 { tab.click("Galah Galop") }
    if tenth == 5 { tab.hide() }
    if tenth == 5 + hidden_for { tab.show() }

    // A tenth of a second ends with its frames, so that's when these notes were handed over.
    notes = Speaker.play.calls.map(call => call.args.note)
    for note in notes[notes_seen..] {
      earliest = Speaker.earliest(100 * tenth) else panic("{note} was played during the call")
      expect note.at >= earliest
    }

    notes_seen = notes.size
  }

  expect notes_seen > 0
}

test "with a speaker that lags, a drum spoils a nap, but the tune that it stopped doesn't"
    with Speaker = FakeSpeaker { lag: 1000 } {
  is_drummed = each(false, true)
  tab = arrive_practicing([stomps])
  tab.click("Galah Galop")
  wait(12s)
  tab.click("Nap")
  wait(3s)
  expect tab.count(css(".snore")) == 3
  if is_drummed { tab.press("f") }
  wait(200ms)
  expect tab.texts(css(".bubble")) == if is_drummed { ["I was asleep!"] } else { [] }
  wait(3s)
  expect tab.texts(css("#repertoire h3")) == if is_drummed { [] } else { ["Outback Stomp"] }
}

type Ending = by_the_nap | just_before_it | by_another_tune
type Noise = nothing | drum | tune | tune_and_second_nap

test "whatever the lag, a nap is spoiled just by what's begun in it"
    with Speaker = FakeSpeaker { lag: each(0, 1000, 3000, 7000) } {
  set_time_limit(2m)
  (ending, noise) = (each(Ending.all), each(Noise.all))
  lag = 1ms * (Speaker.earliest(0) else panic("there's no call"))
  tab = arrive_practicing([stomps])
  tab.set_frame_rate(4)
  tab.click("Galah Galop")
  wait(8s + lag)
  if ending == :just_before_it { tab.click("Galah Galop") }
  if ending == :by_another_tune { tab.click("Wattle Waltz") }
  wait(250ms)
  tab.click("Nap")
  wait(2250ms)
  expect tab.count(css(".snore")) == 3
  if noise == :drum { tab.press("f") }
  if noise is :tune | :tune_and_second_nap { tab.click("Gumnut Reggae") }

  // By then the speaker has the tune's first notes, and a second press can't take them back.
  wait(250ms)
  if noise == :tune_and_second_nap and tab.count(css(".snore")) == 3 { tab.click("Nap") }
  wait(4s)

  // With the longest lag, the nap is over before a new tune can be heard.
  is_spoiled = noise == :drum or (noise != :nothing and lag < 7s)
  expect tab.count(css("#repertoire li")) == if is_spoiled { 0 } else { 1 }
}
