import test_tabs { BrowserTab, css, wait }
import ./music/speaker { Speaker }
import ./rules/samples { stomps }
import ./visitor { FakeSpeaker, arrive, arrive_knowing, drum, guess }

with test_tabs, Speaker = FakeSpeaker {}

test "the bird listens, finds the tempo, and lets it go in a silence" {
  tab = arrive()
  drum(tab, 3)
  expect guess(tab) == "?"
  drum(tab, 3)
  expect guess(tab) == "120"
  wait(3s)
  expect guess(tab) == ""
}

test "a change of tempo puzzles the bird before it follows" {
  tab = arrive()
  drum(tab, 10, gap: 600ms)
  drum(tab, 3, gap: 400ms)
  expect guess(tab) == "100"
  var was_puzzled = false
  for _ in 0..14 {
    drum(tab, 1, gap: 400ms)
    if tab.is_visible("wait, what?") { was_puzzled = true }
  }

  expect was_puzzled and guess(tab) == "150" and tab.is_visible("got it!")
}

test "a pad can be played by mouse, finger or Enter" {
  set_time_limit(2m)
  tab = arrive()
  way = each("mouse", "finger", "enter")
  for _ in 0..5 {
    match way {
      "mouse" => tab.click("Boom")
      "finger" => tab.tap("Boom")
      else => tab.press_in("Boom", "enter")
    }

    wait(750ms)
  }

  expect guess(tab) == "80" and Speaker.play.calls.size == 5
}

test "a tap has the time at which it was made, and not that of a frame" {
  tab = arrive()
  wait(1030ms)
  tab.press("f")
  wait(225ms)
  tab.click("Boom")
  expect Speaker.play.calls.map(call => call.args.note.at) == [1030, 1255]
}

test "a key that's held down is one tap" {
  tab = arrive()
  tab.key_down("j")
  for _ in 0..4 {
    wait(400ms)
    tab.key_repeat("j")
  }

  expect guess(tab) == "?"
}

test "every letter lights a pad" {
  tab = arrive()
  for letter in "abcdefghijklmnopqrstuvwxyz".chars {
    tab.press("{letter}")
    expect tab.count(css(".pad.ringing")) == 1
    wait(300ms)
  }
}

test "each pad's key plays its own drum" {
  tab = arrive()
  for key in tab.texts(css("[class*=drum-] kbd")) { tab.press(key.lower_ascii()) }
  expect Speaker.play.calls.map(call => call.args.note.voice) == [:kick, :tom, :snare, :block]
}

test "a Russian keyboard can drum" {
  tab = arrive()
  for key in ["в", "а", "о", "л"] {
    tab.press(key)
    wait(500ms)
  }

  expect guess(tab) == "120"
}

// Presses a control in one of the ways that someone who's drumming might.
fn press_by(tab: BrowserTab, control: Str, way: Str) {
  match way {
    "mouse" => tab.click(control)
    "enter" => tab.press_in(control, "enter")
    "finger" => tab.tap(control)
    else => {
      targets = if way == "second finger" { ["Tik", control] } else { [control, "Tik"] }
      for index, target in targets { tab.finger_down(target, 10.0, 10.0, finger: index + 1) }
      for finger in 1..=2 { tab.finger_up(finger: finger) }
    }
  }
}

test "a control that's used in mid-dance acts once, whatever presses it" {
  set_time_limit(2m)
  way = each("mouse", "enter", "finger", "first finger", "second finger")
  tab = arrive_knowing([stomps])
  for control in ["Boom", "Applaud", "Ask for Outback Stomp"] { press_by(tab, control, way) }
  voices = Speaker.play.calls.map(call => call.args.note.voice).filter(voice => voice != :block)
  expect voices == [:kick, :applause] and tab.count(css(".requested")) == 1
}

test "a finger that scrolls the page from a button doesn't press it" {
  set_time_limit(2m)
  tab = arrive()
  tab.resize(360, 740)
  tab.finger_down("Applaud", 20.0, 40.0)
  tab.finger_move("Applaud", 20.0, -100.0)
  tab.finger_up()
  expect Speaker.play.calls.is_empty()
}
