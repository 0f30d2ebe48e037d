// Things that a visitor does, for the page tests to share.
import json
import test_tabs { BrowserTab, css, open_blank_tab, open_tab, wait }
import widgets/toasts
import ./music/speaker { Speaker }
import ./music/synth { Note, Voice }
import ./rules/moves { Move }
import ./rules/samples { knowing, practicing }

// This makes no sound, and a test reads what it was given from `Speaker.play.calls`. It takes `lag`
// to sound a note, and a phone call suspends it from one time until another.
pub data FakeSpeaker { lag: Int = 0, call_starts: Int = 0, call_ends: Int = 0 }

pub FakeSpeaker is Speaker {
  fn play(self, _note: Note) {}

  fn retry(self, _voice: Voice) {}

  fn earliest(self, now: Int) -> Int? {
    if @call_starts <= now < @call_ends { none } else { now + @lag }
  }

  fn wake(self) {}
}

pub fn arrive() -> BrowserTab {
  tab = open_tab("/")
  tab.set_frame_rate(10)
  tab
}

pub fn arrive_knowing(moves: [Move]) -> BrowserTab {
  tab = arrive()
  tab.store(:local, "cockatoo", json.encode(knowing(moves)))
  tab
}

pub fn arrive_practicing(moves: [Move]) -> BrowserTab {
  arrive_with(json.encode(practicing(moves)))
}

// Opens the page with this text already saved, if there's any. `screen` is a width and a height.
pub fn arrive_with(save: Str?, screen: (Int, Int)? = none, has_touch: Bool = false) -> BrowserTab {
  tab = open_blank_tab()
  if has_touch { tab.add_touch_screen() }
  if screen is some((width, height)) { tab.resize(width, height) }
  tab.store(:local, "cockatoo", save)
  tab.visit("/")
  tab.set_frame_rate(10)
  tab
}

// Drums until there's a move to applaud, and returns its name.
pub fn applaud_a_move(tab: BrowserTab) -> Text {
  while tab.count(css(".deserved")) == 0 { drum(tab, 1) }
  tab.press("space")
  billed(tab)
}

pub fn drum(tab: BrowserTab, beats: Int, gap: Duration = 500ms) {
  for _ in 0..beats {
    tab.press("f")
    wait(gap)
  }
}

// The tempo that the bird has guessed, as it's shown.
pub fn guess(tab: BrowserTab) -> Text { tab.texts(css(".guess strong")).join("") }

// Drums at 120 beats a minute. B is the Boom, D the Dum and T the Tak.
pub fn drum_rhythm(tab: BrowserTab, rhythm: Str) {
  for letter in rhythm.bytes {
    tab.press(match letter {
      'B' => "d"
      'D' => "f"
      else => "j"
    })

    wait(500ms)
  }
}

// The count, as it's shown.
pub fn shown_count(tab: BrowserTab) -> Text { tab.texts(css(".guess .count")).join("") }

// The move that's being danced, or nothing if the bird is keeping time.
pub fn billed(tab: BrowserTab) -> Text { tab.texts(css(".billing strong")).join("") }

pub fn ask_and_wait(tab: BrowserTab, name: Str) {
  tab.click("Ask for {name}")
  while tab.count(css(".requested")) == 1 { wait(100ms) }
  expect billed(tab) == name
}

// Asks to forget a move, and confirms.
pub fn forget(tab: BrowserTab, name: Str) {
  tab.click("Forget {name}")
  tab.click(css("dialog .danger", text: "Forget it"))
}

// The words of each notice, or of each of one kind, from the top.
pub fn notices(tab: BrowserTab, kind: toasts.Kind? = none) -> List<Text> {
  filter = kind.map(wanted => "[data-kind={wanted.name}]") else ""
  tab.texts(css(".toast{filter} > span"))
}

pub fn warnings(tab: BrowserTab) -> List<Text> { notices(tab, kind: :warning) }
