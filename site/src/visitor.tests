// Things that a visitor does, for the page tests to share.
import test_tabs { BrowserTab, css, open_tab, wait }
import ./music/speaker { Speaker }
import ./music/synth { Note }

pub data Silence {}

pub Silence is Speaker {
  fn play(self, _note: Note) {}
}

pub fn arrive() -> BrowserTab {
  tab = open_tab("/")
  tab.set_frame_rate(10)
  tab
}

pub fn drum(tab: BrowserTab, beats: Int, gap: Duration = 500ms) {
  for _ in 0..beats {
    tab.press("f")
    wait(gap)
  }
}

// The tempo that the bird has guessed, as it's shown.
pub fn guess(tab: BrowserTab) -> Text { tab.texts(css(".guess strong")).join("") }
