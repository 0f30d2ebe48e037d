// The browser's audio. It's a port so that a test can suspend that, or make it lag or tick
// coarsely.
import browser
import ./audio_clock { Reading }
import ./synth { Note }

pub port AudioDevice {
  // There's none if the browser has no Web Audio.
  read() -> (AudioContextState, Reading)?

  // Asks for the audio to run, which the browser may refuse.
  wake()

  // `time` is on the audio clock, which stands still while the audio is suspended.
  start(note: Note, time: F64)
}
