// What the page plays its notes through. device_speaker.stet has the real one.
import ./synth { Note, Voice }

pub port Speaker {
  // Plays a note at its time on the page's clock, or at once if that has passed. If the audio isn't
  // running and doesn't start soon, the note is left out.
  play(note: Note)

  // Tries again to play this voice's latest note, if that hasn't sounded.
  retry(voice: Voice)

  // The earliest time, from `now` on, at which a note could be heard. There's none while the
  // browser has suspended its audio.
  earliest(now: Int) -> Int?

  // Asks for suspended audio to run again, which the browser may refuse.
  wake()
}
