// The four drums that the person plays.
import ./music/speaker { Speaker }
import ./music/synth { Note, Voice }
import ./perch

// Every letter plays a drum, so that nobody has to aim. The first is the one that its pad shows.
pub table Drum | label: Str | voice: Voice | letters: Str {
  boom         | "Boom"     | :kick        | "dqwaszxe"
  dum          | "Dum"      | :tom         | "frtgcvb"
  tak          | "Tak"      | :snare       | "jyuhnm"
  tik          | "Tik"      | :block       | "kiopl"
}

const glow_ms = 110

var last_struck = Map<Drum, Int>()

pub fn strike(drum: Drum, time_stamp: F64) {
  at = perch.milliseconds(time_stamp)
  @last_struck[drum] = at
  perch.play(Note { voice: drum.voice, at })
}

// A browser may allow no sound until a finger lifts.
pub fn lift(drum: Drum) { Speaker.retry(drum.voice) }

pub fn is_ringing(drum: Drum) -> Bool {
  @last_struck.get(drum) is some(at) and perch.now - at < glow_ms
}
