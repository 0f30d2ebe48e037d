// Every sound that the page makes is worked out here, sample by sample.
import math { tau }

pub const sample_rate = 32_000

// `weight` is how strongly the bird hears a sound as a beat, and `pitch` is the MIDI note at which
// the voice is made. Other notes are had by playing it faster or slower.
pub table Voice | seconds: F64 | weight: Int | pitch: Int {
  kick          | 0.35         | 10          | 0
  tom           | 0.4          | 9           | 0
  snare         | 0.25         | 10          | 0
  block         | 0.12         | 8           | 0
  hat           | 0.07         | 1           | 0
  bass          | 0.45         | 2           | 45
  marimba       | 0.7          | 2           | 69
  organ         | 0.2          | 1           | 69
  applause      | 1.1          | 0           | 0
  chirp         | 0.36         | 0           | 0
}

// A sound to play. Drums have no `pitch`.
pub data Note { voice: Voice, at: Int, pitch: Int = 0 }

pub fn Note.playback_rate(self) -> F64 { (F64(@pitch - @voice.pitch) / 12.0).exp2() }

pub fn samples(voice: Voice) -> List<F32> {
  count = (voice.seconds * F64(sample_rate)).to_int_clamped(0)
  List.filled_by(count, index => {
    time = F64(index) / F64(sample_rate)

    // A sound that started or stopped dead would click.
    edges = min(1.0, time * 1000.0) * min(1.0, (voice.seconds - time) * 40.0)
    F32(edges * level(voice, time))
  })
}

fn level(voice: Voice, time: F64) -> F64 {
  match voice {
    :kick => 0.9 * (2.0 * drumskin(time, 52.0, 150.0, 11.0)).tanh()
    :tom => 0.7 * drumskin(time, 150.0, 110.0, 11.0) + 0.15 * ring(time, 290.0, 22.0)
    :snare => 0.42 * noise(time) * fade(time, 22.0) + 0.35 * drumskin(time, 195.0, 90.0, 28.0)
    :block => 0.5 * ring(time, 880.0, 45.0) + 0.22 * ring(time, 1390.0, 70.0)
    :hat => 0.07 * (noise(time) - noise(time - 1.0 / F64(sample_rate))) * fade(time, 60.0)
    :bass => 0.26 * (1.6 * ring(time, 110.0, 6.0) + 0.75 * ring(time, 220.0, 9.0)).tanh()
    :marimba => 0.3 * ring(time, 440.0, 6.5) + 0.1 * ring(time, 1760.0, 26.0)
    :applause => applause(time)
    :chirp => chirp(time)
    :organ => 0.06
      * (ring(time, 440.0, 9.0) + 0.6 * ring(time, 880.0, 12.0) + 0.4 * ring(time, 1320.0, 15.0))
  }
}

fn fade(time: F64, rate: F64) -> F64 { (-time * rate).exp() }

fn ring(time: F64, hertz: F64, fading: F64) -> F64 {
  (tau * hertz * time).sin() * fade(time, fading)
}

// A skin is tighter just as it's struck, so its pitch starts `bend` hertz higher and falls.
fn drumskin(time: F64, hertz: F64, bend: F64, fading: F64) -> F64 {
  cycles = hertz * time + bend * (1.0 - fade(time, 32.0)) / 32.0
  (tau * cycles).sin() * fade(time, fading)
}

// Three pairs of hands, each at its own speed, so that they don't make a beat.
fn applause(time: F64) -> F64 {
  hands = [0.131, 0.173, 0.211].sum(gap => fade((time + 0.5).floor_mod(gap), 70.0))
  0.2 * noise(time) * (1.0 + (tau * 1100.0 * time).sin()) * hands * fade(time, 2.0)
}

// Two raspy syllables, of which the second is higher.
fn chirp(time: F64) -> F64 {
  (within, syllable) = (time.floor_mod(0.18), (time / 0.18).floor())
  angle = tau * within * (900.0 + 350.0 * syllable + 1900.0 * within)
  0.13 * (angle + 1.2 * (tau * 70.0 * time).sin()).sin() * (tau * within / 0.36).sin()
}

// White noise from -1 to 1, made by keeping only the far decimals of a fast sine.
fn noise(time: F64) -> F64 { ((time * 415_673.6).sin() * 43_758.545).floor_mod(2.0) - 1.0 }
