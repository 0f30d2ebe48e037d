// The jukebox's tunes. In a score, each word lasts half a beat. It's a note such as C4 or F#3, a
// chord such as C4+E4, an x for a drum, or a dot for a rest. Bar lines are only for the reader, and
// each line repeats when it runs out. The bird counts by the kick, so that's kept for the one.
import ./synth { Voice }

pub table Tune | title: Str         | tempo: Int {
  reggae       | "Gumnut Reggae"    | 80
  boogie       | "Billabong Boogie" | 116
  waltz        | "Wattle Waltz"     | 144
  galop        | "Galah Galop"      | 176
}

// `slots` has the pitches that start at each half beat.
pub data Line { voice: Voice, slots: List<List<Int>> }

pub fn Tune.score(self) -> [Line] {
  match self {
    :reggae => reggae
    :boogie => boogie
    :waltz => waltz
    :galop => galop
  }
}

const reggae: List<Line> = [
  line(:kick, "x . . . . . . ."),
  line(:tom, ". . x . x . x ."),
  line(:block, ". . x . . . x ."),
  line(:hat, ". x"),
  line(:organ, """
    . A4+C5+E5 . A4+C5+E5 . A4+C5+E5 . A4+C5+E5 | . A4+D5+F5 . A4+D5+F5 . G4+B4+E5 . G4+B4+E5
    """),
  line(:bass, "A2 A2 . C3 E3 . C3 . | D3 D3 . F3 E3 . G2 ."),
  line(:marimba, """
    E5 . . C5 A4 . C5 E5 | D5 . . . B4 . G4 .  | A4 . C5 . E5 G5 E5 . | F5 . D5 . E5 . . .
    A5 . . G5 E5 . G5 A5 | F5 . D5 . E5 . B4 . | C5 E5 C5 . A4 . . C5 | D5 . A4 . B4 . . .
    """),
]

const boogie: List<Line> = [
  line(:kick, "x . . . . . . ."),
  line(:tom, ". . . . x . . ."),
  line(:snare, ". . x ."),
  line(:hat, "x"),
  line(:bass, """
    G2 B2 D3 E3 F3 E3 D3 B2  | G2 B2 D3 E3 F3 E3 D3 B2 | C3 E3 G3 A3 A#3 A3 G3 E3
    G2 B2 D3 E3 F3 E3 D3 B2  | D3 F#3 A3 F#3 D3 F#3 A3 F#3 | C3 E3 G3 E3 C3 E3 G3 E3
    G2 B2 D3 E3 F3 E3 D3 B2  | G2 . C3 C#3 D3 . D3 .
    """),
  line(:marimba, """
    G4 . A#4 B4 D5 . E5 G5 | . G5 E5 . D5 . . .  | C5 . D#5 E5 G5 . A5 G5 | . D5 A#4 B4 G4 . . .
    A5 . A5 . F#5 D5 . .   | G5 . G5 . E5 C5 . . | D5 E5 G5 . A#4 B4 G4 . | G4 . . . D5 . F#4 .
    """),
]

const waltz: List<Line> = [
  line(:kick, "x . . . . ."),
  line(:snare, ". . x . x ."),
  line(:bass, "C3 . . . . . | A2 . . . . . | F2 . . . . . | G2 . . . B2 ."),
  line(:organ, """
    . . E4+G4+C5 . E4+G4+C5 . | . . E4+A4+C5 . E4+A4+C5 .
    . . F4+A4+C5 . F4+A4+C5 . | . . D4+G4+B4 . D4+G4+B4 .
    """),
  line(:marimba, """
    E5 . . F5 G5 . | C6 . B5 . A5 . | A5 . . G5 F5 .   | D5 . . . G4 .
    C5 . E5 . G5 . | A5 . E5 . C5 . | F5 G5 A5 . F5 .  | G5 . D5 . B4 .
    """),
]

const galop: List<Line> = [
  line(:kick, "x . . ."),
  line(:snare, ". . x ."),
  line(:hat, ". x"),
  line(
    :bass,
    "D3 . A2 . D3 . A2 . | E3 . A2 . E3 . A2 . | E3 . A2 . B2 . C#3 . | D3 . A2 . D3 . . .",
  ),
  line(:marimba, """
    D5 . F#5 G5 A5 . F#5 . | G5 . E5 E5 E5 . . .  | C#5 . E5 F#5 G5 . E5 .    | F#5 . D5 D5 D5 . . .
    A5 A5 D6 . A5 A5 F#5 . | G5 G5 B5 . G5 . E5 . | A5 G5 F#5 E5 D5 . C#5 .   | D5 . F#5 . D5 . . .
    """),
]

fn line(voice: Voice, written: Str) -> Line {
  words = written.words().list().filter(word => word != "|")
  Line { voice, slots: words.map(word => pitches_of(word)) }
}

fn pitches_of(word: Str) -> List<Int> {
  match word {
    "." => []
    "x" => [0]
    else => word.split('+').list().map(name => midi_number(name))
  }
}

// The scores are read when the page is built, so a misspelled note stops the build.
fn midi_number(name: Str) -> Int {
  semitone = "C D EF G A B".find(name[0]) else panic("a note starts with a letter from A to G")
  octave = name[name.size - 1].to_digit(10) else panic("a note ends with its octave")
  12 * (Int(octave) + 1) + semitone + if name.has('#') { 1 } else { 0 }
}

expect pitches_of("C4+F#4+A4") == [60, 66, 69]
