// What the keyboard does.
import unicode
import widgets/shortcuts { Command }
import ./drums { Drum }
import ./perch

type Deed = strike(Drum) | applaud

// The page's proofs read this file, and can't show that a constant's shortcuts are well formed.
live commands = all_commands()

var listener = shortcuts.Listener()

fn all_commands() -> List<Command<Deed>> {
  var all: List<Command<Deed>> = [Command { id: Deed.applaud, label: "Applaud", keys: "space" }]
  for drum in Drum.all {
    for letter in drum.letters.chars {
      all.push(Command { id: Deed.strike(drum), label: drum.label, keys: "{letter}" })
    }
  }

  all
}

// The letter from a to z that a key stands for. In another alphabet, that goes by the key's place
// on an English keyboard, and the letters that have no such place all play one drum.
fn drum_letter(event: KeyEvent) -> Text? {
  key = event.key.lower_ascii()
  is_ascii = key.size == key.char_count()
  if is_ascii {
    return if key.size == 1 and key[0] is 'a'..='z' { key } else { none }
  }

  if event.code.strip_prefix("Key") is some(letter) { return letter.lower_ascii() }
  if key.chars.all(unicode.is_letter) { "k" } else { none }
}

expect drum_letter(KeyEvent { key: "а", code: "KeyF" }) == "f"
expect drum_letter(KeyEvent { key: "ж", code: "Semicolon" }) == "k"
expect drum_letter(KeyEvent { key: "A", code: "KeyQ" }) == "a"

pub fn press(event: KeyEvent) {
  pressed = drum_letter(event).map(key => KeyEvent { ..event, key, shift: false }) else event
  deed = @listener.press(pressed, @commands) else return

  // A key that's held down repeats at the keyboard's tempo, and not the drummer's.
  if event.repeat { return }
  match deed {
    :strike(drum) => drums.strike(drum, event.time_stamp)
    :applaud => perch.applaud()
  }
}
