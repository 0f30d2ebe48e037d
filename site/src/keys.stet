// What the keyboard does.
import widgets/shortcuts { Command }
import ./drums { Drum }
import ./perch

type Deed = strike(Drum) | applaud

// The page's proofs read this file, and can't show that a constant's shortcuts are well formed.
live commands = all_commands()

var listener = shortcuts.Listener()

fn all_commands() -> List<Command<Deed>> {
  var all: List<Command<Deed>> = [Command { id: Deed.applaud, label: "Applaud", keys: "space" }]
  for drum in Drum.all {
    for letter in drum.letters.chars {
      all.push(Command { id: Deed.strike(drum), label: drum.label, keys: "{letter}" })
    }
  }

  all
}

pub fn press(event: KeyEvent) {
  deed = @listener.press(event, @commands) else return

  // A key that's held down repeats at the keyboard's tempo, and not the drummer's.
  if event.repeat { return }
  match deed {
    :strike(drum) => drums.strike(drum, event.time_stamp)
    :applaud => perch.applaud()
  }
}
