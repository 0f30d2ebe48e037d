// One line under the bird, which says what's worth doing next.
import ../jukebox
import ../perch
import ../saved

live has_something_to_learn = not saved.memory.practicing().is_empty()

pub view Caption() {
  <p class="caption">{advice()}</p>
}

fn advice() -> Text {
  (bird, name) = (perch.bird, saved.name)
  if bird.is_napping() {
    return "Shh! {name} is dreaming it over, and a drum would spoil it."
  }

  if bird.spotlight is some(lit) {
    move = saved.memory.name_of(lit.move)
    is_kept = saved.memory.tricks.has(lit.move)
    if lit.is_applauded and is_kept { return "{name} will remember that you liked the {move}." }
    if not lit.is_applauded and not is_kept { return "Like the {move}? Applaud to keep it." }
  }

  if jukebox.playing is not none {
    return "Try moving the tempo. {name} has to follow it by ear."
  }

  if bird.dance is not none {
    return "Keep the beat going, and see what {name} comes up with."
  }

  if not bird.ear.sounds.is_empty() { return "Keep it steady. {name} is working out the pulse." }
  if bird.is_sleepy() and @has_something_to_learn {
    return "Let {name} nap, to make new moves stick."
  }

  "Drum a steady beat for {name}, on the pads or any letter keys."
}
