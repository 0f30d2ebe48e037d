// Makes moves stick after a nap or some time away, and tells the person which ones did.
import widgets/toasts
import ./rules/moves { Move }
import ./rules/style { moves_before_wings }
import ./saved

pub fn finish_nap() {
  learned = saved.nap()
  if learned.is_empty() {
    toasts.show("{saved.name} woke up fresh, but had no new moves to learn.")
  }

  announce(learned)
}

// Starts a new visit if the bird has had a full rest.
pub fn welcome_back() {
  if not saved.memory.is_rested(Clock.now()) { return }
  toasts.show("Welcome back! {saved.name} has had a good long rest.")
  announce(saved.come_back(Clock.now()))
}

fn announce(learned: [Move]) {
  if learned.is_empty() { return }
  moves = if learned.size > 2 {
    "{learned.size} moves"
  } else {
    learned.map(move => "the {saved.memory.name_of(move)}").join(" and ")
  }

  toasts.show("{saved.name} learned {moves}!", kind: :success)

  known = saved.memory.repertoire().size
  if known - learned.size < moves_before_wings <= known {
    toasts.show("{saved.name} has found out that wings can dance too!", kind: :success)
  }
}
