// Says which move is being danced, and how far it has got.
import ../rules/dance { Dance }
import ../rules/moves { Move }
import ../saved

pub view Billing(dance: Dance) {
  live trick = saved.memory.tricks.get(dance.move)

  <div class="billing">
    if dance.move.is_groove() {
      <small>"Keeping time"</small>
    } else {
      <small>
        match @trick?.is_learned {
          none => "Trying something new"
          some(false) => "Practicing"
          some(true) => "From the repertoire"
        }
      </small>
      <strong>{saved.memory.name_of(dance.move)}</strong>
    }
    <BeatDots move={dance.move} lit={dance.beats_done() + 1}/>
  </div>
}

// A dot for each beat of a move, in the color of the part that leads it.
pub view BeatDots(move: Move, lit: Int) {
  live parts = move.steps.flat_map(step => List.filled(step.beats, step.lead.part))

  <span class="dots" aria-hidden="true">
    for beat, part in @parts key beat { <i data-part={part.name} class.lit={beat < lit}></i> }
  </span>
}
