// Which performance applause would be taken for.
import ./dance { Dance }
import ./moves { Move }

// People take this long to react, so applause at the very start of a move is for the one before.
const reaction_ms = 600

// Applause still counts for this long after a move is over.
const afterglow_ms = 5000

pub data Spotlight { move: Move, started: Int, fades: Int, is_applauded: Bool }

pub fn aim(edit spotlight: Spotlight?, dance: Dance?, now: Int) {
  if dance is some(current)
      and not current.move.is_groove()
      and now - current.started >= reaction_ms {
    is_applauded = spotlight is some(lit) and lit.started == current.started and lit.is_applauded
    spotlight = Spotlight {
      move: current.move,
      started: current.started,
      fades: now + afterglow_ms,
      is_applauded,
    }
  } else if spotlight is some(lit) and now > lit.fades {
    spotlight = none
  }
}

// The spotlight is on a move once people have had time to react, and otherwise stays where it was
// until it fades. A performance that has been applauded stays so, and can't earn applause again.
pub spec fn is_aimed(spotlight: Spotlight?, before: Spotlight?, dance: Dance?, now: Int) -> Bool {
  if dance is some(current) and not current.move.is_groove() and now >= current.started + 600 {
    lit = spotlight else return false
    was_applauded = before?.started == current.started and before?.is_applauded == true
    return lit.move == current.move
      and lit.started == current.started
      and lit.fades == now + 5000
      and lit.is_applauded == was_applauded
  }

  if before is some(lit) and now <= lit.fades { spotlight == before } else { spotlight is none }
}
