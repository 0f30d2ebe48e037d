// What becomes of a move that has been asked for, once its turn has come.
import ./choice { Boredom, Refusal, refusal }
import ./dance { Dance }
import ./ear { Ear }
import ./flow { is_open_beat, is_under_way, newly_begun }
import ./memory { Memory }
import ./moves { Move }
import ./news { News }
import ./pulse { Period }

pub type Answer = granted(Move) | refused(Refusal) | nothing_to_say

// The tempo may have changed since the request, or the move may have been forgotten.
pub fn answer(take request: Move?, memory: Memory, boredom: Boredom, period: Period) -> Answer {
  move = take request else return :nothing_to_say
  if not memory.tricks.has(move) { return :nothing_to_say }
  if refusal(move, boredom, period) is some(reason) { :refused(reason) } else { :granted(move) }
}

// A request waits for the move to end, and for a one if there's a count.
pub spec fn is_its_turn(after: Dance?, before: Dance?, ear: Ear) -> Bool {
  dance = newly_begun(after, before) else return false
  is_under_way(before, ear.now) and is_open_beat(dance.started, ear)
}

// No request for a kept move just vanishes: it's danced, or the bird says why not, there and then.
// Nothing else is ever refused.
pub spec fn is_answered(
  request: Move?,
  dance: Dance?,
  news: News?,
  memory: Memory,
  boredom: Boredom,
) -> Bool {
  move = request else return news is not some(:refused(_))
  if not memory.tricks.has(move) { return news is not some(:refused(_)) }
  begun = dance else return false
  if not move.fits(begun.period) { return news == :refused(:too_fast) }
  if boredom.is_bored_of(move) { return news == :refused(:bored) }
  begun.move == move and news is none
}
