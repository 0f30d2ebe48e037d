// How one beat of dancing leads to the next. Which move to begin is decided elsewhere.
import ./dance { Dance }
import ./ear { Ear }
import ./moves { Move, groove }
import ./pulse { Pulse, longest_period }

// A page that's this late has missed a whole beat, even at the slowest tempo. Catching up would
// take the bird through beats that are already over, so it gives up the move instead.
const stall_ms = longest_period

pub fn is_left_behind(dance: Dance, now: Int) -> Bool { now - dance.beat_end >= stall_ms }

pub fn join_in(pulse: Pulse, now: Int) -> Dance {
  claim joins_in(result, pulse, now)

  Dance(groove(), pulse, pulse.beat_after(now) - pulse.period)
}

// The beat that comes after this one, or none if it's time to begin a move.
pub fn next_beat(dance: Dance, pulse: Pulse, ear: Ear) -> Dance? {
  claim if result is some(next) {
    follows(dance, next, pulse, ear)
  } else {
    is_open_beat(dance.beat_end, ear)
  }

  beats_to_one = ear.beats_to_one(dance.beat_end)

  // Keeping time ends at a one, even if the count has changed since it began.
  if dance.move.is_groove() and beats_to_one == 0 { return none }
  if dance.after_beat(pulse) is some(next) { return next }

  // With a count, the next move has to wait for a one.
  wait = beats_to_one else 0
  if wait > 0 { Dance(groove(beats: wait), pulse, dance.beat_end) } else { none }
}

// So long as the bird has a pulse, only a stalled page makes it drop a move.
pub spec fn has_flowed(after: Dance?, before: Dance?, ear: Ear) -> Bool {
  dance = after else return true
  pulse = ear.pulse() else return true
  if before is some(earlier) and is_under_way(earlier, ear.now) {
    if ear.now < earlier.beat_end { return dance == earlier }
    return follows(earlier, dance, pulse, ear)
  }

  joins_in(dance, pulse, ear.now)
}

// One beat follows another with no gap. It's the same move's next, unless that move has no more.
// The count makes no difference to a real move, but keeping time always ends at a one.
spec fn follows(earlier: Dance, dance: Dance, pulse: Pulse, ear: Ear) -> Bool {
  if dance.beat_start != earlier.beat_end or not dance.keeps_time_with(pulse) { return false }
  if earlier.beats_done() + 1 == earlier.move.beats() { return begins(dance, pulse) }
  if earlier.move.is_groove() and ear.beats_to_one(earlier.beat_end) == 0 {
    return begins(dance, pulse)
  }

  dance.move == earlier.move
    and dance.beats_done() == earlier.beats_done() + 1
    and dance.started == earlier.started
    and dance.period == earlier.period
}

// The bird picks up a pulse by keeping time, from the latest beat.
spec fn joins_in(dance: Dance, pulse: Pulse, now: Int) -> Bool {
  dance.move == groove()
    and begins(dance, pulse)
    and dance.keeps_time_with(pulse)
    and pulse.has_beat_at(dance.beat_start)
    and now - pulse.period < dance.beat_start <= now
}

// This is the first beat of a move, which fits the tempo that the bird now estimates.
spec fn begins(dance: Dance, pulse: Pulse) -> Bool {
  dance.beats_done() == 0
    and dance.started == dance.beat_start
    and dance.period == pulse.period
    and dance.move.fits(pulse.period)
}

// A move begins and ends where the music says that it should.
pub spec fn is_in_time(after: Dance?, before: Dance?, ear: Ear) -> Bool {
  dance = after else return true
  if after == before { return true }

  // While it has a count, the bird begins a move only on a beat that it takes for a one.
  if move_begun(after, before) is not none and not is_open_beat(dance.started, ear) { return false }

  // However the tempo has changed, a move is planned to end on a beat, where the next will begin.
  pulse = ear.pulse() else return true
  dance.beats_done() + 1 < dance.move.beats() or pulse.has_beat_at(dance.beat_end)
}

// A move may begin on a one, or on any beat if there's no count.
pub spec fn is_open_beat(time: Int, ear: Ear) -> Bool {
  ear.bar() is none or ear.beats_to_one(time) == 0
}

// A page has stalled if it's 1.2 seconds late for the end of a beat.
pub spec fn is_under_way(dance: Dance?, now: Int) -> Bool {
  dance is some(current) and now < current.beat_end + 1200
}

// The move that has just had one of its beats danced, if there's one.
pub spec fn move_danced(after: Dance?, before: Dance?, now: Int) -> Move? {
  earlier = before else return none
  if after is not none and is_under_way(earlier, now) and now >= earlier.beat_end {
    earlier.move
  } else {
    none
  }
}

// The dance, if it has only just begun.
pub spec fn newly_begun(after: Dance?, before: Dance?) -> Dance? {
  if after != before and after?.beats_done() == 0 { after } else { none }
}

// The move that has only just begun, unless that's keeping time.
pub spec fn move_begun(after: Dance?, before: Dance?) -> Move? {
  dance = newly_begun(after, before) else return none
  if dance.move.is_groove() { none } else { dance.move }
}
