// The bird from moment to moment: it listens, chooses and dances.
import random { Rng }
import ./beat_finder { Sound }
import ./choice { Boredom, Occasion, choose }
import ./dance { Dance }
import ./ear { Ear }
import ./memory { Memory }
import ./moves { Move, groove }
import ./pulse { Period, Pulse, longest_period }

pub type Bird {
  pub readonly ear: Ear = Ear(),
  pub readonly dance: Dance? = none,
  pub readonly boredom: Boredom = Boredom(),
  rng: Rng,
}

pub fn Bird.new(seed: Int) -> Bird { Bird { rng: random.new(seed) } }

// Moves on to `now`. The bird isn't told which tune is playing, or its tempo.
pub fn Bird.advance(edit self, queued: [Sound], now: Int, memory: Memory, occasion: Occasion) {
  @ear.listen(queued, now)
  @keep_dancing(memory, occasion)
}

fn Bird.keep_dancing(edit self, memory: Memory, occasion: Occasion) {
  // A move that begins now is one that the body can finish at the tempo that's now estimated.
  claim if @dance is some(dance) and dance.move != (old @dance)?.move {
    @ear.pulse() is some(pulse) and dance.move.fits(pulse.period)
  }

  pulse = @ear.pulse() else {
    @dance = none
    return
  }

  // A dance that a stalled page has left far behind isn't worth catching up on.
  if @dance is some(dance) and @ear.now - dance.beat_end < longest_period {
    if @ear.now >= dance.beat_end { @finish_beat(dance, pulse, memory, occasion) }
  } else {
    @dance = Dance(groove(), pulse, pulse.beat_after(@ear.now) - pulse.period)
  }
}

fn Bird.finish_beat(edit self, dance: Dance, pulse: Pulse, memory: Memory, occasion: Occasion) {
  @dance = dance.after_beat(pulse)
  if @dance is not none { return }

  move = @move_after(dance.move, pulse.period, memory, occasion)
  if move != groove() { @boredom.note(move) }
  @dance = Dance(move, pulse, dance.beat_end)
}

fn Bird.move_after(
  edit self,
  finished: Move,
  period: Period,
  memory: Memory,
  occasion: Occasion,
) -> Move {
  claim result.fits(period)

  // After a move that it isn't sure of, the bird keeps time and waits to hear what you thought.
  if finished != groove() and not memory.has_learned(finished) { return groove() }
  choose(memory, @boredom, occasion, period, edit @rng)
}
