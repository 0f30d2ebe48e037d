// A move while it's being danced. The bird commits itself to one beat at a time, so it can bend to
// a change of tempo, but only as far as its body allows.
import ./body { Pace, Part, easiest_pace }
import ./moves { Move, Step }
import ./pulse { Period, Pulse }

pub type Dance {
  pub readonly move: Move,
  // The bird's estimate when it chose the move.
  pub readonly period: Period,
  pub readonly started: Int,
  pub readonly step_index: Int = 0,
  pub readonly beat_in_step: Int = 0,
  pub readonly beat_start: Int,
  pub readonly beat_end: Int,
}
  claim @move.fits(@period)
  claim 0 <= @step_index < @move.steps.size
  claim 0 <= @beat_in_step < @move.steps[@step_index].beats
  // However the tempo has changed since, no part is moving faster than it can.
  claim leaves_time(@move.steps[@step_index], @period, @beat_end - @beat_start)

spec fn leaves_time(step: Step, period: Period, beat_ms: Int) -> Bool {
  step.fits(period) and every part: Part {
    step.pace_of(part, period).half_beats * beat_ms >= 2 * step.gesture_of(part).quickest_ms
  }
}

// A beat ends on the predicted one that's nearest to a period after its start. If the body can't
// make that, it ends as soon afterward as the body can. A move's last beat is then held until the
// next predicted one.
pub spec fn Dance.keeps_time_with(self, pulse: Pulse) -> Bool {
  is_last = @beats_done() + 1 == @move.beats()
  is_timely(@move.steps[@step_index], @period, @beat_start, @beat_end, pulse, is_last)
}

spec fn is_timely(
  step: Step,
  chosen_at: Period,
  start: Int,
  end: Int,
  pulse: Pulse,
  is_last: Bool,
) -> Bool {
  beats = (start - pulse.anchor + pulse.period / 2).floor_div(pulse.period) + 1
  predicted = pulse.anchor + beats * pulse.period
  if is_last and not pulse.has_beat_at(end) { return false }
  if leaves_time(step, chosen_at, predicted - start) { return end == predicted }
  sooner = end - if is_last { pulse.period } else { 1 }
  end > predicted and not leaves_time(step, chosen_at, sooner - start)
}

pub fn Dance.new(move: Move, pulse: Pulse, start: Int) -> Dance {
  proved require move.fits(pulse.period)
  claim result.move == move and result.period == pulse.period and result.beats_done() == 0
  claim result.started == start and result.beat_start == start and result.keeps_time_with(pulse)

  beat_end = end_of_beat(move.steps[0], pulse.period, start, pulse, move.beats() == 1)
  Dance { move, period: pulse.period, started: start, beat_start: start, beat_end }
}

pub fn Dance.step(self) -> Step { @move.steps[@step_index] }

// The pace at which a part is drawn.
pub fn Dance.pace_of(self, part: Part) -> Pace {
  spec step = @move.steps[@step_index]
  claim if easiest_pace(step.gesture_of(part), step.beats, @period) returns pace { result == pace }

  // No cycle is rushed in this beat, and none is left half done when the step ends.
  claim result.half_beats * (@beat_end - @beat_start) >= 2 * step.gesture_of(part).quickest_ms
  claim (2 * step.beats) % result.half_beats == 0

  @step().pace_of(part, @period)
}

pub fn Dance.beats_done(self) -> Int {
  @move.steps[..@step_index].sum(step => Int(step.beats)) + @beat_in_step
}

// The dance one beat later, or none if that was its last.
pub fn Dance.after_beat(self, pulse: Pulse) -> Dance? {
  claim (result is none) == (@beats_done() + 1 == @move.beats())
  claim if result is some(next) {
    next.move == @move and next.beats_done() == @beats_done() + 1 and next.beat_start == @beat_end
  }

  claim if result is some(next) {
    next.started == @started and next.period == @period and next.keeps_time_with(pulse)
  }

  is_step_over = @beat_in_step + 1 == @step().beats
  (step_index, beat_in_step) = if is_step_over {
    (@step_index + 1, 0)
  } else {
    (@step_index, @beat_in_step + 1)
  }

  step = try @move.steps.get(step_index)
  is_last = @beats_done() + 2 == @move.beats()
  beat_end = end_of_beat(step, @period, @beat_end, pulse, is_last)
  Dance { ..self, step_index, beat_in_step, beat_start: @beat_end, beat_end }
}

// Aims for the predicted beat that's about one period away, and arrives late if the body has to.
fn end_of_beat(step: Step, chosen_at: Period, start: Int, pulse: Pulse, is_last: Bool) -> Int {
  proved require step.fits(chosen_at)
  claim leaves_time(step, chosen_at, result - start)
  claim is_timely(step, chosen_at, start, result, pulse, is_last)

  end = max(pulse.beat_after(start + pulse.period / 2), start + shortest_beat(step, chosen_at))
  if is_last { pulse.beat_after(end - 1) } else { end }
}

// The least time in which the body can get through one of a step's beats.
fn shortest_beat(step: Step, chosen_at: Period) -> Int {
  proved require step.fits(chosen_at)
  claim every beat_ms: Int { leaves_time(step, chosen_at, beat_ms) == (beat_ms >= result) }

  var shortest = 0
  for index, part in Part.all {
    invariant every beat_ms: Int {
      (beat_ms >= shortest)
        == (beat_ms >= 0 and every done in Part.all[..index] {
          step.pace_of(done, chosen_at).half_beats * beat_ms
            >= 2 * step.gesture_of(done).quickest_ms
        })
    }

    half_beats = step.pace_of(part, chosen_at).half_beats
    shortest = max(shortest, (2 * step.gesture_of(part).quickest_ms).ceil_div(half_beats))
  }

  shortest
}

// Unless the tempo has risen since a move was chosen, a bird that's on the beat stays exactly on
// it. So the move lasts a whole number of the pulse's beats, and not just of its own.
pub proof fn stays_on_the_beat(dance: Dance, pulse: Pulse) {
  require dance.keeps_time_with(pulse) and pulse.has_beat_at(dance.beat_start)
  require pulse.period >= dance.period
  claim dance.beat_end == dance.beat_start + pulse.period and pulse.has_beat_at(dance.beat_end)
}

// Whatever tempo it was chosen for, a move that began on a beat lasts a whole number of them.
pub proof fn lasts_whole_beats(dance: Dance, pulse: Pulse) {
  require dance.keeps_time_with(pulse) and pulse.has_beat_at(dance.started)
  require dance.beats_done() + 1 == dance.move.beats()
  claim (dance.beat_end - dance.started).floor_mod(pulse.period) == 0
}

// How many beats of the step have gone by, with the fraction.
pub fn Dance.beats_into_step(self, now: Int) -> F64 {
  F64(@beat_in_step) + (F64(now - @beat_start) / F64(@beat_end - @beat_start)).clamp(0.0, 1.0)
}

// How many cycles a part has made in this step, with the fraction.
pub fn Dance.cycles_of(self, part: Part, now: Int) -> F64 {
  2.0 * @beats_into_step(now) / F64(@pace_of(part).half_beats)
}
