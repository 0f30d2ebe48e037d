// A move is a few steps, one after another. Lengths are counted in beats and never in seconds, so
// that a move can be danced to any tune that leaves the body enough time.
import json { Json }
import ./body { Gesture, Pace, Part, can_keep_pace, easiest_pace, idle_gesture }
import ./counter { Bar }
import ./pulse { Period, shortest_period }

pub const most_steps = 3

pub type Beats = Int where 1 <= it <= 4

// The lead and its partner are danced at the same time. If both need one part, the lead gets it.
pub data Step { lead: Gesture, partner: Gesture? = none, beats: Beats }

pub data Move { steps: List<Step> } where 1 <= steps.size <= most_steps
pub Move is Json

// The groove is the nodding with which the bird keeps time between its moves.
pub fn groove(beats: Beats = 4) -> Move {
  claim every period: Period { result.fits(period) }
  claim result.is_groove() and result.beats() == beats

  Move { steps: [Step { lead: :nod, beats }] }
}

// No invention is just nods, so this tells keeping time from any real move.
pub fn Move.is_groove(self) -> Bool {
  claim result == any beats: Beats { @steps == [Step { lead: :nod, beats }] }

  @steps.size == 1 and @steps[0].lead == :nod and @steps[0].partner is none
}

pub fn Step.gesture_of(self, part: Part) -> Gesture {
  claim result.part == part
  claim if @lead.part == part { result == @lead }
  claim if @lead.part != part and @partner?.part == part { result == @partner }

  if @lead.part == part { return @lead }
  if @partner is some(partner) and partner.part == part { return partner }
  idle_gesture(part)
}

pub fn Step.gestures(self) -> List<Gesture> {
  if @partner is some(partner) { [@lead, partner] } else { [@lead] }
}

pub fn Step.fits(self, period: Period) -> Bool {
  claim result == every part: Part { @gesture_of(part).quickest_ms <= @beats * period }

  Part.all.all(part => @gesture_of(part).quickest_ms <= @beats * period)
}

// In a step that fits, every part has a pace at which it can finish all its cycles.
pub fn Step.pace_of(self, part: Part, period: Period) -> Pace {
  proved require @fits(period)
  claim can_keep_pace(@gesture_of(part), result, @beats, period)
  claim never panics

  easiest_pace(@gesture_of(part), @beats, period) else panic("one cycle can fill the step")
}

// Whether the body can finish this move at this tempo.
pub fn Move.fits(self, period: Period) -> Bool {
  claim result == every step in @steps { step.fits(period) }

  @steps.all(step => step.fits(period))
}

pub fn Move.beats(self) -> Int {
  claim 1 <= result <= 12

  @steps.sum(step => Int(step.beats))
}

// With no count, any length will do.
pub fn Move.lasts_whole_bars(self, bar: Bar?) -> Bool {
  beats = bar else return true
  @beats() % beats == 0
}

pub fn Move.gestures(self) -> List<Gesture> { @steps.flat_map(step => step.gestures()) }

// The most beats a minute at which the move fits, or none if it fits at any tempo.
pub fn Move.top_tempo(self) -> Int? {
  var period = shortest_period
  for step in @steps {
    for part in Part.all {
      period = max(period, step.gesture_of(part).quickest_ms.ceil_div(step.beats))
    }
  }

  if period == shortest_period { none } else { 60_000 / period }
}
