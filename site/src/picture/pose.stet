// Turns gestures into the positions of the bird's joints. Lengths are in the picture's units, with
// y pointing down, and angles are in degrees. Left and right are the viewer's.
import math { pi, tau }
import ../rules/body { Gesture, Part }
import ../rules/dance { Dance }
import ../rules/moves { Step }

// Each field is a departure from standing still, so the poses of several parts can be added up.
pub data Pose {
  body_x: F64 = 0.0,
  body_y: F64 = 0.0,
  lean: F64 = 0.0,
  // This is 1 when the bird has its back to us.
  turn: F64 = 0.0,
  head_x: F64 = 0.0,
  head_y: F64 = 0.0,
  tilt: F64 = 0.0,
  look: F64 = 0.0,
  beak: F64 = 0.0,
  eyelids: F64 = 0.0,
  crest: F64 = 0.0,
  crest_bend: F64 = 0.0,
  left_foot_x: F64 = 0.0,
  left_foot_y: F64 = 0.0,
  right_foot_x: F64 = 0.0,
  right_foot_y: F64 = 0.0,
  left_wing: F64 = 0.0,
  right_wing: F64 = 0.0,
}

pub Pose is vector

// Where a cycle has got to, as several curves.
data Phase {
  // This is 1 where one cycle meets the next, and 0 halfway.
  hit: F64,
  // This rises from 0 to 1 and drops back, like a ball that bounces.
  arc: F64,
  // This travels between 1 and -1, crossing once in each cycle.
  side: F64,
  // These two take turns at being `arc`.
  left: F64,
  right: F64,
  angle: F64,
}

fn phase_at(cycles: F64) -> Phase {
  (wave, side) = ((pi * cycles).sin(), (pi * cycles).cos())
  Phase {
    hit: side * side,
    arc: wave.abs(),
    side,
    left: max(wave, 0.0),
    right: max(-wave, 0.0),
    angle: tau * cycles,
  }
}

pub fn of_dance(dance: Dance, now: Int) -> Pose {
  var pose = Pose {}
  for part in Part.all {
    pose += of_gesture(dance.step().gesture_of(part), dance.cycles_of(part, now))
  }

  pose
}

pub fn of_gesture(gesture: Gesture, cycles: F64) -> Pose {
  Phase { hit, arc, side, left, right, angle } = phase_at(cycles)
  match gesture {
    :nod => Pose { head_y: 24.0 * hit - 8.0, tilt: 5.0 * side, body_y: 6.0 * hit }
    :bow => Pose { head_y: 84.0 * hit - 10.0, tilt: 24.0 * hit, body_y: 14.0 * hit, eyelids: hit }
    :headbang => Pose {
      head_x: 26.0 * hit - 10.0,
      head_y: 38.0 - 60.0 * arc,
      tilt: 36.0 - 62.0 * arc,
      look: 0.5,
      beak: arc,
    }
    :sway => Pose { head_x: 28.0 * side, tilt: 16.0 * side, lean: 11.0 * side, eyelids: 1.0 }
    :peek => Pose { head_x: 38.0 * snap(side), head_y: 16.0 * arc, look: snap(side) - 0.4 }
    :roll => Pose {
      head_x: 36.0 * angle.sin(),
      head_y: 56.0 * hit - 20.0,
      tilt: 24.0 * angle.sin(),
    }
    :tap => lift_feet(0.0, 11.0 * arc)
    :patter => lift_feet(24.0 * left, 24.0 * right) + Pose { body_y: -16.0, lean: 2.0 * side }
    :stomp => lift_feet(42.0 * left, 42.0 * right) + rock(left - right, 9.0)
    :hop => lift_feet(56.0 * arc, 56.0 * arc) + Pose { body_y: 10.0 - 58.0 * arc }
    :kick => lift_feet(76.0 * left, 76.0 * right) + rock(left - right, 16.0)
    :shuffle => lift_feet(20.0 * left, 20.0 * right) + slide(80.0 * side) + rock(side, 8.0)
    :twirl => lift_feet(20.0 * arc, 20.0 * arc)
      + Pose { turn: 1.0 - hit, look: 1.2 * angle.sin(), body_y: -20.0 * arc }
    :flick => Pose { crest: 0.25 + 0.25 * hit }
    :fan => Pose { crest: 0.15 + 1.05 * hit }
    :ripple => Pose { crest: 0.85, crest_bend: 26.0 * side }
    :quiver => Pose { crest: 0.95 + 0.2 * hit, crest_bend: 7.0 * (2.0 * angle).sin() }
    :shrug => open_wings(0.07 * hit, 0.07 * hit)
    :flap => open_wings(0.15 + 0.6 * arc, 0.15 + 0.6 * arc)
    :wave => open_wings(0.5 + 0.45 * side, 0.5 - 0.45 * side)
    :spread => open_wings(arc.sqrt(), arc.sqrt()) + Pose { beak: 0.6 * arc }
  }
}

// A step frozen with each of its gestures at full stretch.
pub fn portrait(step: Step) -> Pose {
  var pose = Pose { crest: if step.gesture_of(:crest) == :flick { 0.4 } else { 0.0 } }
  for gesture in step.gestures() {
    pose += of_gesture(gesture, fullest_moment(gesture, gesture.part))
  }

  pose
}

table fullest_moment(gesture: Gesture, part: Part) -> F64 {
  :twirl | _               => 0.85
  :wave  | _               => 1.0
  _      | :head or :crest => 1.0
  _      | :feet or :wings => 0.5
}

// With nothing to dance to, the bird breathes and looks about.
pub fn waiting(now: Int) -> Pose {
  seconds = F64(now) / 1000.0
  glance = snap((seconds * 0.7).cos() + 0.5)
  Pose {
    body_y: 2.0 * (seconds * 2.2).sin(),
    look: 0.5 * glance - 0.35,
    tilt: -7.0 * glance,
    crest: 0.55 + 0.1 * seconds.sin(),
  }
}

// Its toes twitch as it dreams.
pub fn asleep(now: Int) -> Pose {
  breath = (F64(now) / 450.0).sin()
  twitch = max(0.0, breath) * 5.0 * (F64(now) / 60.0).sin().abs()
  lift_feet(0.0, twitch)
    + Pose { body_y: 18.0 + 3.0 * breath, head_y: 30.0, tilt: 20.0, eyelids: 1.0 }
}

// It cocks its head while it works out a pulse.
pub const listening = Pose { head_x: -16.0, head_y: 6.0, tilt: -24.0, lean: -4.0, crest: 0.8 }

// Makes a smooth journey from side to side into a quick one, with a pause at each end.
fn snap(side: F64) -> F64 { (3.0 * side).tanh() }

// A foot moves outward as it rises, since it hangs from the hip.
fn lift_feet(left: F64, right: F64) -> Pose {
  outward = 0.009 * (left - right) * (left - right)
  Pose {
    left_foot_x: if left > right { -outward } else { 0.0 },
    left_foot_y: -left,
    right_foot_x: if right > left { outward } else { 0.0 },
    right_foot_y: -right,
  }
}

fn rock(side: F64, degrees: F64) -> Pose { Pose { lean: degrees * side, body_x: degrees * side } }

fn slide(x: F64) -> Pose { Pose { body_x: x, left_foot_x: x, right_foot_x: x } }

fn open_wings(left: F64, right: F64) -> Pose { Pose { left_wing: left, right_wing: right } }
