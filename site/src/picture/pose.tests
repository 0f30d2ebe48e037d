import ../rules/moves { Move }
import ../rules/pulse { Pulse }

test "a bow is deepest on the beat, and a hop lands on it" {
  expect of_gesture(:bow, 1.0).head_y > 70.0 and of_gesture(:bow, 0.5).head_y < 0.0
  expect of_gesture(:hop, 1.0).left_foot_y.abs() < 0.01
    and of_gesture(:hop, 0.5).left_foot_y < -50.0
}

test "no foot ever goes through the branch" (gesture: Gesture, hundredths: u8) {
  pose = of_gesture(gesture, F64(hundredths) / 100.0)
  expect pose.left_foot_y <= 0.0 and pose.right_foot_y <= 0.0
}

test "each step of a move is drawn with its own gestures, at their own paces" {
  steps: List<Step> = [
    Step { lead: :stomp, beats: 1 },
    Step { lead: :flap, partner: :ripple, beats: 1 },
    Step { lead: :bow, partner: :patter, beats: 2 },
  ]

  // For each beat, the gestures, and the cycles that they've made a quarter of the way through it.
  beats: List<List<(Gesture, F64)>> = [
    [(:nod, 0.25), (:stomp, 0.25), (:flick, 0.25), (:shrug, 0.25)],
    [(:nod, 0.25), (:tap, 0.5), (:ripple, 0.25), (:flap, 0.25)],
    [(:bow, 0.125), (:patter, 0.5), (:flick, 0.25), (:shrug, 0.125)],
    [(:bow, 0.625), (:patter, 2.5), (:flick, 1.25), (:shrug, 0.625)],
  ]

  pulse = Pulse { period: 400, anchor: 0 }
  var dance = Dance(Move { steps }, pulse, 0)
  for beat, gestures in beats {
    var expected = Pose {}
    for (gesture, cycles) in gestures { expected += of_gesture(gesture, cycles) }
    expect of_dance(dance, 400 * beat + 100) == expected
    dance = dance.after_beat(pulse) else dance
  }
}
