test "a bow is deepest on the beat, and a hop lands on it" {
  expect of_gesture(:bow, 1.0).head_y > 70.0 and of_gesture(:bow, 0.5).head_y < 0.0
  expect of_gesture(:hop, 1.0).left_foot_y.abs() < 0.01
    and of_gesture(:hop, 0.5).left_foot_y < -50.0
}

test "no foot ever goes through the branch" (gesture: Gesture, hundredths: u8) {
  pose = of_gesture(gesture, F64(hundredths) / 100.0)
  expect pose.left_foot_y <= 0.0 and pose.right_foot_y <= 0.0
}
