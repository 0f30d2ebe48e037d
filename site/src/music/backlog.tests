const boom = Note { voice: :kick, at: 0 }
const tak = Note { voice: :snare, at: 0 }

test "a note waits for a second, and is given up once" {
  (now, notes) = each((1000, List.filled(1, boom)), (1001, []))
  var backlog = Backlog()
  backlog.add(boom, 0)
  expect backlog.is_waiting(now) == not notes.is_empty()
  expect backlog.release(now) == notes and backlog.release(now).is_empty()
}

test "a later note takes an earlier one's place, unless they were struck together" {
  var backlog = Backlog()
  gap = each(50, 51)
  backlog.add(boom, 0)
  backlog.add(tak, gap)
  expect backlog.release(100) == if gap == 50 { [boom, tak] } else { [tak] }
}

test "a finger that's still down when another wakes the audio has its drum as it lifts, and once" {
  var backlog = Backlog()
  backlog.add(boom, 0)
  backlog.add(tak, 3000)
  backlog.ask_again(:snare, 3100)
  expect backlog.release(3110) == [tak]
  backlog.ask_again(:kick, 4000)
  expect backlog.release(4000) == [boom]
  backlog.ask_again(:kick, 4100)
  expect backlog.release(4100).is_empty()
}

test "a drum that was refused as its finger lifted doesn't sound when a second finger lifts" {
  var backlog = Backlog()
  backlog.add(boom, 0)
  backlog.add(tak, 100)
  backlog.ask_again(:kick, 200)
  backlog.ask_again(:snare, 500)
  expect backlog.release(510) == [tak]
}
