import ./samples { fanned_bows, knowing, practicing, stomps, twirl_and_hop, waltz_twirl }

fn inventions(memory: Memory) -> List<Move> {
  var rng = random.new(1)
  List.filled_by(200, _ => invent(memory, 500, none, edit rng))
}

fn count_using(moves: [Move], is_wanted: fn(Gesture) -> Bool) -> Int {
  moves.count(move => move.gestures().any(is_wanted))
}

test "an invention suits the tempo" (seed: u16, period: Period, bar: Bar?) {
  var rng = random.new(seed), memory = Memory()
  memory.applaud(twirl_and_hop)
  _ = memory.nap()
  expect invent(memory, period, bar, edit rng).fits(period)
}

test "inventions last whole bars, and have steps of three beats just in 3, even borrowed ones" {
  (bar, step_lengths, move_lengths) = each(
    (Bar(2), Set.of([1, 2, 4]), Set.of([4, 6, 8, 10, 12])),
    (3, Set.of([1, 2, 3]), Set.of([3, 6, 9])),
    (4, Set.of([1, 2, 4]), Set.of([4, 8, 12])),
  )
  period: Period = each(300, 417, 1200)
  memory = knowing([stomps, twirl_and_hop, waltz_twirl])
  var rng = random.new(1)
  moves = List.filled_by(200, _ => invent(memory, period, bar, edit rng))
  expect moves.all(move => move_lengths.has(move.beats()) and move.fits(period))

  // At the fastest tempo, so few gestures fit in one beat that there may be no such step.
  steps = Set.of(moves.flat_map(move => move.steps.map(step => Int(step.beats))))
  expect steps == step_lengths
    or (period == 300 and steps == Set.of([2, if bar == 3 { 3 } else { 4 }]))
  expect not moves.any(move => move.is_groove())
}

test "with no count, no step of three beats is invented" {
  moves = inventions(knowing([waltz_twirl]))
  expect moves.all(move => move.steps.all(step => step.beats != 3))
}

test "inventions seldom repeat" { expect Set.of(inventions(Memory())).size > 190 }

test "applause makes a gesture more common, without crowding out the rest" {
  var memory = Memory()
  before = count_using(inventions(memory), gesture => gesture == :stomp)
  for _ in 0..8 { memory.applaud(stomps) }
  expect count_using(inventions(memory), gesture => gesture == :stomp) > 2 * before
  expect count_using(inventions(memory), gesture => gesture == :twirl) > 5
}

test "the wings join in once three moves have been learned" {
  var memory = practicing([stomps, fanned_bows, twirl_and_hop])
  _ = memory.nap()
  expect count_using(inventions(memory), gesture => gesture.part == :wings) == 0
  _ = memory.nap()
  expect count_using(inventions(memory), gesture => gesture.part == :wings) > 40
}
