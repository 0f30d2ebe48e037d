import ./samples { fanned_bows, stomps, twirl_and_hop }

fn inventions(memory: Memory) -> List<Move> {
  var rng = random.new(1)
  List.filled_by(200, _ => invent(memory, 500, edit rng))
}

fn count_using(moves: [Move], is_wanted: fn(Gesture) -> Bool) -> Int {
  moves.count(move => move.gestures().any(is_wanted))
}

test "an invention suits the tempo" (seed: u16, period: Period) {
  var rng = random.new(seed), memory = Memory()
  memory.applaud(twirl_and_hop)
  _ = memory.nap()
  expect invent(memory, period, edit rng).fits(period)
}

test "inventions seldom repeat" { expect Set.of(inventions(Memory())).size > 190 }

test "applause makes a gesture more common, without crowding out the rest" {
  var memory = Memory()
  before = count_using(inventions(memory), gesture => gesture == :stomp)
  for _ in 0..8 { memory.applaud(stomps) }
  expect count_using(inventions(memory), gesture => gesture == :stomp) > 2 * before
  expect count_using(inventions(memory), gesture => gesture == :twirl) > 5
}

test "the wings join in once three moves have been learned" {
  var memory = Memory()
  for move in [stomps, fanned_bows, twirl_and_hop] { memory.applaud(move) }
  _ = memory.nap()
  expect count_using(inventions(memory), gesture => gesture.part == :wings) == 0
  _ = memory.nap()
  expect count_using(inventions(memory), gesture => gesture.part == :wings) > 40
}
