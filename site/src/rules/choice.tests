import ./samples { fanned_bows, knowing, stomps, twirl_and_hop }

// Of 200 choices by a bird that knows three moves, how many are this one.
fn times_chosen(move: Move, recent: [Move], occasion: Occasion, period: Period) -> Int {
  var rng = random.new(3), boredom = Boredom()
  for danced in recent { boredom.note(danced) }
  memory = knowing([stomps, fanned_bows, twirl_and_hop])
  choices = List.filled_by(200, _ => choose(memory, boredom, occasion, period, none, edit rng))
  expect not choices.has(groove())
  choices.count(chosen => chosen == move)
}

test "a show is mostly repertoire, and a jam is mostly experiments" {
  known = [stomps, fanned_bows, twirl_and_hop]
  expect known.sum(move => times_chosen(move, [], :show, 500)) is 150..=185
  expect known.sum(move => times_chosen(move, [], :jam, 500)) is 60..=99
}

test "a count that suits none of its moves doesn't keep the bird from its repertoire" {
  (bar, memory) = (each(none, some(Bar(3)), 4), knowing([stomps, fanned_bows]))
  var rng = random.new(3)
  choices = List.filled_by(200, _ => choose(memory, Boredom(), :show, 500, bar, edit rng))
  expect choices.count(move => memory.has_learned(move)) is 165..=190
}

test "a move is left out of a tune that's too fast for it" {
  expect times_chosen(twirl_and_hop, [], :show, 450) > 30
  expect times_chosen(twirl_and_hop, [], :show, 449) == 0
}

test "each repeat makes a move less likely, until it's refused" {
  counts =
    [0, 1, 2, 3].map(repeats => times_chosen(stomps, List.filled(repeats, stomps), :show, 500))
  expect counts[0] > counts[1] > counts[2] > counts[3] and counts[3] == 0
}

test "boredom wears off as other moves are danced" {
  var boredom = Boredom()
  for move in List.filled(3, stomps) + List.filled(5, fanned_bows) { boredom.note(move) }
  expect boredom.is_bored_of(stomps)
  boredom.note(fanned_bows)
  expect not boredom.is_bored_of(stomps)
}
