import ./samples { fanned_bows, stomps, twirl_and_hop }

const noon = Moment.epoch() + 12h

fn after_applauding(moves: [Move]) -> Memory {
  var memory = Memory()
  memory.note_dancing(noon)
  for move in moves { memory.applaud(move) }
  memory
}

test "applause keeps an experiment, but it takes rest to learn it" {
  var memory = after_applauding([stomps, stomps])
  expect memory.practicing() == [stomps] and memory.cheers_for(stomps) == 2
  expect memory.repertoire().is_empty()
  expect memory.nap() == [stomps]
  expect memory.repertoire() == [stomps] and memory.practicing().is_empty()
}

test "a nap fixes the two most applauded tricks, and the older one wins a tie" {
  var memory = after_applauding([stomps, fanned_bows, twirl_and_hop, twirl_and_hop])
  expect memory.nap() == [twirl_and_hop, stomps]
  expect memory.practicing() == [fanned_bows]
}

test "half an hour away fixes everything, and starts one new visit" {
  var memory = after_applauding([stomps, fanned_bows, twirl_and_hop])
  expect memory.come_back(noon + 29m).is_empty() and memory.visit == 1
  expect memory.come_back(noon + 30m).size == 3 and memory.visit == 2
  expect memory.come_back(noon + 5h).is_empty() and memory.visit == 2
}

test "a clock that's been set back is no rest" {
  var memory = after_applauding([stomps])
  expect memory.come_back(noon - 5h).is_empty()
}

test "a memory reads back as it was saved" (moves: List<Move>) {
  var memory = after_applauding(moves)
  _ = memory.nap()
  expect json.decode<Memory>(json.encode(memory)) == memory
}

test "a saved move that isn't a whole number of beats is refused" {
  saved = json.encode(after_applauding([stomps]))
  beats = each("1.5", "0", "-4")
  expect json.try_decode<Memory>(saved.replace(`"beats":4`, "\"beats\":{beats}")) is none
}
