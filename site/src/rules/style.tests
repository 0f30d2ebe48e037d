import ./samples { fanned_bows, stomps }

test "style follows the applause" {
  var memory = Memory()
  expect favorites(memory).is_empty() and share_of(memory, :feet) == 0
  for move in [fanned_bows, stomps, stomps, stomps, stomps] { memory.applaud(move) }
  expect favorites(memory) == [:stomp, :bow, :fan]
  expect Part.all.map(part => share_of(memory, part)) == [17, 67, 17, 0]
}
