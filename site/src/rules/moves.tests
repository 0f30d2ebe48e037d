import ./samples { fanned_bows, stomps, twirl_and_hop }

test "a move lasts as long as its steps together" {
  expect twirl_and_hop.beats() == 3
  expect fanned_bows.beats() == 4
}

test "a move fits only if its slowest step does" {
  expect twirl_and_hop.fits(450) and not twirl_and_hop.fits(449)
  expect twirl_and_hop.top_tempo() == 133
  expect stomps.top_tempo() is none
}

test "the parts that a step leaves out keep time" {
  step = fanned_bows.steps[0]
  expect Part.all.map(part => step.gesture_of(part)) == [:bow, :tap, :fan, :shrug]
}

test "the top tempo is that of the shortest beat that fits" (move: Move) {
  var period: Period = shortest_period
  while not move.fits(period) { period += 1 }
  expect (move.top_tempo() else 200) == 60_000 / period
}
