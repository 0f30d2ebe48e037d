import ./samples { fanned_bows, stomps, twirl_and_hop }

test "a move is named for its first two gestures" {
  expect usual_name(stomps) == "Outback Stomp"
  expect usual_name(fanned_bows) == "Sunday Royal Bow"
}

expect describe(twirl_and_hop) == "twirls, then hops with crest quivers"
