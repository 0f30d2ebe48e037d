import ./samples { fanned_bows, stomps, twirl_and_hop }

test "a move is named for its first two gestures" {
  expect name_of(stomps) == "Outback Stomp"
  expect name_of(fanned_bows) == "Sunday Royal Bow"
}

expect describe(twirl_and_hop) == "twirls, then hops with crest quivers"
