import ./samples { ballot, proposal }

test "only a ballot below the promised one is rejected" {
  var acceptor = Acceptor()
  _ = acceptor.vote(3, :prepare(ballot(2), 0))
  expect acceptor.rejection(ballot(1, 7))
    == Rejection { refused: ballot(1, 7), promised: ballot(2) }
  expect acceptor.rejection(ballot(2)) is none
  expect acceptor.rejection(ballot(2, 1)) is none
}

test "a vote is also a promise" {
  var acceptor = Acceptor()
  expect acceptor.vote(3, :accept(proposal(4, 0, "fast"))).voters == [3]
  expect acceptor.rejection(ballot(3)) is not none
}

test "a promise reports the latest vote in each slot that was asked about" {
  var acceptor = Acceptor()
  for vote in [proposal(1, 0, "a"), proposal(1, 1, "b"), proposal(1, 2, "c"), proposal(2, 1, "d")] {
    _ = acceptor.vote(3, :accept(vote))
  }

  promise = acceptor.vote(3, :prepare(ballot(3), 1))
  expect promise.earlier_votes == [proposal(2, 1, "d"), proposal(1, 2, "c")]
}
