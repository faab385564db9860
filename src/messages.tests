import ./samples { ballot, proposal, votes }

test "the number orders ballots, and the leader breaks a tie" {
  expect no_ballot < ballot(1, 0) < ballot(1, 9) < ballot(2, 0)
}

test "a bundle is far smaller than its votes sent one by one" {
  single = Message.votes(votes(0, [1])).wire_bytes()
  expect single > header_bytes
  expect Message.votes(votes(0, [1, 2, 3, 4, 5, 6, 7, 8])).wire_bytes() < 2 * single
}

test "a long message pays for a header on each packet" {
  message = Message.ask(:accept(proposal(1, 0, "x".repeat(3000))), [])
  expect message.wire_bytes() == bytes.encode(message).size + 3 * 28
}
