import ./samples { batch, proposal }

test "batches are learned once, in order and with no gaps" {
  var ledger = Ledger()
  ledger.learn(1, batch("too early"))
  ledger.learn_entries(0, [batch("a"), batch("b")])
  ledger.learn_entries(1, [batch("b"), batch("c")])
  expect ledger.changes().map(change => change.setting) == ["a", "b", "c"]
  expect ledger.change_count == 3
  expect ledger.settings().get("ann") == "c"
}

test "a proposal commits the earlier votes under its own ballot, and no others" {
  var acceptor = Acceptor(), ledger = Ledger()
  for vote in [proposal(1, 1, "stale"), proposal(2, 0, "a"), proposal(2, 2, "c")] {
    _ = acceptor.vote(3, :accept(vote))
  }

  ledger.learn_from_votes(acceptor, proposal(2, 0, "a"))
  expect ledger.batches.is_empty()
  ledger.learn_from_votes(acceptor, proposal(2, 3, "d"))
  expect ledger.batches == [batch("a")]
}

test "entries are handed out a few at a time" {
  var ledger = Ledger()
  for slot in 0..10 { ledger.learn(slot, batch("{slot}")) }
  expect ledger.entries_from(0).size == 8
  expect ledger.entries_from(8) == [batch("8"), batch("9")]
  expect ledger.entries_from(each(10, 11)).is_empty()
}
