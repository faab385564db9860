test "a vote that arrives through two relays counts once" {
  var tally = Tally(5)
  expect tally.add([1, 2]) == 0
  expect tally.add([2, 1, 1]) == 3
  expect tally.count == 2 and not tally.has_majority()
  expect tally.add([2, 4]) == 1
  expect tally.has_majority()
}

fn votes_needed(tower_count: Size) -> Int {
  var tally = Tally(tower_count)
  while not tally.has_majority() { _ = tally.add([tally.count]) }
  tally.count
}

test votes_needed {
  1  => 1
  2  => 2
  3  => 2
  4  => 3
  25 => 13
}
