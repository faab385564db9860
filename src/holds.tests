// Tower 1 has had a request, which left 100s queued on its route.
fn overloaded() -> Holds {
  var holds = Holds(2)
  holds.put_off_repeat(1, until: 10s)
  holds.leave_out_if_overloaded(Timing {}, 1, backlog: 100s, now: 0s)
  holds
}

test "an overloaded tower still gets repeats of the open request, but new ones wait" {
  var holds = overloaded()
  expect holds.is_held(1, 9s) and not holds.is_held(1, 10s)
  holds.begin_request()
  expect holds.is_held(1, 199s) and not holds.is_held(1, 200s) and not holds.is_held(0, 20s)
}

test "a vote lets new requests through, and leaves a repeat waiting" {
  var holds = overloaded()
  holds.note_vote(1)
  expect holds.is_held(1, 9s)
  holds.begin_request()
  expect not holds.is_held(1, 9s)
}

test "a tower is left out only if over 16 election times are queued" {
  backlog = each(64s, 64s + 1us)
  var holds = Holds(2)
  holds.leave_out_if_overloaded(Timing {}, 1, backlog, 0s)
  holds.begin_request()
  expect holds.is_held(1, 1s) == (backlog > 64s)
}

test "a majority doesn't wait for the towers that it can do without" {
  (tower_count, wait) = each((4, 19s), (5, 9s), (7, 0s))
  var holds = Holds(tower_count)
  for tower in 1..4 { holds.put_off_repeat(tower, until: tower * 10s) }
  expect holds.time_until_majority(1s) == wait
}
