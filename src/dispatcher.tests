import ./messages { Round }
import ./samples { ballot }

// At the default rate, sending takes less than a microsecond.
fn two_groups(rate: Int = 10_000_000_000) -> Plan {
  Plan {
    capacities: [1, 9, 1, 1, 1, 1, 1].map(weight => weight * rate),
    groups: [[0, 1, 2, 3], [4, 5, 6]],
  }
}

test "a retry goes through a new relay, and the next one goes direct" {
  plan = two_groups()
  var leader = Leader(7, ballot(1), 0), dispatcher = Dispatcher(plan, 0s), notes = List<Note>()
  expect dispatcher.next_try(plan, leader, 0s, edit notes) == [
    Assignment { relay: 1, members: [2, 3] },
    Assignment { relay: 4, members: [5, 6] },
    Assignment { relay: 0 },
  ]

  round = Round { phase: :prepare, ballot: ballot(1), slot: 0 }
  promises = Bundle { round, voters: [0, 4, 5] }
  _ = leader.count(promises)
  dispatcher.heard_from(promises, 100ms)
  expect dispatcher.next_try(plan, leader, 500ms, edit notes)
    == [Assignment { relay: 2, members: [1, 3] }, Assignment { relay: 6 }]
  expect notes == [:retried, :bypassed(1)]

  expect dispatcher.next_try(plan, leader, 1.5s, edit notes)
    == [1, 2, 3, 6].map(relay => Assignment { relay })

  // Much later, those who have voted are reminded that the leader is there.
  expect dispatcher.next_try(plan, leader, 31s, edit notes).size == 4
  expect dispatcher.next_try(plan, leader, 32s, edit notes)
    == List.filled_by(7, relay => Assignment { relay })
}

test "waits double up to half the election timeout, and follow how long a round takes" {
  (plan, leader) = (two_groups(), Leader(7, ballot(1), 0))
  var dispatcher = Dispatcher(plan, 0s), notes = List<Note>()
  for deadline in [500ms, 1.5s, 3.5s, 5.5s] {
    _ = dispatcher.next_try(plan, leader, dispatcher.deadline, edit notes)
    expect dispatcher.deadline == deadline
  }

  dispatcher.finish(plan.timing, 5s)
  for (took, wait) in [(400ms, 800ms), (10ms, 500ms)] {
    _ = dispatcher.next_try(plan, leader, 6s, edit notes)
    dispatcher.finish(plan.timing, 6s + took)
    expect dispatcher.wait == wait
  }
}

// At 8kbit a byte takes 1 ms. The leader's request to itself crosses no link.
test "the wait for a retry starts once the uplink has had time to carry the request" {
  (plan, leader) = (two_groups(8000), Leader(7, ballot(1), 0))
  var dispatcher = Dispatcher(plan, 0s), notes = List<Note>()
  _ = dispatcher.next_try(plan, leader, 0s, edit notes)
  bytes = 2 * Message.ask(:prepare(ballot(1), 0), [2, 3]).wire_bytes()
  expect dispatcher.deadline == bytes * 1ms + 500ms
}
