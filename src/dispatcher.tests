import ./messages { Message }
import ./network { Link }
import ./samples { ballot, plan_over, plan_without_links, proposal, routes_over }

const prepare = Request.prepare(ballot(1), 0)
const timeout = 4s

fn two_groups() -> Plan {
  plan_without_links([1, 9, 1, 1, 1, 1, 1], [[0, 1, 2, 3], [4, 5, 6]])
}

test "a retry goes through a new relay, and the next one goes direct" {
  plan = two_groups()
  var heard = Tally(7)
  var dispatcher = Dispatcher(plan, 0, stuck_for: 0s, now: 0s)
  var notes = List<Note>()
  expect dispatcher.next_try(plan, prepare, heard, timeout, 0s, edit notes) == [
    Assignment { relay: 1, members: [2, 3] },
    Assignment { relay: 4, members: [5, 6] },
    Assignment { relay: 0 },
  ]

  promises = Bundle { round: prepare.round(), voters: [0, 4, 5] }
  _ = heard.add(promises.voters)
  dispatcher.heard_from(plan, 4, promises, 100ms)
  expect dispatcher.next_try(plan, prepare, heard, timeout, 500ms, edit notes)
    == [Assignment { relay: 2, members: [1, 3] }, Assignment { relay: 6 }]
  expect notes == [:retried, :bypassed(1)]

  expect dispatcher.next_try(plan, prepare, heard, timeout, 1.5s, edit notes)
    == [1, 2, 3, 6].map(relay => Assignment { relay })

  // Much later, those who have voted are reminded that the leader is there.
  expect dispatcher.next_try(plan, prepare, heard, timeout, 31s, edit notes).size == 4
  expect dispatcher.next_try(plan, prepare, heard, timeout, 32s, edit notes)
    == List.filled_by(7, relay => Assignment { relay })
}

test "waits double up to half the election timeout, and follow how long a round takes" {
  (plan, heard) = (two_groups(), Tally(7))
  var dispatcher = Dispatcher(plan, 0, stuck_for: 0s, now: 0s), notes = List<Note>()
  for deadline in [500ms, 1.5s, 3.5s, 5.5s] {
    _ = dispatcher.next_try(plan, prepare, heard, timeout, dispatcher.deadline(), edit notes)
    expect dispatcher.deadline() == deadline
  }

  dispatcher.finish(plan.timing, 5s)
  for (took, wait) in [(400ms, 800ms), (10ms, 500ms)] {
    _ = dispatcher.next_try(plan, prepare, heard, timeout, 6s, edit notes)
    dispatcher.finish(plan.timing, 6s + took)
    var next = copy dispatcher
    _ = next.next_try(plan, prepare, heard, timeout, 7s, edit notes)
    expect next.deadline() == 7s + wait
  }
}

// When the first retry is due, if tower 1 relays for 2 and 3, and tower 4 for 5 and 6.
fn first_deadline(links: [Link]) -> Duration {
  plan = Plan { ..two_groups(), routes: routes_over(7, links) }
  var dispatcher = Dispatcher(plan, 0, stuck_for: 0s, now: 0s), notes = List<Note>()
  _ = dispatcher.next_try(plan, prepare, Tally(7), timeout, 0s, edit notes)
  dispatcher.deadline()
}

fn ask_bytes(members: [TowerId]) -> Int { Message.ask(prepare, members).wire_bytes() }

// At 8kbit a byte takes 1 ms. The leader's request to itself crosses no link.
test "the wait for a retry starts once the narrow link has had time to carry its share" {
  (narrow, share) = each((0, 2 * ask_bytes([2, 3])), (1, 2 * ask_bytes([])), (3, ask_bytes([5, 6])))
  links = List.filled_by(6, at => Link {
    first: [0, 1, 2, 1, 4, 4][at],
    second: at + 1,
    rate: if at == narrow { 8000 } else { 1_000_000_000 },
    delay: 0s,
  })

  expect first_deadline(links).ms() == share + 500
}

// The first request takes its link over 100s, which is more than 16 election times.
test "a tower whose link is far behind is left out of the next request, unless it votes first" {
  plan = plan_over(2, [Link { first: 0, second: 1, rate: 3, delay: 0s }])
  var dispatcher = Dispatcher(plan, 0, stuck_for: 0s, now: 0s), notes = List<Note>()
  _ = dispatcher.next_try(plan, prepare, Tally(2), timeout, 0s, edit notes)
  (has_voted, now, is_asked) = each((true, 150s, true), (false, 150s, false), (false, 5m, true))
  if has_voted {
    dispatcher.heard_from(plan, 1, Bundle { round: prepare.round(), voters: [1] }, now)
  }

  dispatcher.finish(plan.timing, now)
  asked =
    dispatcher.next_try(plan, :accept(proposal(1, 0, "fast")), Tally(2), timeout, now, edit notes)
  expect asked.has(Assignment { relay: 1 }) == is_asked
}
