import ./messages { Message }
import ./network { Link }
import ./plan { Replies, Timing }
import ./samples { ballot, batch, plan_over, plan_without_links, proposal, votes }

fn one_of_five(id: TowerId, relay_replies: Replies = :many) -> Tower {
  plan = Plan { ..plan_without_links([1, 1, 1, 1, 1], [[0], [1, 2, 3, 4]]), relay_replies }
  Tower(id, Frozen.of(plan))
}

// What the tower sends in reply, and to whom.
fn Tower.hear(
  edit self,
  from: TowerId,
  message: Message,
  now: Duration = 0s,
) -> List<(TowerId, Message)> {
  @receive(Envelope { from, to: @id, message }, now).envelopes.map(sent => (sent.to, sent.message))
}

fn accept(slot: Slot) -> Request { :accept(proposal(1, slot, "{slot}")) }

// The request that the tower sends first, at this time.
fn Tower.next_request(edit self, now: Duration) -> Request {
  :ask(request, _) = @tick(batch(""), now).envelopes[0].message else panic("it sent no request")
  request
}

// Has a majority back the tower's poll, and returns the request that it then campaigns with.
fn Tower.win_poll(edit self, now: Duration) -> Request {
  round = @next_request(now).round()
  expect round.phase == :poll
  _ = @hear(1, :votes(Bundle { round, voters: [1, 2, 3] }), now)
  @next_request(now)
}

fn elected_leader() -> Tower {
  var tower = one_of_five(0)
  _ = tower.tick(batch("0"), 0s)
  round = Round { phase: :prepare, ballot: ballot(1), slot: 0 }
  _ = tower.hear(1, :votes(Bundle { round, voters: [1, 2, 3] }))
  tower
}

test "a leader sends a group one copy, and commits on a majority" {
  var tower = elected_leader()
  expect tower.tick(batch("0"), 0s).envelopes.map(sent => (sent.to, sent.message))
    == [(2, :ask(accept(0), [1, 3, 4])), (0, :ask(accept(0), []))]
  _ = tower.hear(2, :votes(votes(0, [2, 3])))
  expect tower.ledger.batches.is_empty()
  _ = tower.hear(0, :votes(votes(0, [0])))
  expect tower.ledger.batches == [batch("0")]
}

test "a relay forwards a proposal, and returns one bundle" {
  var tower = one_of_five(1)
  expect tower.hear(0, :ask(accept(0), [2, 3]))
    == [(2, :ask(accept(0), [])), (3, :ask(accept(0), []))]
  expect tower.hear(3, :votes(votes(0, [3]))).is_empty()
  expect tower.hear(2, :votes(votes(0, [2]))) == [(0, :votes(votes(0, [1, 3, 2])))]
}

test "a relay that replies once does so in every kind of round, and after a crash" {
  var tower = one_of_five(1, :one)
  request = each(Request.poll(ballot(1), 0), Request.prepare(ballot(1), 0), accept(0))
  late = Message.votes(Bundle { round: request.round(), voters: [3] })
  _ = tower.hear(0, :ask(request, [2, 3]))
  expect tower.tick(batch(""), 100ms).envelopes.map(sent => (sent.to, sent.message))
    == [(0, :votes(Bundle { round: request.round(), voters: [1] }))]
  expect tower.hear(3, late, 150ms).is_empty() and tower.tick(batch(""), 200ms).envelopes.is_empty()
  tower.restart(250ms)
  expect tower.hear(3, late, 300ms).is_empty()
}

test "a rejection is passed on while a relay waits, after it has answered, and after a crash" {
  var tower = one_of_five(1, each(Replies.all))
  rejection = Message.rejection(Rejection { refused: ballot(1), promised: ballot(7, 4) })
  _ = tower.hear(0, :ask(accept(0), [2, 3]))
  expect tower.hear(2, rejection) == [(0, rejection)]
  expect tower.tick(batch(""), 100ms).notes == [:sent_partial_bundle]
  expect tower.hear(3, rejection) == [(0, rejection)]
  tower.restart(1s)
  expect tower.hear(3, rejection) == [(0, rejection)]
}

test "a rejected leader steps down, and later campaigns above the rejection" {
  var tower = elected_leader()
  expect tower.hear(1, :rejection(Rejection { refused: ballot(1), promised: ballot(7, 4) }))
    .is_empty()
  expect tower.term is none
  expect tower.win_poll(tower.next_deadline()) == :prepare(ballot(8), 0)
}

test "a crash loses no promise, and no ballot is used twice" {
  var tower = elected_leader()
  tower.restart(0s)
  expect tower.win_poll(4s) == :prepare(ballot(2), 0)
  _ = tower.hear(3, :ask(:prepare(ballot(5, 3), 0), []))
  tower.restart(5s)
  expect tower.hear(1, :ask(accept(0), []))
    == [(1, :rejection(Rejection { refused: ballot(1), promised: ballot(5, 3) }))]
}

test "a crash loses the votes that a relay was holding" {
  var tower = one_of_five(1)
  _ = tower.hear(0, :ask(accept(0), [2, 3]))
  tower.restart(50ms)
  expect tower.tick(batch(""), 100ms).envelopes.is_empty()
}

test "a member fetches what it missed from its relay" {
  var tower = one_of_five(2)
  _ = tower.hear(1, :ask(accept(2), []))
  expect tower.hear(3, :ask(accept(3), []), 1s).has((3, :fetch(0)))
  expect tower.hear(3, :entries(0, [batch("0"), batch("1")]), 1s) == [(3, :fetch(2))]
  _ = tower.hear(4, :ask(accept(4), []), 1s)
  expect tower.hear(1, :fetch(2)) == [(1, :entries(2, [batch("2"), batch("3")]))]
}

test "a relay fetches from beyond the narrowest link, or else from the leader" {
  links = List.filled_by(4, at => Link {
    first: at,
    second: at + 1,
    rate: [9, 1, 9, 9][at] * 1_000_000,
    delay: 0s,
  })

  var tower = Tower(3, Frozen.of(plan_over(5, links)))
  _ = tower.hear(0, :ask(accept(2), [4]))
  expect tower.hear(0, :ask(accept(3), [4]), 1s).has((2, :fetch(0)))
  expect tower.hear(0, :ask(accept(4), [4]), 2s).has((0, :fetch(0)))
}

test "a candidate that's behind gets no promise, and waits its turn again once it has caught up" {
  var voter = one_of_five(2), candidate = one_of_five(0)
  _ = voter.hear(1, :entries(0, [batch("0")]))
  _ = candidate.tick(batch(""), 0s)
  expect voter.hear(0, :ask(:prepare(ballot(1), 0), [])).is_empty()
  _ = candidate.hear(1, :entries(0, [batch("0")]))
  expect candidate.tick(batch(""), 500ms) == Outbox { from: 0, notes: [:withdrew] }
  expect candidate.next_deadline() == 4.5s
  expect candidate.win_poll(4.5s) == :prepare(ballot(2), 1)
}

test "a leader doesn't make way for a candidate that's behind, but outranks it next time" {
  var tower = elected_leader()
  _ = tower.tick(batch("0"), 0s)
  _ = tower.hear(2, :votes(votes(0, [1, 2, 3])))
  expect tower.hear(4, :ask(:prepare(ballot(7, 4), 0), [])).is_empty() and tower.is_idle_leader()
  tower.restart(0s)
  expect tower.win_poll(4s) == :prepare(ballot(8), 1)
}

test "a leader makes way for a candidate that it promises" {
  var tower = elected_leader()
  expect tower.hear(4, :ask(:prepare(ballot(7, 4), 0), []))[0].1 is :votes(_)
  expect tower.term is none
}

test "a tower that has missed batches promises one that's as far behind only once the news is stale" {
  var tower = one_of_five(2)
  _ = tower.hear(1, :ask(accept(5), []), 1s)
  campaign = Message.ask(:prepare(ballot(2, 3), 0), [])
  expect tower.hear(3, campaign, 8.9s).is_empty()
  expect tower.hear(3, campaign, 9s)[0].1 is :votes(_)
}

test "a tower campaigns only once a majority has lately backed its poll" {
  var tower = one_of_five(1)
  poll = Request.poll(ballot(1, 1), 0)
  backing = Bundle { round: poll.round(), voters: [1, 2] }
  expect tower.next_request(5s) == poll
  _ = tower.hear(2, :votes(backing), 5s)
  _ = tower.hear(3, :votes(votes(0, [3, 4])), 5s)
  expect tower.next_request(9s) == poll
  _ = tower.hear(3, :votes(Bundle { ..backing, voters: [3, 4] }), 9s)
  expect tower.next_request(12s) == poll
  _ = tower.hear(2, :votes(backing), 12s)
  expect tower.next_deadline() == 12s and tower.next_request(12s) == :prepare(ballot(1, 1), 0)
}

test "a tower skips relays only if retries are too rare, and nothing has committed for 64s" {
  (relay_replies, retry, now) =
    (each(Replies.all), each(29_999ms, 30s), each(5s, 63_999ms, 64s, 1h))
  plan = Plan { ..one_of_five(1, relay_replies).plan, timing: Timing { retry } }
  var tower = Tower(1, Frozen.of(plan))
  asked = tower.tick(batch(""), now).envelopes.size
  expect asked == if retry == 30s and now >= 64s { 5 } else { 3 }
}

test "a tower polls afresh if its retry is further off than it would wait for any leader" {
  plan = Plan { ..one_of_five(1).plan, timing: Timing { retry: each(64s, 1h) } }
  var tower = Tower(1, Frozen.of(plan))
  expect tower.next_request(5s) == :poll(ballot(1, 1), 0) and tower.next_deadline() == 69s
  expect tower.tick(batch(""), 69s).notes[0]
    == if plan.timing.retry == 1h { :polled } else { :retried }
  expect tower.highest_ballot == ballot(1, 1)
}

test "a tower backs no poll while it hears its leader, and still votes for it after backing one" {
  var tower = one_of_five(2)
  _ = tower.hear(0, :ask(accept(0), []), 1s)
  poll = Message.ask(:poll(ballot(2, 3), 0), [])
  expect tower.hear(3, poll, 1999ms).is_empty()
  expect tower.hear(3, poll, 2s)[0].1 is :votes(_)
  expect tower.hear(0, :ask(accept(1), []), 2s) == [(0, :votes(votes(1, [2])))]
  expect tower.hear(3, poll, 9s).is_empty()  // The poller is now behind.
}

test "a tower gives up its poll for a higher one, and backs a lower one without doing so" {
  var tower = one_of_five(2)
  _ = tower.next_request(5s)
  expect tower.hear(1, :ask(:poll(ballot(1, 1), 0), []), 5s)[0].1 is :votes(_)
  expect tower.term is not none
  expect tower.hear(3, :ask(:poll(ballot(1, 3), 0), []), 5s)[0].1 is :votes(_)
  expect tower.term is none
}
