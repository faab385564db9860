import ./messages { Round }
import ./samples { ballot, proposal, votes }

// Tower 1, which has voted in slot 0 and waits 100 ms for towers 2, 3 and 4.
fn waiting_relay(replies: Replies) -> Relay {
  var relay = Relay(100ms, replies)
  relay.open(votes(0, [1]), [2, 3, 4], 0s)
  relay
}

test "the last vote sends one bundle at once" {
  var relay = waiting_relay(each(Replies.all))
  for voter in [2, 2, 4] { expect relay.collect(votes(0, [voter])) is none }
  expect relay.collect(votes(0, [3])) == votes(0, [1, 2, 4, 3])
  expect relay.next_deadline() is none
}

test "slow members get a partial bundle, and then share another" {
  var relay = waiting_relay(:many)
  expect relay.collect(votes(0, [2])) is none
  expect relay.flush(99ms).is_empty()
  expect relay.flush(100ms) == [votes(0, [1, 2])]
  expect relay.collect(votes(0, [3])) is none
  expect relay.collect(votes(0, [4])) == votes(0, [3, 4])
}

test "a vote that comes after the relay gave up is passed on alone" {
  var relay = waiting_relay(:many)
  expect relay.flush(100ms) == [votes(0, [1])]
  expect relay.flush(200ms).is_empty() and relay.next_deadline() is none
  expect relay.collect(votes(0, [4])) == votes(0, [4])
}

test "a relay that replies once drops the votes that come after its bundle" {
  var relay = waiting_relay(:one)
  expect relay.collect(votes(0, [2])) is none
  expect relay.flush(99ms).is_empty()
  expect relay.flush(100ms) == [votes(0, [1, 2])] and relay.next_deadline() is none
  for voter in [3, 4] { expect relay.collect(votes(0, [voter])) is none }
  expect relay.flush(1h).is_empty()
}

test "a request that comes during the wait shares its one reply, and doesn't put it off" {
  var relay = waiting_relay(:one)
  relay.open(votes(0, [1]), [5], 99ms)
  expect relay.collect(votes(0, [5])) is none
  expect relay.flush(100ms) == [votes(0, [1, 5])] and relay.flush(1h).is_empty()
}

test "a request that comes after the reply gets its own, with the votes of the new wait" {
  var relay = waiting_relay(:one)
  expect relay.flush(100ms) == [votes(0, [1])]
  expect relay.collect(votes(0, [2])) is none
  relay.open(votes(0, [1]), [4], 150ms)
  expect relay.collect(votes(0, [3])) is none and relay.flush(249ms).is_empty()
  expect relay.collect(votes(0, [4])) == votes(0, [1, 3, 4])
}

test "a relay for two groups waits for both" {
  var relay = waiting_relay(each(Replies.all))
  relay.open(votes(0, [1]), [4, 5], 1ms)
  expect relay.collect(votes(0, [2, 3, 4])) is none
  expect relay.collect(votes(0, [5])) == votes(0, [1, 2, 3, 4, 5])
}

test "a bundle of promises keeps one copy of each earlier vote" {
  round = Round { phase: :prepare, ballot: ballot(3), slot: 0 }
  (first, second) = (proposal(1, 0, "a"), proposal(2, 0, "b"))
  var relay = Relay(100ms, each(Replies.all))
  relay.open(Bundle { round, voters: [1], earlier_votes: [first] }, [2], 0s)
  expect relay.collect(Bundle { round, voters: [2], earlier_votes: [second, first] })
    == Bundle { round, voters: [1, 2], earlier_votes: [first, second] }
}

type Few = Int where 0 <= it <= 3
type Step = open(slot: Few, members: List<Few>) | vote(slot: Few, voter: Few) | wait

fn pairs(bundles: [Bundle]) -> Set<(Int, Int)> {
  var found = Set<(Int, Int)>()
  for bundle in bundles {
    for voter in bundle.voters { found.add((bundle.round.slot, voter)) }
  }

  found
}

test "no vote is lost, made up or moved to another round" (steps: List<Step>) {
  var relay = Relay(100ms, :many), now = 0s, heard = List<Bundle>(), sent = List<Bundle>()
  for step in steps {
    match step {
      :open(slot, members) => {
        heard.push(votes(slot, [9]))
        relay.open(votes(slot, [9]), members.map(member => TowerId(member)), now)
      }
      :vote(slot, voter) => {
        heard.push(votes(slot, [voter]))
        if relay.collect(votes(slot, [voter])) is some(bundle) { sent.push(bundle) }
      }
      :wait => {
        now += 60ms
        sent.append(relay.flush(now))
      }
    }
  }

  sent.append(relay.flush(now + 100ms))
  expect pairs(sent) == pairs(heard)
}

// A request that hasn't had its reply, with those that share it.
data OpenRequest { slot: Int, until: Duration, asked: List<Int>, heard: List<Int> }

test "a relay that replies once does so at its last vote or its deadline, with the votes till then" (
  steps: List<Step>,
) {
  var relay = Relay(100ms, :one), now = 0s, model = List<OpenRequest>()
  for step in steps {
    var sent = List<Bundle>(), is_vote_for: Int? = none
    match step {
      :open(slot, members) => {
        relay.open(votes(slot, [9]), members.map(member => TowerId(member)), now)
        if not model.any(each => each.slot == slot) {
          model.push(OpenRequest { slot, until: now + 100ms, asked: [], heard: [9] })
        }

        for edit each in model {
          if each.slot == slot { each.asked.extend(members.map(member => Int(member))) }
        }
      }
      :vote(slot, voter) => {
        if relay.collect(votes(slot, [voter])) is some(bundle) { sent.push(bundle) }
        is_vote_for = slot
        for edit each in model {
          if each.slot != slot { continue }
          each.heard.push_unique(voter)
          each.asked.retain(member => member != voter)
        }
      }
      :wait => {
        now += 50ms
        sent = relay.flush(now)
      }
    }

    ended = model.filter(
      each => each.until <= now or (is_vote_for == each.slot and each.asked.is_empty())
    )
    expect sent == ended.map(each => votes(each.slot, each.heard.map(voter => TowerId(voter))))
    model.retain(each => not ended.has(each))
  }
}
