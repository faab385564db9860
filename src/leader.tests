import ./messages { Round, TowerId }
import ./samples { ballot, batch, proposal, votes }

fn promises(number: Size, voters: [TowerId], earlier_votes: [Proposal] = []) -> Bundle {
  round = Round { phase: :prepare, ballot: ballot(number), slot: 0 }
  Bundle { round, voters: copy voters, earlier_votes: copy earlier_votes }
}

// The leader of five towers, which has proposed "a" for slot 0.
fn proposing() -> Leader {
  var leader = Leader(5, ballot(1), 0)
  expect leader.count(promises(1, [0, 1, 2])).decision == :elected
  leader.propose(batch("a"))
  leader
}

test "two relays that carry the same two votes don't make a majority of five" {
  var leader = proposing()
  expect leader.count(votes(0, [1, 2])) == Count {}
  expect leader.count(votes(0, [2, 1])) == Count { repeats: 2 }
  expect leader.count(votes(0, [4])).decision == :committed(proposal(1, 0, "a"))
  expect leader.is_idle() and leader.slot == 1
}

test "votes for another slot, ballot or phase don't count" {
  var leader = proposing()
  all = votes(0, [0, 1, 2, 3, 4])
  round = each(
    Round { ..all.round, slot: 1 },
    Round { ..all.round, ballot: ballot(2) },
    Round { ..all.round, phase: :prepare },
  )
  expect leader.count(Bundle { ..all, round }) == Count {}
  expect not leader.votes().has_voted[3]
}

test "a new leader finishes the highest earlier proposal before its own" {
  var leader = Leader(3, ballot(4), 0)
  _ = leader.count(promises(4, [0], [proposal(1, 0, "old"), proposal(3, 0, "new")]))
  expect not leader.is_elected()
  _ = leader.count(promises(4, [1], [proposal(2, 0, "older")]))
  leader.propose(batch("mine"))
  expect leader.request() == :accept(proposal(4, 0, "new"))

  round = Round { phase: :accept, ballot: ballot(4), slot: 0 }
  _ = leader.count(Bundle { round, voters: [0, 1] })
  leader.propose(batch("mine"))
  expect leader.request() == :accept(proposal(4, 1, "mine"))
}

test "a promise that's repeated through a long campaign is kept once" {
  var leader = Leader(5, ballot(2), 0)
  round = Round { phase: :prepare, ballot: ballot(2), slot: 0 }
  promise = Bundle { round, voters: [1], earlier_votes: [proposal(1, 0, "a")] }
  _ = leader.count(promise)
  once = copy leader
  _ = leader.count(promise)
  expect leader == once
}
