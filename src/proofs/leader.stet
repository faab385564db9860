part of leader

// Whatever is true of each tower in a tally's majority is true of a majority of all towers.
proof fn majority_of(tally: Tally, holds: fn(Int) -> Bool) {
  require tally.has_majority(),
    every tower, has_voted in tally.has_voted {
      if has_voted { holds(tower) }
    }

  claim 2 * range_list(0, tally.has_voted.size).count(holds) > tally.has_voted.size

  prove every size in 0..=tally.has_voted.size {
    tally.has_voted[..size].count(voted => voted) <= range_list(0, size).count(holds)
  }
}

proof fn majority_wins(tally: Tally, history: History, ballot: Ballot, slot: Slot) {
  require tally.has_majority(), all_voted(tally, history, ballot, slot)
  claim history.is_won(ballot, slot)

  majority_of(tally, tower => history.has_voted(tower, ballot, slot))
}

// The towers that elected the leader passed over every ballot above the ones that they reported.
proof fn unreported_is_lost(leader: Leader, history: History, lower: Ballot) {
  require leader.is_idle(), leader.is_true_to(history), lower < leader.ballot
  require every vote in leader.earlier_votes {
    if vote.slot == leader.slot { vote.ballot < lower }
  }

  claim history.is_lost(lower, leader.slot)

  majority_of(leader.promises, tower => history.has_passed_over(tower, lower, leader.slot))
}

proof fn proposing_is_sound(leader: Leader, history: History, proposal: Proposal) {
  require leader.is_idle(), leader.is_true_to(history), history.is_sound()
  require proposal.ballot == leader.ballot, proposal.slot == leader.slot
  require if leader.inherited() is some(vote) { proposal.batch == vote.batch }
  claim history.with_proposal(proposal).is_sound()

  spec later = history.with_proposal(proposal)
  prove every lower: Ballot {
    if lower < leader.ballot and not (leader.inherited() is some(vote) and vote.ballot >= lower) {
      history.is_lost(lower, leader.slot)
    }
  } by {
    unreported_is_lost(leader, history, lower)
  }

  prove if leader.inherited() is some(vote) { history.is_safe(vote) }
  prove every each in later.proposals { later.is_safe(each) } by {
    safety_lasts(history, later, each)
  }
}
