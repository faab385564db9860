// Gathers members' votes into bundles for the leader. Rejections never come here, so they never
// wait.
import ./history { History }
import ./messages { Bundle, Proposal, Round, TowerId }
import ./plan { Replies }

part proofs/relay

// One round's votes that haven't been sent yet, and the members that haven't been heard from.
pub data Gathering { unsent: Bundle, missing: List<TowerId>, deadline: Duration }

pub type Relay {
  wait: Duration,
  pub readonly replies: Replies,
  pub readonly gatherings: List<Gathering>,
}
  // Requests for one round share a reply, for as long as it's owed.
  claim every round: Round { @replies_owed(round) <= 1 }

pub fn Relay.new(wait: Duration, replies: Replies) -> Relay {
  Relay { wait, replies, gatherings: [] }
}

// Starts waiting for members, with the relay's own vote in hand. A tower may be asked to relay one
// round twice, by a retry or for two groups, and then it waits for both lists.
pub fn Relay.open(edit self, own_vote: Bundle, members: [TowerId], now: Duration) {
  claim every round: Round {
    @replies_owed(round) == if round == own_vote.round { 1 } else { (old self).replies_owed(round) }
  }

  claim every history: History {
    if (old self).is_true_to(history) and history.backs_bundle(own_vote) { @is_true_to(history) }
  }

  if edit @gatherings.first_where(each => each.unsent.round == own_vote.round) is some(gathering) {
    merge(edit gathering.unsent, own_vote)
    for member in members { gathering.missing.push_unique(member) }
  } else {
    @gatherings.push(Gathering { unsent: own_vote, missing: copy members, deadline: now + @wait })
  }
}

// Returns a bundle to send if these are the round's last votes. If the relay no longer waits,
// it passes them on alone, or drops them if it only replies once.
pub fn Relay.collect(edit self, votes: Bundle) -> Bundle? {
  claim every round: Round {
    if @replies == :one {
      (old self).replies_owed(round) - @replies_owed(round)
        == if result is some(bundle) and bundle.round == round { 1 } else { 0 }
    }
  }

  claim every history: History {
    if (old self).is_true_to(history) and history.backs_bundle(votes) {
      @is_true_to(history) and if result is some(bundle) { history.backs_bundle(bundle) }
    }
  }

  at = @gatherings.find_where(each => each.unsent.round == votes.round) else {
    return if @replies == :many { votes } else { none }
  }

  edit gathering = @gatherings[at]
  merge(edit gathering.unsent, votes)
  gathering.missing.retain(member => not votes.voters.has(member))
  if gathering.missing.is_empty() { @gatherings.remove(at).unsent } else { none }
}

// Returns the partial bundles that have waited long enough. A relay that only replies once is then
// done with their rounds. Otherwise stragglers get another wait, so that they share a bundle too,
// and the relay gives up on a round after a wait that brought no votes.
pub fn Relay.flush(edit self, now: Duration) -> List<Bundle> {
  claim every round: Round {
    if @replies == :one {
      (old self).replies_owed(round) - @replies_owed(round)
        == result.count(bundle => bundle.round == round)
    }
  }

  claim if @replies == :one {
    every gathering in @gatherings { now < gathering.deadline }
  }

  claim every history: History {
    if (old self).is_true_to(history) {
      @is_true_to(history) and every bundle in result { history.backs_bundle(bundle) }
    }
  }

  if @replies == :one {
    proof each_is_due_or_waits(@gatherings, now)
    due = @gatherings.filter(each => each.deadline <= now).map(each => each.unsent)
    @gatherings.retain(each => now < each.deadline)
    return due
  }

  @gatherings.retain(each => now < each.deadline or not each.unsent.voters.is_empty())
  var partial = List<Bundle>()
  for edit gathering in @gatherings {
    if now < gathering.deadline { continue }
    partial.push(gathering.unsent)
    gathering.unsent = Bundle { round: gathering.unsent.round, voters: [] }
    gathering.deadline = now + @wait
  }

  partial
}

pub fn Relay.next_deadline(self) -> Duration? {
  @gatherings.min_by(each => each.deadline)?.deadline
}

fn merge(edit bundle: Bundle, other: Bundle) {
  claim bundle.round == old bundle.round
  claim every voter: TowerId {
    bundle.voters.has(voter) == ((old bundle.voters).has(voter) or other.voters.has(voter))
  }

  claim every vote: Proposal {
    bundle.earlier_votes.has(vote)
      == ((old bundle.earlier_votes).has(vote) or other.earlier_votes.has(vote))
  }

  claim every history: History {
    if history.backs_bundle(old bundle)
        and history.backs_bundle(other)
        and other.round == bundle.round {
      history.backs_bundle(bundle)
    }
  }

  for voter in other.voters { bundle.voters.push_unique(voter) }
  for vote in other.earlier_votes { bundle.earlier_votes.push_unique(vote) }
}

pub spec fn Relay.replies_owed(self, round: Round) -> Int {
  @gatherings.count(each => each.unsent.round == round)
}

// The relay holds only votes that were really cast.
pub spec fn Relay.is_true_to(self, history: History) -> Bool {
  every gathering in @gatherings { history.backs_bundle(gathering.unsent) }
}
