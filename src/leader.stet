// How a tower wins a ballot and then commits batches under it, one slot at a time. Changes that
// arrive meanwhile wait for the next batch, so a leader never runs far ahead of its links.
import ./history { History, outcomes_last, safety_lasts }
import ./messages { Ballot, Batch, Bundle, Proposal, Request, Slot }
import ./tally { Tally }

part proofs/leader

pub data Pending { proposal: Proposal, votes: Tally }

pub type Leader {
  pub readonly ballot: Ballot,
  pub readonly slot: Slot,  // The first slot that this leader doesn't know to be committed.
  pub readonly promises: Tally,
  pub readonly earlier_votes: List<Proposal>,
  pub readonly pending: Pending?,
}
  claim if @pending is some(pending) { pending.proposal.slot == @slot }

pub type Decision = elected | committed(Proposal)

pub data Count { repeats: Int = 0, decision: Decision? = none }

pub fn Leader.new(tower_count: Size, ballot: Ballot, slot: Slot) -> Leader {
  Leader { ballot, slot, promises: Tally(tower_count), earlier_votes: [], pending: none }
}

pub fn Leader.is_elected(self) -> Bool { @promises.has_majority() }

pub fn Leader.is_idle(self) -> Bool { @is_elected() and @pending is none }

// The request that still needs a majority, if there is one.
pub fn Leader.request(self) -> Request? {
  if not @is_elected() { return :prepare(@ballot, @slot) }
  pending = try @pending
  :accept(pending.proposal)
}

// The votes so far on that request.
pub fn Leader.votes(self) -> read Tally {
  if @pending is some(pending) { pending.votes } else { @promises }
}

// An earlier leader may have committed a batch in this slot. If so, it's the one with the highest
// ballot that a majority reported.
pub fn Leader.inherited(self) -> Proposal? {
  claim if result is some(vote) { @earlier_votes.has(vote) and vote.slot == @slot }
  claim every vote in @earlier_votes {
    if vote.slot == @slot { result is some(highest) and highest.ballot >= vote.ballot }
  }

  @earlier_votes.filter(vote => vote.slot == @slot).max_by(vote => vote.ballot)
}

// Proposes `batch`, unless the slot has an inherited one.
pub fn Leader.propose(edit self, batch: Batch) {
  require @is_idle()
  claim @ballot == old @ballot and @slot == old @slot
  claim @pending is some(pending) and (old self).may_propose(pending.proposal, batch)
  claim @pending is some(pending)
    and pending.proposal.ballot == @ballot
    and every history: History {
      if history.is_sound() and (old self).is_true_to(history) {
        history.with_proposal(pending.proposal).is_sound()
          and @is_true_to(history.with_proposal(pending.proposal))
      }
    }

  safe_batch = if @inherited() is some(vote) { vote.batch } else { batch }
  proposal = Proposal { ballot: @ballot, slot: @slot, batch: safe_batch }
  prove every history: History {
    if history.is_sound() and @is_true_to(history) { history.with_proposal(proposal).is_sound() }
  } by {
    proposing_is_sound(self, history, proposal)
  }

  @pending = Pending { proposal, votes: Tally(@promises.has_voted.size) }
}

// Counts a bundle's votes if they're for the open request, and ignores any others.
pub fn Leader.count(edit self, bundle: Bundle) -> Count {
  claim @ballot == old @ballot
  claim if result.decision is some(:committed(proposal)) {
    proposal.slot == old @slot and @slot == old @slot + 1
  } else {
    @slot == old @slot
  }

  claim every history: History {
    if (old self).is_true_to(history) and history.backs_bundle(bundle) {
      @is_true_to(history)
        and if result.decision is some(:committed(proposal)) {
          history.is_committed(proposal.slot, proposal.batch)
        }
    }
  }

  request = @request() else return Count {}
  if bundle.round != request.round() { return Count {} }
  if @is_elected() { @count_votes(bundle) } else { @count_promises(bundle) }
}

fn Leader.count_promises(edit self, bundle: Bundle) -> Count {
  repeats = @promises.add(bundle.voters)
  add_new(edit @earlier_votes, bundle.earlier_votes)
  Count { repeats, decision: if @is_elected() { :elected } else { none } }
}

// A long campaign hears the same promises over and over.
fn add_new(edit kept: List<Proposal>, reported: [Proposal]) {
  claim every vote in old kept { kept.has(vote) }
  claim every vote in reported { kept.has(vote) }
  claim every vote in kept { (old kept).has(vote) or reported.has(vote) }

  for vote in reported { kept.push_unique(vote) }
}

fn Leader.count_votes(edit self, bundle: Bundle) -> Count {
  // A proposal commits as soon as more than half of the towers have been named, however often.
  claim if old @pending is some(was) {
    (result.decision is not none)
      == (2 * named_towers(was.votes, bundle) > was.votes.has_voted.size)
  }

  edit pending = @pending else panic("an elected leader's request is its pending proposal")
  spec before = pending.votes
  repeats = pending.votes.add(bundle.voters)
  prove every size in 0..=pending.votes.has_voted.size {
    pending.votes.has_voted[..size].count(voted => voted)
      == range_list(0, size).count(tower => before.has_voted[tower] or bundle.voters.has(tower))
  }

  if not pending.votes.has_majority() { return Count { repeats } }

  proposal = pending.proposal
  prove every history: History {
    if all_voted(pending.votes, history, @ballot, @slot) { history.is_won(@ballot, @slot) }
  } by {
    // The tally has a majority, and each tower in it really voted.
    majority_wins(pending.votes, history, @ballot, @slot)
  }

  @pending = none
  @slot += 1
  Count { repeats, decision: :committed(proposal) }
}

// A leader makes no batch up. It proposes the one that it's offered, or one that was voted for
// here.
pub spec fn Leader.may_propose(self, proposal: Proposal, offered: Batch) -> Bool {
  proposal.slot == @slot
    and (proposal.batch == offered
      or any vote in @earlier_votes { vote.slot == @slot and vote.batch == proposal.batch })
}

// Each promise and vote that the leader has counted is real, and it has won all its earlier slots.
pub spec fn Leader.is_true_to(self, history: History) -> Bool {
  @promises.has_voted.size == history.promised.size
    and (every tower, has_promised in @promises.has_voted {
      if has_promised { history.has_promised(tower, @ballot, @slot, @earlier_votes) }
    })
    and (every vote in @earlier_votes { history.proposals.has(vote) and vote.ballot <= @ballot })
    and (every proposal in history.proposals {
      if proposal.ballot == @ballot {
        proposal.slot < @slot and history.is_won(@ballot, proposal.slot)
          or @pending is some(pending) and pending.proposal == proposal
      }
    })
    and if @pending is some(pending) {
      history.proposals.has(pending.proposal)
        and pending.proposal.ballot == @ballot
        and pending.proposal.slot == @slot
        and all_voted(pending.votes, history, @ballot, @slot)
    }
}

pub spec fn all_voted(tally: Tally, history: History, ballot: Ballot, slot: Slot) -> Bool {
  tally.has_voted.size == history.promised.size and every tower, has_voted in tally.has_voted {
    if has_voted { history.has_voted(tower, ballot, slot) }
  }
}

spec fn named_towers(tally: Tally, bundle: Bundle) -> Int {
  range_list(0, tally.has_voted.size)
    .count(tower => tally.has_voted[tower] or bundle.voters.has(tower))
}
