// The argument for agreement, which exists only for proofs. A History has every promise, vote and
// proposal so far, and says whether a message or a piece of a tower's state is true to it.
import ./messages { Ballot, Batch, Bundle, Envelope, Message, Proposal, Slot, TowerId }

part proofs/history

pub data Cast { tower: TowerId, ballot: Ballot, slot: Slot }

// `promised` has an entry for every tower.
pub spec data History { promised: List<Ballot>, casts: List<Cast>, proposals: List<Proposal> }

pub spec fn History.has_voted(self, tower: Int, ballot: Ballot, slot: Int) -> Bool {
  any cast in @casts {
    cast.tower == tower and cast.ballot == ballot and cast.slot == slot
  }
}

// The tower didn't vote under this ballot, and has promised that it never will.
pub spec fn History.has_passed_over(self, tower: Int, ballot: Ballot, slot: Int) -> Bool {
  0 <= tower < @promised.size and @promised[tower] > ballot and not @has_voted(tower, ballot, slot)
}

pub spec fn History.is_won(self, ballot: Ballot, slot: Int) -> Bool {
  opaque
  2 * range_list(0, @promised.size).count(tower => @has_voted(tower, ballot, slot)) > @promised.size
}

pub spec fn History.is_lost(self, ballot: Ballot, slot: Int) -> Bool {
  opaque
  2 * range_list(0, @promised.size).count(tower => @has_passed_over(tower, ballot, slot))
    > @promised.size
}

pub spec fn History.is_proposed(self, ballot: Ballot, slot: Int, batch: Batch) -> Bool {
  any proposal in @proposals {
    proposal.ballot == ballot and proposal.slot == slot and proposal.batch == batch
  }
}

pub spec fn History.is_committed(self, slot: Int, batch: Batch) -> Bool {
  any proposal in @proposals {
    proposal.slot == slot and proposal.batch == batch and @is_won(proposal.ballot, slot)
  }
}

// No lower ballot can win this slot with another batch.
pub spec fn History.is_safe(self, proposal: Proposal) -> Bool {
  opaque
  every lower: Ballot {
    if lower < proposal.ballot {
      @is_lost(lower, proposal.slot) or @is_proposed(lower, proposal.slot, proposal.batch)
    }
  }
}

// Every proposal is safe, and a ballot has one proposal for a slot and wins it before the next.
pub spec fn History.is_sound(self) -> Bool {
  opaque
  (every proposal in @proposals { @is_safe(proposal) }) and every a in @proposals {
    every b in @proposals {
      if a.ballot == b.ballot {
        (if a.slot == b.slot { a.batch == b.batch })
          and (if a.slot < b.slot { @is_won(a.ballot, a.slot) })
      }
    }
  }
}

// Nothing is forgotten, and no new vote breaks a promise.
pub spec fn History.leads_to(self, later: History) -> Bool {
  @promised.size == later.promised.size
    and (every tower, ballot in @promised { ballot <= later.promised[tower] })
    and (every proposal in @proposals { later.proposals.has(proposal) })
    and (every cast in @casts { later.casts.has(cast) })
    and every cast in later.casts {
      @casts.has(cast) or cast.tower < @promised.size and cast.ballot >= @promised[cast.tower]
    }
}

// The tower has promised the ballot, and `reported` outranks its lower votes from this slot on.
pub spec fn History.has_promised(
  self,
  tower: Int,
  ballot: Ballot,
  slot: Int,
  reported: [Proposal],
) -> Bool {
  0 <= tower < @promised.size and @promised[tower] >= ballot and every cast in @casts {
    if cast.tower == tower and cast.slot >= slot and cast.ballot < ballot {
      any vote in reported { vote.slot == cast.slot and vote.ballot >= cast.ballot }
    }
  }
}

pub spec fn History.backs_bundle(self, bundle: Bundle) -> Bool {
  round = bundle.round
  (every vote in bundle.earlier_votes { @proposals.has(vote) and vote.ballot <= round.ballot })
    and every voter in bundle.voters {
      match round.phase {
        :prepare => @has_promised(voter, round.ballot, round.slot, bundle.earlier_votes)
        :accept => @has_voted(voter, round.ballot, round.slot)
        :poll => true
      }
    }
}

pub spec fn History.backs_batches(self, first_slot: Int, batches: [Batch]) -> Bool {
  every offset, batch in batches { @is_committed(first_slot + offset, batch) }
}

pub spec fn History.backs(self, message: Message) -> Bool {
  match message {
    :ask(request, _) => if request is :accept(proposal) { @proposals.has(proposal) }
    :votes(bundle) => @backs_bundle(bundle)
    :entries(slot, batches) => @backs_batches(slot, batches)
    :rejection(_) | :fetch(_) => true
  }
}

pub spec fn History.backs_all(self, envelopes: [Envelope]) -> Bool {
  every envelope in envelopes { @backs(envelope.message) }
}

pub spec fn History.with_proposal(self, proposal: Proposal) -> History {
  History { ..self, proposals: @proposals + [proposal] }
}

// Only this tower has promised, voted or proposed in between.
pub spec fn History.steps_to(self, later: History, actor: TowerId) -> Bool {
  @leads_to(later)
    and (every tower, ballot in @promised { tower == actor or later.promised[tower] == ballot })
    and (every cast in later.casts { @casts.has(cast) or cast.tower == actor })
    and every proposal in later.proposals {
      @proposals.has(proposal) or proposal.ballot.leader == actor
    }
}
