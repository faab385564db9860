// What a tower has promised and voted for. This survives a crash.
import ./history { History }
import ./messages {
  Ballot, Bundle, Message, Proposal, Rejection, Request, Slot, TowerId, no_ballot,
}

// `votes` has the latest vote in each slot, and there's none from `end_slot` on.
pub type Acceptor {
  pub readonly promised: Ballot,
  pub readonly votes: Map<Slot, Proposal>,
  end_slot: Slot = 0,
}
  claim every slot, _ in @votes { slot < @end_slot }

pub fn Acceptor.new() -> Acceptor { Acceptor { promised: no_ballot, votes: Map() } }

pub fn Acceptor.rejection(self, ballot: Ballot) -> Rejection? {
  if ballot < @promised { Rejection { refused: ballot, promised: @promised } } else { none }
}

// Votes for a request that `rejection` has let through.
pub fn Acceptor.vote(edit self, voter: TowerId, request: Request) -> Bundle {
  require request.round().ballot >= @promised, request is not :poll(_, _)
  claim (old self).leads_to(self, request)
  claim result.round == request.round()
  claim every history: History {
    if @is_true_to(history, voter) { history.backs_bundle(result) }
  }

  round = request.round()
  @promised = round.ballot
  match request {
    :prepare(_, first_slot) => {
      Bundle { round, voters: [voter], earlier_votes: @votes_from(first_slot) }
    }
    :accept(proposal) => {
      @votes[proposal.slot] = proposal
      @end_slot = max(@end_slot, proposal.slot + 1)
      Bundle { round, voters: [voter] }
    }
    :poll(_, _) => panic("a poll isn't put to the acceptor")
  }
}

fn Acceptor.votes_from(self, first_slot: Slot) -> List<Proposal> {
  claim every slot, vote in @votes { slot < first_slot or result.has(vote) }
  claim every vote in result {
    any _, kept in @votes { kept == vote }
  }

  var found = List<Proposal>()
  for slot in first_slot..@end_slot {
    invariant every seen, vote in @votes {
      if first_slot <= seen < slot { found.has(vote) }
    }

    if @votes.get(slot) is some(vote) { found.push(vote) }
  }

  found
}

// The history has this tower's promise and votes, and no later vote of its own.
pub spec fn Acceptor.is_true_to(self, history: History, id: TowerId) -> Bool {
  id < history.promised.size
    and history.promised[id] == @promised
    and (every slot, vote in @votes {
      vote.slot == slot
        and vote.ballot <= @promised
        and history.proposals.has(vote)
        and history.has_voted(id, vote.ballot, slot)
    })
    and every cast in history.casts {
      if cast.tower == id {
        @votes.get(cast.slot) is some(vote) and vote.ballot >= cast.ballot
      }
    }
}

// What a vote for the request does to an acceptor.
pub spec fn Acceptor.leads_to(self, later: Acceptor, request: Request) -> Bool {
  @promised <= later.promised and later.promised == request.round().ballot and every slot: Slot {
    if request is :accept(proposal) and proposal.slot == slot {
      later.votes.get(slot) == proposal
    } else {
      later.votes.get(slot) == @votes.get(slot)
    }
  }
}

// A message leaves an acceptor alone, or else gets its vote without breaking its promise.
pub spec fn Acceptor.may_become(self, later: Acceptor, message: Message) -> Bool {
  identical(self, later) or message is :ask(request, _) and @leads_to(later, request)
}

pub spec fn Acceptor.voted_for_proposals(self, history: History) -> Bool {
  every slot, vote in @votes { vote.slot == slot and history.proposals.has(vote) }
}
