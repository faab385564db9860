// What a tower has promised and voted for. This survives a crash.
import ./messages { Ballot, Bundle, Proposal, Rejection, Request, Slot, TowerId, no_ballot }

// `votes` has the latest vote in each slot.
pub type Acceptor { pub readonly promised: Ballot, pub readonly votes: Map<Slot, Proposal> }

pub fn Acceptor.new() -> Acceptor { Acceptor { promised: no_ballot, votes: Map() } }

pub fn Acceptor.rejection(self, ballot: Ballot) -> Rejection? {
  if ballot < @promised { Rejection { refused: ballot, promised: @promised } } else { none }
}

// Votes for a request that `rejection` has let through.
pub fn Acceptor.vote(edit self, voter: TowerId, request: Request) -> Bundle {
  require request.round().ballot >= @promised

  round = request.round()
  @promised = round.ballot
  match request {
    :prepare(_, first_slot) => {
      earlier_votes = @votes.values().filter(vote => vote.slot >= first_slot)
      Bundle { round, voters: [voter], earlier_votes }
    }
    :accept(proposal) => {
      @votes[proposal.slot] = proposal
      Bundle { round, voters: [voter] }
    }
  }
}
