part of tower

// What a tower knows stays true, unless a proposal is made in its name.
pub proof fn knowledge_lasts(tower: Tower, history: History, later: History) {
  require tower.is_true_to(history), history.leads_to(later)
  require every proposal in later.proposals {
    history.proposals.has(proposal) or proposal.ballot.leader != tower.id
  }

  claim tower.is_true_to(later)

  prove every proposal in history.proposals {
    if history.is_won(proposal.ballot, proposal.slot) {
      later.is_won(proposal.ballot, proposal.slot)
    }
  } by {
    outcomes_last(history, later, proposal.ballot, proposal.slot)
  }
}
