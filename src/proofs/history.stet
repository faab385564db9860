part of history

pub proof fn won_is_not_lost(history: History, ballot: Ballot, slot: Int) {
  claim not (history.is_won(ballot, slot) and history.is_lost(ballot, slot))

  // Two majorities share a tower, and it can't have both voted and not voted.
  counts_overlap(
    range_list(0, history.promised.size),
    tower => history.has_voted(tower, ballot, slot),
    tower => history.has_passed_over(tower, ballot, slot),
  )
}

pub proof fn later_proposals_agree(history: History, won: Proposal, later: Proposal) {
  require history.is_sound(), history.proposals.has(won), history.proposals.has(later)
  require history.is_won(won.ballot, won.slot), later.slot == won.slot, later.ballot >= won.ballot
  claim later.batch == won.batch

  won_is_not_lost(history, won.ballot, won.slot)
  prove history.is_safe(later)
}

pub proof fn commits_agree(history: History, slot: Int, a: Batch, b: Batch) {
  require history.is_sound(), history.is_committed(slot, a), history.is_committed(slot, b)
  claim a == b

  prove every won in history.proposals {
    every later in history.proposals {
      if history.is_won(won.ballot, won.slot)
          and later.slot == won.slot
          and later.ballot >= won.ballot {
        later.batch == won.batch
      }
    }
  } by {
    later_proposals_agree(history, won, later)
  }
}

pub proof fn outcomes_last(history: History, later: History, ballot: Ballot, slot: Int) {
  require history.leads_to(later)
  claim if history.is_won(ballot, slot) { later.is_won(ballot, slot) }
  claim if history.is_lost(ballot, slot) { later.is_lost(ballot, slot) }
}

pub proof fn safety_lasts(history: History, later: History, proposal: Proposal) {
  require history.leads_to(later), history.is_safe(proposal)
  claim later.is_safe(proposal)

  prove every lower: Ballot {
    if history.is_lost(lower, proposal.slot) { later.is_lost(lower, proposal.slot) }
  }
}

pub proof fn commits_last(history: History, later: History, slot: Int, batches: [Batch]) {
  about history.leads_to(later), history.backs_batches(slot, batches)

  require history.leads_to(later), history.backs_batches(slot, batches)

  claim later.backs_batches(slot, batches)

  prove every won in history.proposals {
    if history.is_won(won.ballot, won.slot) { later.is_won(won.ballot, won.slot) }
  } by {
    outcomes_last(history, later, won.ballot, won.slot)
  }
}

pub proof fn bundles_stay_true(history: History, later: History, bundle: Bundle) {
  about history.leads_to(later), history.backs_bundle(bundle)

  require history.leads_to(later), history.backs_bundle(bundle)

  claim later.backs_bundle(bundle)
}

pub proof fn messages_stay_true(history: History, later: History, message: Message) {
  about history.leads_to(later), history.backs(message)

  require history.leads_to(later), history.backs(message)

  claim later.backs(message)
}

pub proof fn soundness_lasts(history: History, later: History) {
  require history.is_sound(), history.leads_to(later), later.proposals == history.proposals
  claim later.is_sound()

  prove every each in history.proposals { later.is_safe(each) } by {
    safety_lasts(history, later, each)
  }

  prove every each in history.proposals {
    if history.is_won(each.ballot, each.slot) { later.is_won(each.ballot, each.slot) }
  } by {
    outcomes_last(history, later, each.ballot, each.slot)
  }
}
