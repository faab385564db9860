// The argument for order, which exists only for proofs. It shows that a batch can only commit at
// the place in the sequence of changes for which it was offered, whoever ends up proposing it.
import ./history { History, commits_agree }
import ./ledger { changes_in }
import ./messages { Batch, Proposal }

// A batch that a tower was handed, to follow the first `after` changes.
pub spec data Offer { after: Int, batch: Batch }

// `longest` has the batches of the ledger that's furthest ahead.
pub spec data Journal { offers: List<Offer>, longest: List<Batch> }

pub spec fn was_offered(offers: [Offer], earlier: [Batch], batch: Batch) -> Bool {
  any offer in offers {
    offer.after == changes_in(earlier).size and offer.batch == batch
  }
}

// Each batch was offered to follow just as many changes as it does.
pub spec fn follows_offers(batches: [Batch], offers: [Offer]) -> Bool {
  every slot, batch in batches { was_offered(offers, batches[..slot], batch) }
}

// A proposal for an earlier slot doesn't matter, since agreement has settled what commits there.
pub spec fn Journal.allows(self, proposal: Proposal) -> Bool {
  proposal.slot < @longest.size
    or proposal.slot == @longest.size and was_offered(@offers, @longest, proposal.batch)
}

pub spec fn Journal.is_true_to(self, history: History) -> Bool {
  history.backs_batches(0, @longest)
    and follows_offers(@longest, @offers)
    and every proposal in history.proposals { @allows(proposal) }
}

pub spec fn Journal.with_offer(self, after: Int, batch: Batch) -> Journal {
  Journal { ..self, offers: @offers + [Offer { after, batch }] }
}

pub spec fn Journal.with_ledger(self, batches: [Batch]) -> Journal {
  if batches.size > @longest.size { Journal { ..self, longest: batches } } else { self }
}

// A ledger can get at most one slot ahead of the rest, and only with a batch that was offered for
// it.
pub proof fn commits_keep_order(journal: Journal, history: History, batches: [Batch]) {
  require history.is_sound(), journal.is_true_to(history), history.backs_batches(0, batches)

  spec later = journal.with_ledger(batches)
  claim later.is_true_to(history)
  claim batches.is_prefix_of(later.longest) and journal.longest.is_prefix_of(later.longest)

  prove every slot in 0..min(batches.size, journal.longest.size) {
    batches[slot] == journal.longest[slot]
  } by {
    commits_agree(history, slot, batches[slot], journal.longest[slot])
  }

  // Its last batch was proposed, and no proposal is beyond the first open slot.
  prove batches.size <= journal.longest.size + 1
}
