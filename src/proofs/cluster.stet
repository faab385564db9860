part of cluster

spec fn is_true_to(history: History, towers: [Tower], in_flight: Map<Ticket, Envelope>) -> Bool {
  history.is_sound()
    and history.promised.size == towers.size
    and (every id, tower in towers {
      tower.id == id and tower.is_true_to(history) and tower.acceptor.is_true_to(history, id)
    })
    and every _, envelope in in_flight { history.backs(envelope.message) }
}

spec fn is_in_order(journal: Journal, history: History, towers: [Tower]) -> Bool {
  journal.is_true_to(history)
    and every tower in towers { tower.ledger.batches.is_prefix_of(journal.longest) }
}

// The history once it has the promise and the vote that a tower holds after a message.
spec fn with_answer(history: History, tower: Tower, message: Message) -> History {
  promised = history.promised.with_item_at(tower.id, tower.acceptor.promised)
  if message is :ask(:accept(proposal), _) and tower.acceptor.votes.get(proposal.slot) == proposal {
    cast = Cast { tower: tower.id, ballot: proposal.ballot, slot: proposal.slot }
    History { ..history, promised, casts: history.casts + [cast] }
  } else {
    History { ..history, promised }
  }
}

proof fn answering_is_sound(cluster: Cluster, tower: Tower, message: Message) {
  require tower.id < cluster.towers.size, cluster.history.backs(message)
  require cluster.towers[tower.id].acceptor.may_become(tower.acceptor, message)

  spec later = with_answer(cluster.history, tower, message)
  claim cluster.history.steps_to(later, tower.id)
  claim later.is_sound() and later.backs(message)
  claim tower.acceptor.is_true_to(later, tower.id)
  claim cluster.towers[tower.id].is_true_to(later)
  claim cluster.towers[tower.id].acceptor.voted_for_proposals(later)

  prove cluster.history.steps_to(later, tower.id)
  soundness_lasts(cluster.history, later)
  messages_stay_true(cluster.history, later, message)
  knowledge_lasts(cluster.towers[tower.id], cluster.history, later)
}

// One tower's step leaves the other towers and the messages in flight true to the history.
proof fn others_stay_true(cluster: Cluster, later: History, actor: TowerId, tower: Tower) {
  require actor < cluster.towers.size, cluster.history.steps_to(later, actor), later.is_sound()
  require tower.id == actor, tower.is_true_to(later), tower.acceptor.is_true_to(later, actor)
  claim is_true_to(later, cluster.towers.with_item_at(actor, tower), cluster.in_flight)

  prove every id, other in cluster.towers {
    if id != actor { other.is_true_to(later) }
  } by {
    knowledge_lasts(other, cluster.history, later)
  }
}

// A leader at the first open slot has the longest ledger, so it's offered the batch for that slot.
proof fn proposing_keeps_order(cluster: Cluster, id: TowerId, tower: Tower, waiting: Batch) {
  require id < cluster.towers.size, tower.proposed_from(cluster.towers[id], waiting)
  require cluster.history.leads_to(tower.extend(cluster.history))

  spec before = cluster.towers[id]
  spec journal = cluster.journal.with_offer(before.ledger.change_count, waiting)
  claim journal.is_true_to(tower.extend(cluster.history))
}

// A tower only replaces a winning vote with one under a higher ballot, which has the same batch.
proof fn votes_are_kept(cluster: Cluster, won: Proposal) {
  require cluster.history.proposals.has(won), cluster.history.is_won(won.ballot, won.slot)
  claim 2 * cluster.towers.count(
    voter => voter.acceptor.votes.get(won.slot) is some(vote) and vote.batch == won.batch
  ) > cluster.towers.size

  prove every later in cluster.history.proposals {
    if later.slot == won.slot and later.ballot >= won.ballot { later.batch == won.batch }
  } by {
    later_proposals_agree(cluster.history, won, later)
  }

  prove every id, voter in cluster.towers {
    if cluster.history.has_voted(id, won.ballot, won.slot) {
      voter.acceptor.votes.get(won.slot) is some(vote) and vote.batch == won.batch
    }
  }

  prove every size in 0..=cluster.towers.size {
    range_list(0, size).count(id => cluster.history.has_voted(id, won.ballot, won.slot))
      <= cluster.towers[..size].count(
        voter => voter.acceptor.votes.get(won.slot) is some(vote) and vote.batch == won.batch
      )
  }
}
