// All the towers, and the messages on their way between them. A network only handles tickets, so it
// can delay, reorder, repeat or lose a message, but it can't change or forge one.
import ./history {
  Cast, History, commits_agree, later_proposals_agree, messages_stay_true, soundness_lasts,
}
import ./journal { Journal, commits_keep_order, follows_offers }
import ./messages { Batch, Envelope, Message, Proposal, Slot, TowerId, no_ballot }
import ./outbox { Note, Outbox }
import ./plan { Plan }
import ./tower { Tower, knowledge_lasts }

part proofs/cluster

pub type Ticket = Size

// What a network may know about a message.
pub data Parcel { ticket: Ticket, to: TowerId, bytes: Size }

pub data Output { parcels: List<Parcel>, notes: List<Note> }

pub type Cluster {
  pub readonly towers: List<Tower>,
  pub readonly in_flight: Map<Ticket, Envelope>,
  pub readonly next_ticket: Ticket,
  history: ProofOnly<History>,
  pub readonly journal: ProofOnly<Journal>,
}
  claim is_true_to(@history, @towers, @in_flight)
  claim is_in_order(@journal, @history, @towers)
  claim every ticket, _ in @in_flight { ticket < @next_ticket }

  // A ticket never comes to stand for a message to another tower.
  claim every method {
    every parcel: Parcel {
      if (old self).has_issued(parcel) { @has_issued(parcel) }
    }
  }

  // No tower takes back or alters a batch that it has committed.
  claim every method {
    @towers.size == old @towers.size and every id, tower in old @towers {
      tower.ledger.batches.is_prefix_of(@towers[id].ledger.batches)
        and tower.ledger.change_count <= @towers[id].ledger.change_count
    }
  }

// No two towers disagree about a committed batch.
pub proof fn ledgers_agree(cluster: Cluster, a: TowerId, b: TowerId, slot: Slot) {
  require a < cluster.towers.size, slot < cluster.towers[a].ledger.batches.size
  require b < cluster.towers.size, slot < cluster.towers[b].ledger.batches.size
  claim cluster.towers[a].ledger.batches[slot] == cluster.towers[b].ledger.batches[slot]
}

// If any tower has committed a batch, more than half of all towers hold a vote for that very batch.
pub proof fn commits_have_a_majority(cluster: Cluster, id: TowerId, slot: Slot) {
  require id < cluster.towers.size, slot < cluster.towers[id].ledger.batches.size
  claim 2 * cluster.towers.count(
    voter => voter.acceptor.votes.get(slot) is some(vote)
      and vote.batch == cluster.towers[id].ledger.batches[slot]
  ) > cluster.towers.size

  spec batch = cluster.towers[id].ledger.batches[slot]
  if cluster.history.proposals.first_where(
    each => each.slot == slot and each.batch == batch and cluster.history.is_won(each.ballot, slot)
  ) is some(won) {
    votes_are_kept(cluster, won)
  }
}

// Every batch in a ledger was given to `tick`, for a tower that had just the changes before it.
pub proof fn ledgers_follow_offers(cluster: Cluster, id: TowerId) {
  require id < cluster.towers.size
  claim follows_offers(cluster.towers[id].ledger.batches, cluster.journal.offers)
}

pub fn Cluster.new(plan: Plan) -> Cluster {
  claim result.towers.size == plan.tower_count() and result.journal.offers.is_empty()
  claim every tower in result.towers { tower.ledger.change_count == 0 }

  shared_plan = Frozen.of(plan)
  towers = List.filled_by(plan.tower_count(), id => Tower(id, shared_plan))
  spec start = History { promised: towers.map(_ => no_ballot), casts: [], proposals: [] }
  Cluster {
    towers,
    in_flight: Map(),
    next_ticket: 0,
    history: proof_only(start),
    journal: proof_only(Journal { offers: [], longest: [] }),
  }
}

pub fn Cluster.tick(edit self, id: TowerId, waiting: Batch, now: Duration) -> Output {
  claim @keeps_messages_of(old self) and @changed_only(id, old self)
  claim @has_posted(result.parcels, ticked(old @towers[id], waiting, now).envelopes)
  claim @journal == (old @journal).with_offer(old @towers[id].ledger.change_count, waiting)

  outbox = @towers[id].tick(waiting, now)
  @history = proof_only(@towers[id].extend(@history))
  proof others_stay_true(old self, @history, id, @towers[id])
  proof proposing_keeps_order(old self, id, @towers[id], waiting)
  @journal = proof_only(@journal.with_offer(@towers[id].ledger.change_count, waiting))
  @post(outbox)
}

// The message stays in flight until it's discarded, so it can be delivered again.
pub fn Cluster.deliver(edit self, ticket: Ticket, now: Duration) -> Output {
  claim @keeps_messages_of(old self) and @journal.offers == old @journal.offers

  // The message goes to its own tower alone, and just what that tower returns is posted.
  claim (old @in_flight).get(ticket) is some(envelope)
    and @changed_only(envelope.to, old self)
    and @has_posted(result.parcels, answered((old @towers)[envelope.to], envelope, now).envelopes)

  // A rejection that reaches a relay leaves it for the leader, at once and unchanged.
  claim if (old @in_flight).get(ticket) is some(envelope)
      and envelope.message is :rejection(rejection)
      and rejection.refused.leader != envelope.to {
    @has_posted(result.parcels, [
      Envelope { from: envelope.to, to: rejection.refused.leader, message: envelope.message },
    ])
  }

  // A tower that has promised a higher ballot than a request's posts a rejection to whoever asked.
  claim if (old @in_flight).get(ticket) is some(envelope)
      and envelope.message is :ask(request, _)
      and request.round().ballot < (old @towers)[envelope.to].acceptor.promised {
    any parcel in result.parcels {
      parcel.to == envelope.from
        and @in_flight.get(parcel.ticket) is some(sent)
        and sent.message is :rejection(rejection)
        and rejection.refused == request.round().ballot
        and rejection.promised == (old @towers)[envelope.to].acceptor.promised
    }
  }

  envelope = @in_flight.get(ticket) else panic("a discarded message can't be delivered")
  outbox = @towers[envelope.to].receive(envelope, now)
  @history = proof_only(with_answer(@history, @towers[envelope.to], envelope.message))
  proof answering_is_sound(old self, @towers[envelope.to], envelope.message)
  proof others_stay_true(old self, @history, envelope.to, @towers[envelope.to])
  proof commits_keep_order(@journal, @history, @towers[envelope.to].ledger.batches)
  @journal = proof_only(@journal.with_ledger(@towers[envelope.to].ledger.batches))
  @post(outbox)
}

pub fn Cluster.discard(edit self, ticket: Ticket) {
  claim identical(@towers, old @towers) and @journal == old @journal
  claim every other, envelope in old @in_flight {
    other == ticket or @in_flight.get(other) == envelope
  }

  _ = @in_flight.swap_remove(ticket)
}

pub fn Cluster.restart(edit self, id: TowerId, now: Duration) {
  claim @keeps_messages_of(old self) and @changed_only(id, old self)
  claim @towers[id].ledger == old @towers[id].ledger and @journal == old @journal

  @towers[id].restart(now)
}

fn Cluster.post(edit self, take outbox: Outbox) -> Output {
  proved require @history.backs_all(outbox.envelopes)
  claim @keeps_messages_of(old self) and @has_posted(result.parcels, outbox.envelopes)
  claim every at, parcel in result.parcels {
    parcel.bytes == outbox.envelopes[at].message.wire_bytes()
  }

  var parcels = List<Parcel>()
  for envelope in outbox.envelopes {
    bytes = envelope.message.wire_bytes()
    parcels.push(Parcel { ticket: @next_ticket, to: envelope.to, bytes })
    @in_flight[@next_ticket] = envelope
    @next_ticket += 1
  }

  Output { parcels, notes: outbox.notes }
}

// There's a parcel for each envelope, with its address and a ticket that leads to it.
pub spec fn Cluster.has_posted(self, parcels: [Parcel], envelopes: [Envelope]) -> Bool {
  parcels.size == envelopes.size and every at, parcel in parcels {
    @in_flight.get(parcel.ticket) == envelopes[at] and parcel.to == envelopes[at].to
  }
}

pub spec fn Cluster.has_issued(self, parcel: Parcel) -> Bool {
  parcel.ticket < @next_ticket
    and if @in_flight.get(parcel.ticket) is some(envelope) { envelope.to == parcel.to }
}

pub spec fn Cluster.keeps_messages_of(self, earlier: Cluster) -> Bool {
  every ticket, envelope in earlier.in_flight { @in_flight.get(ticket) == envelope }
}

pub spec fn Cluster.changed_only(self, id: TowerId, earlier: Cluster) -> Bool {
  @towers.size == earlier.towers.size
    and every other, tower in earlier.towers { other == id or identical(@towers[other], tower) }
}

// These two name what a tower's step returns, for the claims above.
fn ticked(take tower: Tower, waiting: Batch, now: Duration) -> Outbox { tower.tick(waiting, now) }

fn answered(take tower: Tower, envelope: Envelope, now: Duration) -> Outbox {
  tower.receive(envelope, now)
}
