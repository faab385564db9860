// The rules that one tower follows. Every tower can vote, relay and lead. It's told the time, and
// returns what to send, even to itself, so it knows nothing of the network.
import ./acceptor { Acceptor }
import ./catch_up { CatchUp, admit_answer }
import ./dispatcher { Dispatcher }
import ./history { History, outcomes_last }
import ./leader { Leader }
import ./ledger { Ledger }
import ./messages {
  Ballot, Batch, Bundle, Envelope, Message, Rejection, Request, Round, Slot, TowerId, no_ballot,
}
import ./outbox { Outbox }
import ./plan { Plan }
import ./poll { Poll }
import ./relay { Relay }
import ./rotation { Assignment }
import ./election_timer { ElectionTimer }

part proofs/tower

// A campaign, and the time as leader that follows if it's won. It starts once there's no `poll`.
pub data Term { poll: Poll?, leader: Leader, dispatcher: Dispatcher }

pub type Tower {
  pub readonly id: TowerId,
  plan: Frozen<Plan>,

  // These survive a crash.
  pub readonly highest_ballot: Ballot,
  pub readonly acceptor: Acceptor,
  pub readonly ledger: Ledger,

  // These don't.
  pub readonly term: Term?,
  pub readonly relay: Relay,
  election: ElectionTimer,
  catch_up: CatchUp,
}
  claim if @term is some(term) { term.leader.slot <= @ledger.batches.size }
  claim @relay.replies == @plan.relay_replies

pub fn Tower.new(id: TowerId, plan: Frozen<Plan>) -> Tower {
  claim result.relay.replies == plan.relay_replies and result.relay.gatherings.is_empty()

  Tower {
    id,
    plan,
    highest_ballot: no_ballot,
    acceptor: Acceptor(),
    ledger: Ledger(),
    term: none,
    relay: Relay(plan.timing.relay_wait, plan.relay_replies),
    election: ElectionTimer(id, plan.timing, plan.round_time(plan.routes.narrowest_rate())),
    catch_up: CatchUp(),
  }
}

// Starts again after a crash, as a follower.
pub fn Tower.restart(edit self, now: Duration) {
  claim @relay.replies == old @relay.replies and @relay.gatherings.is_empty()

  @term = none
  @relay = Relay(@plan.timing.relay_wait, @plan.relay_replies)
  @election.restart(@plan.timing, @ledger.next_slot(), now)
  @catch_up = CatchUp()
}

pub fn Tower.is_idle_leader(self) -> Bool { @term is some(term) and term.leader.is_idle() }

// When `tick` next has something to do, unless changes reach an idle leader before then.
pub fn Tower.next_deadline(self) -> Duration {
  deadline = match @term {
    some(term) => term.dispatcher.deadline()
    none => @election.deadline
  }

  min(deadline, @relay.next_deadline() else deadline)
}

// Does whatever is due. `waiting` has the changes that follow those in this tower's ledger.
pub fn Tower.tick(edit self, waiting: Batch, now: Duration) -> Outbox {
  // A relay that replies once sends only the bundles that it owed, and then no longer owes them.
  claim @relay.replies == old @relay.replies
  claim every round: Round {
    if @relay.replies == :one {
      result.bundles_for(round) + @relay.replies_owed(round) == (old @relay).replies_owed(round)
    }
  }

  claim @id == old @id and identical(@acceptor, old @acceptor) and @ledger == old @ledger
  claim @proposed_from(old self, waiting)
  claim every history: History {
    if history.is_sound() and (old self).is_true_to(history) { @has_led_soundly(history, result) }
  }

  var outbox = send_partial_bundles(@id, @relay.flush(now))
  if @is_outdated_candidate() {
    @term = none
    @postpone_election(now)
    outbox.notes.push(:withdrew)
  }

  if @term is none and @election.deadline <= now { @campaign(now, edit outbox) }
  if @term is some(term) and term.dispatcher.has_given_up(now) { @poll_afresh(now, edit outbox) }
  @lead(waiting, now, edit outbox)
  outbox
}

fn send_partial_bundles(from: TowerId, bundles: [Bundle]) -> Outbox {
  claim every round: Round {
    result.bundles_for(round) == bundles.count(bundle => bundle.round == round)
  }

  claim every history: History {
    if bundles.all(bundle => history.backs_bundle(bundle)) { history.backs_all(result.envelopes) }
  }

  var outbox = Outbox { from }
  for bundle in bundles {
    outbox.notes.push(:sent_partial_bundle)
    outbox.send(bundle.round.ballot.leader, :votes(bundle))
  }

  outbox
}

// A candidate whose ledger has grown was wrong to think that nothing was committing.
fn Tower.is_outdated_candidate(self) -> Bool {
  @term is some(term) and not term.leader.is_elected() and term.leader.slot < @ledger.next_slot()
}

fn Tower.campaign(edit self, now: Duration, edit outbox: Outbox) {
  @highest_ballot = Ballot { number: @highest_ballot.number + 1, leader: @id }
  leader = Leader(@plan.tower_count(), @highest_ballot, @ledger.next_slot())

  // The first tower's first ballot is the lowest of all, so it can depose nobody and needs no poll.
  is_first = @highest_ballot == Ballot { number: 1, leader: 0 }
  poll = if is_first { none } else { Poll(@plan.tower_count(), leader.ballot, leader.slot) }

  @term = Term { poll, leader, dispatcher: @new_dispatcher(now) }
  @election.back_off()
  outbox.notes.push(if is_first { :campaigned(@highest_ballot) } else { :polled })
}

// A poller keeps its ballot. With a new one each time, a tower that's too slow to hear its backers
// would keep putting the others' elections off.
fn Tower.poll_afresh(edit self, now: Duration, edit outbox: Outbox) {
  dispatcher = @new_dispatcher(now)
  if edit @term is some(term) and term.poll is not none {
    term.dispatcher = dispatcher
    outbox.notes.push(:polled)
  } else {
    @campaign(now, edit outbox)
  }
}

fn Tower.new_dispatcher(self, now: Duration) -> Dispatcher {
  Dispatcher(@plan, @id, @election.stuck_for(now), now)
}

fn Tower.lead(edit self, waiting: Batch, now: Duration, edit outbox: Outbox) {
  claim identical(self, Tower { ..old self, term: @term })
  claim every round: Round { outbox.bundles_for(round) == (old outbox).bundles_for(round) }
  claim @proposed_from(old self, waiting)
  claim every history: History {
    if history.is_sound()
        and (old self).is_true_to(history)
        and history.backs_all(old outbox.envelopes) {
      @has_led_soundly(history, outbox)
    }
  }

  edit term = @term else return
  has_work = term.leader.is_idle() and (waiting.size > 0 or term.leader.inherited() is not none)
  if not has_work and now < term.dispatcher.deadline() { return }

  if term.leader.is_idle() { term.leader.propose(waiting) }
  timeout = @election.timeout(@plan.timing, now)
  if edit term.poll is some(poll) { poll.forget_stale(timeout, now) }
  request = term.poll?.request
    else term.leader.request()
    else panic("a leader that isn't idle has a request")
  votes = if term.poll is some(poll) { poll.backers } else { term.leader.votes() }
  assignments = term.dispatcher.next_try(@plan, request, votes, timeout, now, edit outbox.notes)
  send_request(edit outbox, request, assignments)
}

fn send_request(edit outbox: Outbox, request: Request, assignments: [Assignment]) {
  claim every round: Round { outbox.bundles_for(round) == (old outbox).bundles_for(round) }
  claim every history: History {
    if history.backs_all(old outbox.envelopes) and history.backs(:ask(request, [])) {
      history.backs_all(outbox.envelopes)
    }
  }

  for assignment in assignments {
    outbox.send(assignment.relay, :ask(request, assignment.members))
  }
}

pub fn Tower.receive(edit self, envelope: Envelope, now: Duration) -> Outbox {
  // A rejection for another tower goes on to it at once and unchanged, whatever state this one is
  // in.
  claim if envelope.message is :rejection(rejection) and rejection.refused.leader != @id {
    result.envelopes
      == [Envelope { from: @id, to: rejection.refused.leader, message: envelope.message }]
  }

  // A relay that has itself promised a higher ballot says so.
  claim if envelope.message is :ask(request, _)
      and request.round().ballot < old @acceptor.promised {
    any sent in result.envelopes {
      sent.to == envelope.from
        and sent.message is :rejection(rejection)
        and rejection.refused == request.round().ballot
        and rejection.promised == old @acceptor.promised
    }
  }

  // Only a request adds to the bundles that a relay that replies once has sent or owes, and by one.
  claim @relay.replies == old @relay.replies
  claim every round: Round {
    if @relay.replies == :one {
      result.bundles_for(round) + @relay.replies_owed(round) - (old @relay).replies_owed(round)
        <= if envelope.message is :ask(request, _) and request.round() == round { 1 } else { 0 }
    }
  }

  // A poll gets no promise and no vote on a batch, and ends no campaign and no leader's term.
  claim if envelope.message is :ask(:poll(_, _), _) {
    identical(@acceptor, old @acceptor)
      and if old @term is some(term) and term.poll is none { identical(@term, old @term) }
  }

  // No tower goes on leading under a lower ballot than a rejection has told it of.
  claim if envelope.message is :rejection(rejection) and @term is some(term) {
    term.leader.ballot >= rejection.promised
  }

  claim @id == old @id and (old @ledger.batches).is_prefix_of(@ledger.batches)
  claim @ledger.change_count >= old @ledger.change_count
  claim (old @acceptor).may_become(@acceptor, envelope.message)

  // This holds for a history that already has any vote that the tower casts here.
  claim every history: History {
    if history.is_sound()
        and history.backs(envelope.message)
        and (old self).is_true_to(history)
        and (old @acceptor).voted_for_proposals(history)
        and @acceptor.is_true_to(history, @id) {
      @is_true_to(history) and history.backs_all(result.envelopes)
    }
  }

  var outbox = Outbox { from: @id }
  match envelope.message {
    :ask(request, members) => {
      @learn_from(envelope.from, request, members, now, edit outbox)
      @answer(envelope.from, request, members, now, edit outbox)
    }
    :votes(bundle) => if bundle.round.ballot.leader == @id {
      @count_votes(envelope.from, bundle, now, edit outbox)
    } else if @relay.collect(bundle) is some(full) {
      outbox.send(full.round.ballot.leader, :votes(full))
    }
    :rejection(rejection) => @heed_rejection(rejection, now, edit outbox)
    :fetch(slot) => if slot < @ledger.next_slot() {
      entries = Message.entries(slot, @ledger.entries_from(slot))
      if @has_room_for(envelope.from, entries.wire_bytes(), now) {
        outbox.send(envelope.from, entries)
      }
    }
    :entries(slot, batches) => @take_entries(envelope.from, slot, batches, now, edit outbox)
  }

  outbox
}

fn Tower.answer(
  edit self,
  asker: TowerId,
  request: Request,
  members: [TowerId],
  now: Duration,
  edit outbox: Outbox,
) {
  claim every history: History {
    if history.backs_all(old outbox.envelopes)
        and history.backs(:ask(request, []))
        and @acceptor.is_true_to(history, @id) {
      history.backs_all(outbox.envelopes)
    }
  }

  round = request.round()
  @highest_ballot = max(@highest_ballot, round.ballot)
  if @acceptor.rejection(round.ballot) is some(rejection) {
    outbox.send(asker, :rejection(rejection))
    return
  }

  // A candidate that's behind would have to send all that it missed over its uplink again. It
  // gets no promise, and so a leader has no reason to make way for it.
  is_behind =
    round.slot < @ledger.next_slot() or @catch_up.has_moved_past(@plan.timing, round.slot, now)
  if round.phase != :accept and is_behind { return }
  if round.phase == :poll and @election.hears_leader(@plan.timing, now) { return }

  vote = if request is :poll(_, _) {
    @back_poll(round, now, edit outbox)
  } else {
    @see_ballot(round.ballot, now, edit outbox)
    @election.hear(@plan.timing, round, @ledger.next_slot(), now)
    @acceptor.vote(@id, request)
  }

  if members.is_empty() {
    outbox.send(asker, :votes(vote))
  } else {
    @relay.open(vote, members, now)
    for member in members { outbox.send(member, :ask(request, [])) }
  }
}

// Towers wait for the highest poll that they know of, so that one campaign goes ahead at a time.
fn Tower.back_poll(edit self, round: Round, now: Duration, edit outbox: Outbox) -> Bundle {
  if @term is some(term) and term.poll is not none { @see_ballot(round.ballot, now, edit outbox) }
  if round.ballot == @highest_ballot {
    @election.hear(@plan.timing, round, @ledger.next_slot(), now)
  }

  Bundle { round, voters: [@id] }
}

fn Tower.count_votes(
  edit self,
  sender: TowerId,
  bundle: Bundle,
  now: Duration,
  edit outbox: Outbox,
) {
  edit term = @term else return
  term.dispatcher.heard_from(@plan, sender, bundle, now)
  if edit term.poll is some(poll) {
    if not poll.count(bundle) { return }
    term.poll = none
    term.dispatcher.finish(@plan.timing, now)
    term.dispatcher.hurry(now)
    outbox.notes.push(:campaigned(term.leader.ballot))
    return
  }

  count = term.leader.count(bundle)
  if count.repeats > 0 { outbox.notes.push(:ignored_repeats(count.repeats)) }
  decision = count.decision else return
  term.dispatcher.finish(@plan.timing, now)
  match decision {
    :elected => outbox.notes.push(:elected(term.leader.ballot))
    :committed(proposal) => @ledger.learn(proposal.slot, proposal.batch)
  }
}

fn Tower.heed_rejection(edit self, rejection: Rejection, now: Duration, edit outbox: Outbox) {
  @see_ballot(rejection.promised, now, edit outbox)
  if rejection.refused.leader != @id {
    outbox.notes.push(:relayed_rejection(rejection.promised))
    outbox.send(rejection.refused.leader, :rejection(rejection))
  }
}

fn Tower.see_ballot(edit self, ballot: Ballot, now: Duration, edit outbox: Outbox) {
  @highest_ballot = max(@highest_ballot, ballot)
  if @term is some(term) and term.leader.ballot < ballot {
    @term = none
    @postpone_election(now)
    outbox.notes.push(:stepped_down(ballot))
  }
}

fn Tower.postpone_election(edit self, now: Duration) {
  @election.reset(@plan.timing, @ledger.next_slot(), now)
}

fn Tower.learn_from(
  edit self,
  asker: TowerId,
  request: Request,
  members: [TowerId],
  now: Duration,
  edit outbox: Outbox,
) {
  if request is :accept(proposal) { @ledger.learn_from_votes(@acceptor, proposal) }
  round = request.round()
  if not @catch_up.should_fetch(@plan.timing, @ledger.next_slot(), round.slot, now) { return }

  (leader, is_relay) = (round.ballot.leader, not members.is_empty())
  source = match @catch_up.choose_source(@ledger.next_slot(), is_relay, now) {
    :asker => asker
    :upstream if @plan.routes.beyond_narrowest(leader, @id) is some(nearer) and nearer != @id =>
      nearer
    :upstream | :leader => leader
  }

  @fetch(source, now, edit outbox)
}

fn Tower.fetch(edit self, source: TowerId, now: Duration, edit outbox: Outbox) {
  round_time = @plan.round_time(@plan.routes.least_rate(source, @id))
  @catch_up.await_answer(@plan.timing, @ledger.next_slot(), round_time, now)
  outbox.send(source, :fetch(@ledger.next_slot()))
}

fn Tower.has_room_for(edit self, to: TowerId, bytes: Size, now: Duration) -> Bool {
  edit term = @term else return true
  admit_answer(edit term.dispatcher.forecast, @plan, @id, to, bytes, now)
}

fn Tower.take_entries(
  edit self,
  sender: TowerId,
  slot: Slot,
  batches: [Batch],
  now: Duration,
  edit outbox: Outbox,
) {
  previous = @ledger.next_slot()
  @ledger.learn_entries(slot, batches)
  if @ledger.next_slot() == previous { return }

  @catch_up.note_answer(now)
  if @ledger.next_slot() < @catch_up.target { @fetch(sender, now, edit outbox) }
}

// All that the tower knows is so. This leaves out its acceptor, whose votes make the history.
pub spec fn Tower.is_true_to(self, history: History) -> Bool {
  @plan.capacities.size == history.promised.size
    and history.backs_batches(0, @ledger.batches)
    and @relay.is_true_to(history)
    and (every proposal in history.proposals {
      if proposal.ballot.leader == @id { proposal.ballot <= @highest_ballot }
    })
    and if @term is some(term) {
      term.leader.ballot.leader == @id
        and term.leader.ballot <= @highest_ballot
        and term.leader.is_true_to(history)
    }
}

// A pending proposal was pending before, or else is one that the earlier leader could make.
pub spec fn Tower.proposed_from(self, earlier: Tower, waiting: Batch) -> Bool {
  if @term is some(term) and term.leader.pending is some(pending) {
    earlier.term is some(was)
      and (was.leader.pending == pending or was.leader.may_propose(pending.proposal, waiting))
  }
}

// The history once it has the tower's pending proposal.
pub spec fn Tower.extend(self, history: History) -> History {
  if @term is some(term)
      and term.leader.pending is some(pending)
      and not history.proposals.has(pending.proposal) {
    history.with_proposal(pending.proposal)
  } else {
    history
  }
}

pub spec fn Tower.has_led_soundly(self, history: History, outbox: Outbox) -> Bool {
  later = @extend(history)
  later.is_sound()
    and history.steps_to(later, @id)
    and @is_true_to(later)
    and later.backs_all(outbox.envelopes)
}
