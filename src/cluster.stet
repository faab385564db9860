// All the towers, and the messages on their way between them. A network only handles tickets, so it
// can delay, reorder, repeat or lose a message, but it can't change or forge one.
import ./messages { Batch, Envelope, TowerId }
import ./outbox { Note, Outbox }
import ./plan { Plan }
import ./tower { Tower }

pub type Ticket = Size

// What a network may know about a message.
pub data Parcel { ticket: Ticket, from: TowerId, to: TowerId, bytes: Int }

pub data Output { parcels: List<Parcel>, notes: List<Note> }

pub type Cluster {
  pub readonly towers: List<Tower>,
  in_flight: Map<Ticket, Envelope>,
  next_ticket: Ticket,
}

pub fn Cluster.new(plan: Plan) -> Cluster {
  shared_plan = Frozen.of(plan)
  towers = List.filled_by(plan.tower_count(), id => Tower(id, shared_plan))
  Cluster { towers, in_flight: Map(), next_ticket: 0 }
}

pub fn Cluster.tick(edit self, id: TowerId, waiting: Batch, now: Duration) -> Output {
  outbox = @towers[id].tick(waiting, now)
  @post(outbox)
}

// The message stays in flight until it's discarded, so it can be delivered again.
pub fn Cluster.deliver(edit self, ticket: Ticket, now: Duration) -> Output {
  envelope = @in_flight.get(ticket) else panic("a discarded message can't be delivered")
  outbox = @towers[envelope.to].receive(envelope, now)
  @post(outbox)
}

pub fn Cluster.discard(edit self, ticket: Ticket) { _ = @in_flight.swap_remove(ticket) }

pub fn Cluster.restart(edit self, id: TowerId, now: Duration) { @towers[id].restart(now) }

fn Cluster.post(edit self, take outbox: Outbox) -> Output {
  var parcels = List<Parcel>()
  for envelope in outbox.envelopes {
    bytes = envelope.message.wire_bytes()
    parcels.push(Parcel { ticket: @next_ticket, from: envelope.from, to: envelope.to, bytes })
    @in_flight[@next_ticket] = envelope
    @next_ticket += 1
  }

  Output { parcels, notes: outbox.notes }
}
