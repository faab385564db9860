// What a tower produces in one step: messages to send, and notes for whoever is watching.
import ./messages { Ballot, Envelope, Message, TowerId }

pub type Note =
  | polled
  | campaigned(Ballot)
  | withdrew
  | elected(Ballot)
  | stepped_down(higher: Ballot)
  | retried
  | bypassed(relay: TowerId)
  | sent_partial_bundle
  | ignored_repeats(Int)
  | relayed_rejection(higher: Ballot)

pub data Outbox { from: TowerId, envelopes: List<Envelope> = [], notes: List<Note> = [] }

pub fn Outbox.send(edit self, to: TowerId, take message: Message) {
  @envelopes.push(Envelope { from: @from, to, message })
}
