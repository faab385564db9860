// What a tower produces in one step: messages to send, and notes for whoever is watching.
import ./messages { Ballot, Envelope, Message, Round, TowerId }

pub type Note =
  | polled
  | campaigned(Ballot)
  | withdrew
  | elected(Ballot)
  | stepped_down(higher: Ballot)
  | retried
  | bypassed(relay: TowerId)
  | sent_partial_bundle
  | ignored_repeats(Int)
  | relayed_rejection(higher: Ballot)

pub data Outbox { from: TowerId, envelopes: List<Envelope> = [], notes: List<Note> = [] }

pub fn Outbox.send(edit self, to: TowerId, take message: Message) {
  @envelopes.push(Envelope { from: @from, to, message })
}

pub spec fn Outbox.bundles_for(self, round: Round) -> Int {
  @envelopes.count(sent => sent.message is :votes(bundle) and bundle.round == round)
}
