// What towers say to each other, and how many bytes it takes on a link.
import bytes { Bytes }

// A tower's position in the list of all towers.
pub type TowerId = Size

// A position in the replicated log.
pub type Slot = Size

// Ballots are ordered by number, and then by leader, so no two towers ever use the same one.
pub data Ballot { number: Size, leader: TowerId }

pub Ballot is Ordered

// This is below every ballot that a tower campaigns with.
pub const no_ballot = Ballot { number: 0, leader: 0 }

pub data Change { subscriber: Text, setting: Text }

// The changes in one slot. An empty batch is a heartbeat.
pub type Batch = Frozen<List<Change>>

pub data Proposal { ballot: Ballot, slot: Slot, batch: Batch }

// What a leader asks towers to vote on. Each kind implies that all earlier slots are committed.
pub type Request =
  | prepare(Ballot, Slot)  // Promise to reject lower ballots, and report votes from this slot on.
  | accept(Proposal)
  | poll(Ballot, Slot)  // Have you lost the leader too? A vote for this promises nothing.

pub type Phase = prepare | accept | poll

// Names a request, so that votes needn't repeat its changes.
pub data Round { phase: Phase, ballot: Ballot, slot: Slot }

pub fn Request.round(self) -> Round {
  match self {
    :prepare(ballot, slot) => Round { phase: :prepare, ballot, slot }
    :accept(proposal) => Round { phase: :accept, ballot: proposal.ballot, slot: proposal.slot }
    :poll(ballot, slot) => Round { phase: :poll, ballot, slot }
  }
}

// Votes in favor of one request. It names its voters, since a count couldn't show a repeated vote.
// `earlier_votes` has the proposals that those who answer a `prepare` have already voted for.
pub data Bundle { round: Round, voters: List<TowerId>, earlier_votes: List<Proposal> = [] }

// A tower refused a request under the ballot `refused`, because it has promised a higher one.
pub data Rejection { refused: Ballot, promised: Ballot }

pub type Message =
  | ask(Request, members: List<TowerId>)  // Vote, and act as the relay for any members.
  | votes(Bundle)
  | rejection(Rejection)
  | fetch(Slot)  // Send me committed batches from this slot on.
  | entries(Slot, List<Batch>)

Message is Bytes

pub data Envelope { from: TowerId, to: TowerId, message: Message }

// A message travels as UDP over IPv4, in packets of at most 1,500 bytes.
const header_bytes = 28
const payload_bytes = 1472

pub fn Message.wire_bytes(self) -> Size {
  encoded = bytes.encode(self).size
  encoded + header_bytes * encoded.ceil_div(payload_bytes)
}

// The size of a copy that lists no members.
pub fn Request.copy_bytes(self) -> Size { Message.ask(self, []).wire_bytes() }
