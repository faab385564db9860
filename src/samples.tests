// Short ways for tests to build messages.
import ./messages { Ballot, Batch, Bundle, Change, Proposal, Round, Slot, TowerId }

pub fn ballot(number: Size, leader: TowerId = 0) -> Ballot { Ballot { number, leader } }

pub fn batch(setting: Str) -> Batch { Frozen.of([Change { subscriber: "ann", setting }]) }

pub fn proposal(number: Size, slot: Slot, setting: Str) -> Proposal {
  Proposal { ballot: ballot(number), slot, batch: batch(setting) }
}

// Votes for what tower 0 proposed for a slot under its first ballot.
pub fn votes(slot: Slot, voters: [TowerId]) -> Bundle {
  Bundle { round: Round { phase: :accept, ballot: ballot(1), slot }, voters: copy voters }
}
