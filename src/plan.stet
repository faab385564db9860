// What every tower is told before it starts.
import ./messages { TowerId }
import ./network { Rate, Routes, sending_time }

pub data Timing {
  relay_wait: Duration = 100ms,  // How long a relay waits for its members.
  retry: Duration = 500ms,       // How long a leader waits for a majority, at the least.
  heartbeat: Duration = 500ms,   // How long a leader stays idle.
  election: Duration = 4s,       // How long the first tower waits for a leader that's gone quiet.
}

// The longest that a leader waits of its own accord, whether for a link or between tries. It lets a
// retry go out before the followers give up on the leader.
pub fn Timing.longest_pause(self) -> Duration { @election / 2 }

// A tower's wait for a leader doubles with each of its campaigns, up to this many election times.
pub const max_patience = 16

pub fn Timing.full_patience(self) -> Duration { @election * max_patience }

// How many bundles a relay may send for one request.
pub table Replies {
  one
  many
}

// `capacities` has each tower's total link capacity, in bits a second. Every tower is in at least
// one group. Groups only say how votes travel, and have no part in counting them. `routes` are
// those with no link cut, since towers aren't told of cuts.
pub data Plan {
  capacities: List<Int>,
  groups: List<List<TowerId>>,
  routes: Routes,
  timing: Timing = Timing {},
  relay_replies: Replies = :many,
  batch_bytes: Size,  // About the most that one batch's changes take on a link.
}

pub fn Plan.tower_count(self) -> Size { @capacities.size }

// About what a request takes on a link, apart from its changes.
const request_bytes = 60

// How long a link needs to carry a full batch for every tower. A wait that grows while nothing is
// answered stops at a few times this, so fast links stay quick to recover from a long outage.
pub fn Plan.round_time(self, rate: Rate) -> Duration {
  sending_time(request_bytes + @batch_bytes, rate) * @tower_count()
}

// Direct voting is the same protocol with each tower in a group of its own.
pub fn Plan.without_relays(self) -> Plan {
  Plan { ..self, groups: List.filled_by(@tower_count(), tower => [TowerId(tower)]) }
}
