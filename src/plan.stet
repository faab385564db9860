// What every tower is told before it starts.
import ./messages { TowerId }
import ./network { Routes }

pub data Timing {
  relay_wait: Duration = 100ms,  // How long a relay waits for its members.
  retry: Duration = 500ms,       // How long a leader waits for a majority, at the least.
  heartbeat: Duration = 500ms,   // How long a leader stays idle.
  election: Duration = 4s,       // How long the first tower waits for a leader that's gone quiet.
}

// How many bundles a relay may send for one request.
pub table Replies {
  one
  many
}

// `capacities` has each tower's total link capacity, in bits a second. Every tower is in at least
// one group. Groups only say how votes travel, and have no part in counting them. `routes` are
// those with no link cut, since towers aren't told of cuts.
pub data Plan {
  capacities: List<Int>,
  groups: List<List<TowerId>>,
  routes: Routes = Routes(),
  timing: Timing = Timing {},
  relay_replies: Replies = :many,
}

pub fn Plan.tower_count(self) -> Size { @capacities.size }

// Direct voting is the same protocol with each tower in a group of its own.
pub fn Plan.without_relays(self) -> Plan {
  Plan { ..self, groups: List.filled_by(@tower_count(), tower => [TowerId(tower)]) }
}
