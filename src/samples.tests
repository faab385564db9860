// Short ways for tests to build messages and plans.
import ./messages { Ballot, Batch, Bundle, Change, Proposal, Round, Slot, TowerId }
import ./network { Link, Network, Routes }
import ./plan { Plan }

pub fn ballot(number: Size, leader: TowerId = 0) -> Ballot { Ballot { number, leader } }

pub fn batch(setting: Str) -> Batch { Frozen.of([Change { subscriber: "ann", setting }]) }

pub fn proposal(number: Size, slot: Slot, setting: Str) -> Proposal {
  Proposal { ballot: ballot(number), slot, batch: batch(setting) }
}

// Votes for what tower 0 proposed for a slot under its first ballot.
pub fn votes(slot: Slot, voters: [TowerId]) -> Bundle {
  Bundle { round: Round { phase: :accept, ballot: ballot(1), slot }, voters: copy voters }
}

pub fn routes_over(tower_count: Size, links: [Link]) -> Routes {
  var network = Network(tower_count, links, seed: 1)
  network.all_routes()
}

// The towers know of no links, so they take sending to be instant.
pub fn plan_without_links(take capacities: List<Int>, take groups: List<List<TowerId>>) -> Plan {
  Plan { routes: routes_over(capacities.size, []), capacities, groups, batch_bytes: 0 }
}

// Each tower is in a group of its own, and they all have the same capacity.
pub fn plan_over(tower_count: Size, links: [Link]) -> Plan {
  (capacities, routes) = (List.filled(tower_count, 1), routes_over(tower_count, links))
  Plan { capacities, groups: [], routes, batch_bytes: 0 }.without_relays()
}
