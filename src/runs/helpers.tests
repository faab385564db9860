// What the tests of whole runs share: some networks, and ways to read a run's outcome.
import random
import ../layouts { Layout, add_faults }
import ../messages { TowerId }
import ../network { Link }
import ../office { Load }
import ../outbox { Note }
import ../scenario as scenarios { Scenario }
import ../simulation { Outcome, Voting, run }

// Nine towers. The leader's uplink reaches two groups of four, each around its own hub.
pub const two_hubs = """
  towers hq a a1 a2 a3 b b1 b2 b3
  link hq a 256kbit 5ms
  link a b 10Mbit 2ms
  link a a1 5Mbit 1ms
  link a a2 5Mbit 1ms
  link a a3 5Mbit 1ms
  link b b1 5Mbit 1ms
  link b b2 5Mbit 1ms
  link b b3 5Mbit 1ms
  group a a1 a2 a3
  group b b1 b2 b3
  run 20s
  at 1s load 40 every 100ms
  """

pub fn on_two_hubs(lines: [Str], voting: Voting = :relayed) -> Outcome {
  run(scenarios.parse("{two_hubs}\n{lines.join("\n")}"), voting, seed: 1)
}

// Four towers around b, which shares a group with the leader and d.
pub const forked_four = """
  towers a b c d
  link a b 10Mbit 5ms
  link b c 1Mbit 20ms
  link b d 10Mbit 5ms
  group a b d
  """

// The load is more than the slowest links can carry, so faults strike while there are queues.
pub fn stormy(layout: Layout, seed: Int) -> Scenario {
  var rng = random.new(seed)
  var scenario = layout.scenario([16_000, 64_000, 1_000_000], edit rng)
  for edit link in scenario.links {
    link.loss = if rng.chance(0.2) { 0.05 } else { 0 }
  }

  scenario.length = 6s
  scenario.timing.election = 1.5s
  scenario.batch_size = rng.between(1, 16)
  scenario.loads.push(Load { start: 0s, count: 200, interval: 25ms })
  add_faults(edit scenario, rng.below(30), scenario.length, edit rng)
  scenario
}

// A load's change takes no more than this on a link.
const change_bytes = 20

pub fn time_to_carry(changes: Int, rate: Int) -> Duration { 1s * changes * change_bytes * 8 / rate }

// Links a new tower to one of the others. It joins the first group, if there is one.
pub fn add_outpost(edit scenario: Scenario, rate: Int, edit rng: random.Rng) -> TowerId {
  outpost = scenario.names.size
  scenario.names.add("outpost")
  scenario.links.push(Link { first: rng.below(outpost), second: outpost, rate, delay: 5ms })
  if not scenario.groups.is_empty() { scenario.groups[0].push(outpost) }
  outpost
}

// The towers whose ledgers have just the changes that were made, in order.
pub fn towers_with_every_change(outcome: Outcome) -> Int {
  made = outcome.orders.map(order => order.change)
  outcome.ledgers.count(ledger => ledger.changes() == made)
}

pub fn count_notes(outcome: Outcome, is_counted: fn(Note) -> Bool) -> Int {
  outcome.sightings.count(each => is_counted(each.note))
}

pub fn had_one_election(outcome: Outcome) -> Bool {
  count_notes(outcome, note => note is :elected(_)) == 1
}

pub fn first_tower_stepped_down(outcome: Outcome) -> Bool {
  outcome.sightings.any(each => each.tower == 0 and each.note is :stepped_down(_))
}
