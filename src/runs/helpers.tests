// What the tests of whole runs share: a small network, and ways to read a run's outcome.
import ../outbox { Note }
import ../scenario as scenarios
import ../simulation { Outcome, Voting, run }

// Nine towers. The leader's uplink reaches two groups of four, each around its own hub.
pub const two_hubs = """
  towers hq a a1 a2 a3 b b1 b2 b3
  link hq a 256kbit 5ms
  link a b 10Mbit 2ms
  link a a1 5Mbit 1ms
  link a a2 5Mbit 1ms
  link a a3 5Mbit 1ms
  link b b1 5Mbit 1ms
  link b b2 5Mbit 1ms
  link b b3 5Mbit 1ms
  group a a1 a2 a3
  group b b1 b2 b3
  run 20s
  at 1s load 40 every 100ms
  """

pub fn on_two_hubs(lines: [Str], voting: Voting = :relayed) -> Outcome {
  run(scenarios.parse("{two_hubs}\n{lines.join("\n")}"), voting, seed: 1)
}

// The towers whose ledgers have just the changes that were made, in order.
pub fn towers_with_every_change(outcome: Outcome) -> Int {
  made = outcome.orders.map(order => order.change)
  outcome.ledgers.count(ledger => ledger.changes() == made)
}

pub fn count_notes(outcome: Outcome, is_counted: fn(Note) -> Bool) -> Int {
  outcome.sightings.count(each => is_counted(each.note))
}

pub fn had_one_election(outcome: Outcome) -> Bool {
  count_notes(outcome, note => note is :elected(_)) == 1
}

pub fn first_tower_stepped_down(outcome: Outcome) -> Bool {
  outcome.sightings.any(each => each.tower == 0 and each.note is :stepped_down(_))
}
