import ./ledger { Ledger }
import ./messages { Change }
import ./office { Order }
import ./samples { ballot }
import ./scenario as scenarios
import ./simulation { Sighting }

// A made-up run, in which the last tower is furthest ahead and every figure is different.
fn made_up(waits: [Duration], bytes: Int, notes: [(Int, Note)]) -> Outcome {
  orders = List.filled_by(5, at => Order {
    time: at * 1s,
    change: Change { subscriber: "s{at % 2}", setting: "v{at}" },
  })

  var ledgers = List.filled(3, Ledger()), sightings = List<Sighting>()
  for tower, count in [1, 2, waits.size] {
    ledgers[tower].learn(0, Frozen.of(orders[..count].map(order => order.change)))
  }

  for (count, note) in notes {
    sightings.grow_by(count, Sighting { time: 1s, tower: 1, note })
  }

  ends: List<(Size, Size)> = [(1, 2), (2, 1), (0, 1), (1, 0), (2, 0), (0, 2)]
  lanes = List.filled_by(6, at => Lane {
    link: at / 2,
    from: ends[at].0,
    to: ends[at].1,
    bytes: bytes << at,
  })

  commit_times = List.filled_by(waits.size, at => orders[at].time + waits[at])
  Outcome { orders, commit_times, ledgers, lanes, sightings }
}

fn comparison() -> Comparison {
  text = "towers hq a b\nlink a b 8kbit 0s\nlink hq a 16kbit 0s\nlink b hq 64kbit 0s\nrun 10s"
  notes: List<(Int, Note)> = [
    (1, :elected(ballot(1))),
    (2, :retried),
    (3, :sent_partial_bundle),
    (4, :bypassed(2)),
    (2, :ignored_repeats(3)),
    (5, :relayed_rejection(ballot(2))),
    (7, :campaigned(ballot(1))),
    (8, :stepped_down(ballot(2))),
  ]
  Comparison {
    scenario: scenarios.parse(text),
    relayed: made_up([400ms, 100ms, 300ms, 200ms], 1000, notes),
    direct: made_up([900ms, 700ms], 2000, []),
  }
}

test "the summary takes each figure from its own run" {
  expect comparison().summary() == """
    3 towers, majority 2, 5 changes in 10s

                               relayed   direct
    changes committed                4        2
    towers that have them all        1        2
    median time to commit       0.200s   0.700s
    longest time to commit      0.400s   0.900s
    bytes on hq's links         60,000  120,000
    bytes on all links          63,000  126,000
    elections won                    1        0
    last leader                      a        -
    retries                          2        0
    partial bundles                  3        0
    relays bypassed                  4        0
    repeated votes ignored           6        0
    rejections relayed               5        0

    """
}

test "the last leader is the latest winner, whatever came before or after" {
  var given = comparison()
  given.relayed.sightings.extend([
    Sighting { time: 2s, tower: 2, note: :elected(ballot(2, 2)) },
    Sighting { time: 3s, tower: 0, note: :campaigned(ballot(3)) },
    Sighting { time: 3s, tower: 2, note: :stepped_down(ballot(3)) },
  ])
  expect given.last_leader(given.relayed) == "b"
}

test "each lane is measured against its own link's capacity" {
  expect comparison().links() == """
    link    capacity  relayed bytes   busy  direct bytes   busy
    a > b      8kbit          1,000  10.0%         2,000  20.0%
    b > a      8kbit          2,000  20.0%         4,000  40.0%
    hq > a    16kbit          4,000  20.0%         8,000  40.0%
    a > hq    16kbit          8,000  40.0%        16,000  80.0%
    b > hq    64kbit         16,000  20.0%        32,000  40.0%
    hq > b    64kbit         32,000  40.0%        64,000  80.0%

    """
}

test "a change has a time only in the runs that committed it" {
  expect comparison().changes() == """
    subscriber  setting    made  relayed  direct
    s0          v0       0.000s   0.400s  0.900s
    s1          v1       1.000s   1.100s  1.700s
    s0          v2       2.000s   2.300s       -
    s1          v3       3.000s   3.200s       -
    s0          v4       4.000s        -       -

    """
}

test "settings are the latest that committed with relays, at any tower" {
  expect comparison().settings() == "subscriber  setting\ns0          v2\ns1          v3\n"
}

test "half of an even number of towers isn't called a majority" {
  even = Comparison { ..comparison(), scenario: scenarios.parse("towers a b c d") }
  expect even.summary().starts_with("4 towers, majority 3,")
}

// Each link has the given rate, and one lane with the given bytes.
fn busiest_link(shares: [(Int, Int)]) -> Size? {
  links = shares.map(((_, rate)) => Link { first: 0, second: 1, rate, delay: 0s })
  lanes = List.filled_by(shares.size, at => Lane { link: at, from: 0, to: 1, bytes: shares[at].0 })
  busiest(lanes, links)?.link
}

test busiest_link {
  []                                     => none
  [(900, 9000), (200, 1000), (100, 900)] => 1
  [(1, 9), (100, 300), (1, 3), (3, 9)]   => 1
  [(999_999_999_998, 999_999_999_999), (999_999_999_999, 1_000_000_000_000)] => 1
}
