import ./messages { Change }
import ./office { Order }

// Three changes are made, a second apart.
fn late_among_three(commit_times: [Duration], deadline: Duration) -> Int {
  change = Change { subscriber: "ann", setting: "fast" }
  orders = List.filled_by(3, at => Order { time: at * 1s, change })
  run = Outcome { orders, commit_times: copy commit_times, ledgers: [], lanes: [], sightings: [] }
  count_late(run, deadline)
}

test late_among_three {
  [1s, 2s, 3s], 1s        => 0
  [1s, 2s, 3s], 999_999us => 3
  [2s, 2s, 2s], 1s        => 1
  [0s], 1h                => 2
  [], 1h                  => 3
}
