// That a leader doesn't repeat a request while narrow links are still carrying it.
import random
import ../layouts { Grouping, Layout }
import ../messages { Envelope }
import ../network { Link, Network }
import ../office { Load }
import ../scenario as scenarios { Scenario }
import ../simulation { Voting, run, watch_run }
import ./helpers { count_notes, had_one_election }

// The changes take about 30s to cross the link, and each batch well under the election timeout.
test "a narrow uplink isn't choked by the leader's own retries" {
  text = "towers a b\nlink a b 1kbit 5ms\nat 1s load 200 every 10ms\nrun 45s"
  expect run(scenarios.parse(text), :direct, seed: 1).commit_times.size == 200
}

type Share = Int where 1000 <= it <= 8000

// A share of the uplink carries a full batch within the election timeout. Overlapping groups can
// need one more copy than there are towers.
test "behind any uplink that's full, the leader repeats nothing while nothing fails" (
  layout: Layout,
  share: Share,
  voting: Voting,
  seed: Int,
) {
  var rng = random.new(seed)
  var scenario = layout.scenario([20_000_000], edit rng)
  scenario.links = List.filled_by(layout.tower_count - 1, at => Link {
    first: min(at, 1),
    second: at + 1,
    rate: if at == 0 { share * (layout.tower_count + 1) } else { 20_000_000 },
    delay: 5ms,
  })

  scenario.loads.push(Load { start: 1s, count: 20_000, interval: 1ms })
  scenario.length = 20s
  outcome = run(scenario, voting, seed)
  expect count_notes(outcome, note => note is :retried | :stepped_down(_)) == 0
  expect outcome.commit_times.size > 5 * scenario.batch_size
}

// Any link may be narrow, whether it's the leader's, a relay's or a member's. Each carries a copy
// of a full batch in 40 to 330 ms.
fn with_narrow_links(layout: Layout, seed: Int) -> Scenario {
  var rng = random.new(seed)
  var scenario = layout.scenario([rng.between(8, 64) * 1000, 20_000_000], edit rng)
  scenario.loads.push(Load { start: 1s, count: 1000, interval: 1ms })
  scenario.timing.election = 1h  // No link falls half of this behind, so each is waited for.
  scenario
}

// The longest that any one link needs for these requests, and for the copies that relays pass on.
fn Network.longest_share(edit self, asks: [Envelope]) -> Duration {
  var bits = List.filled(@lanes.size, 0), copies = copy asks
  for each in asks {
    :ask(request, members) = each.message else panic("these are requests")
    for to in members {
      copies.push(Envelope { from: each.to, to, message: :ask(request, []) })
    }
  }

  for each in copies {
    var at = each.from
    while @next_lane(at, each.to) is some(lane) {
      bits[lane] += 8 * each.message.wire_bytes()
      at = @lanes[lane].to
    }
  }

  var longest = 0s
  for at, lane in @lanes {
    longest = max(longest, 1s * bits[at] / @links[lane.link].rate)
  }

  longest
}

// With relays, votes and missed batches can hold a request or its answers up, so there may be
// retries.
fn expect_no_early_retries(scenario: Scenario, voting: Voting) {
  var network = Network(scenario.names.size, scenario.links, seed: 1), earliest_retry = 0s
  committed = watch_run(scenario, voting, (step, _) => {
    expect not step.notes.any(note => note is :stepped_down(_))
    asks = step.posted.filter(each => each.message is :ask(_, _))
    if step.event != :wake(0) or asks.is_empty() { return }

    if step.notes.has(:retried) { expect voting == :relayed and step.time >= earliest_retry }
    earliest_retry = step.time + network.longest_share(asks) + scenario.timing.retry
  })

  expect committed > 2 * scenario.batch_size
}

test "wherever the narrow links are, no retry comes before each has had time for its share" (
  layout: Layout,
  voting: Voting,
  seed: Int,
) {
  set_time_limit(120s)
  expect_no_early_retries(with_narrow_links(layout, seed), voting)
}

test "a retry for votes or a request that other traffic holds up still waits for each link" {
  (tower_count, grouping, seed) = each((8, Grouping.overlapping, 1), (9, Grouping.one_group, 21))
  layout = Layout { tower_count, shape: :ring, grouping }
  expect_no_early_retries(with_narrow_links(layout, seed), :relayed)
}

// The link to towers 1 and 2 falls 30s behind, and then holds up a relay that's needed.
test "a link that's far behind is waited for, unless that would take half the election time" {
  layout = Layout { tower_count: 8, shape: :tree, grouping: :overlapping }
  var scenario = with_narrow_links(layout, seed: 20_000_000)
  expect_no_early_retries(scenario, :relayed)
  scenario.timing.election = 1m
  outcome = run(scenario, :relayed, seed: 1)
  expect outcome.commit_times.any(time => 11.5s < time < 13s)
  expect had_one_election(outcome)
}

test "a link is given time for a relay's copies, and for earlier requests that it still holds" {
  (tower_count, grouping, seed) = each((9, Grouping.overlapping, 11), (7, Grouping.apart, -1))
  layout = Layout { tower_count, shape: :tree, grouping }
  outcome = run(with_narrow_links(layout, seed), :relayed, seed: 1)
  expect count_notes(outcome, note => note is :retried) == 0
}

// A batch takes 2.4s to reach b, and the leader can't know that a won't answer first.
test "a very narrow link gets no second copy while the leader repeats itself to another tower" {
  text = "towers hq a b\nlink hq a 1Mbit 1ms\nlink hq b 1kbit 5ms\nat 0s crash a"
  outcome = run(scenarios.parse("{text}\nat 1s load 200 every 10ms\nrun 45s"), :direct, seed: 1)
  expect outcome.commit_times.size == 200
}

// Until a crashes, nothing waits for b's link, and it falls about 3s behind.
test "a link that has fallen behind gets no second copies once a majority needs it" {
  text = "towers hq a b\nlink hq a 1Mbit 1ms\nlink hq b 4kbit 5ms\nat 1s load 600 every 50ms"
  scenario = scenarios.parse("{text}\nat 2.5s crash a\nrun 45s")
  committed = watch_run(scenario, :direct, (_, cluster) => {
    slots = cluster.in_flight.filter_map((_, each) => {
      if each.to == 2 and each.message is :ask(:accept(proposal), _) { proposal.slot } else { none }
    })

    expect Set.of(slots).size == slots.size
  })

  expect committed == 600
}
