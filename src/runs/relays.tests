// What relays save, and how a leader gets past those that are slow or have failed.
import random
import ../layouts { Grouping, Layout, Shape }
import ../messages { TowerId }
import ../office { Load }
import ../plan { Replies }
import ../samples { routes_over }
import ../scenario as scenarios { Scenario }
import ../simulation { Voting, run }
import ./helpers {
  count_notes, first_tower_stepped_down, had_one_election, on_two_hubs, stormy,
  towers_with_every_change, two_hubs,
}

test "relays commit the same changes with a third of the uplink's bytes" {
  (relayed, direct) = (on_two_hubs([]), on_two_hubs([], :direct))
  expect towers_with_every_change(relayed) == 9 and towers_with_every_change(direct) == 9
  for lane in 0..2 {
    expect relayed.lanes[lane].bytes * 3 < direct.lanes[lane].bytes
  }

  expect relayed.sightings.all(each => each.note is :campaigned(_) | :elected(_))
}

test "direct voting takes no notice of relay-replies" (layout: Layout, seed: Int) {
  set_time_limit(120s)
  scenario = stormy(layout, seed)
  expect run(Scenario { ..scenario, relay_replies: :one }, :direct, seed)
    == run(scenario, :direct, seed)
}

test "slow members don't hold up their groups" {
  outcome = on_two_hubs(["at 0s slow a3 2s", "at 0s slow b3 2s"])
  expect towers_with_every_change(outcome) == 9
  expect count_notes(outcome, note => note is :sent_partial_bundle) > 0
  expect outcome.commit_times[39] - outcome.orders[39].time < 300ms
}

test "failed relays are bypassed, and catch up when they return" {
  outcome = on_two_hubs(["at 2s crash a", "at 2s crash b", "at 8s restart a"])
  expect count_notes(outcome, note => note == :bypassed(1)) > 0
    and count_notes(outcome, note => note == :bypassed(5)) > 0
  expect outcome.commit_times[39] < 6s
  expect towers_with_every_change(outcome) == 8
}

test "four failed relays in a row are bypassed within the election timeout" {
  var text = "towers hq e f g h a b c d\ngroup a b c d e f g h\nat 1s load 100 every 100ms\n"
  for name in "a b c d".words() { text.add("link hq {name} 100Mbit 1ms\nat 2s crash {name}\n") }
  for name in "e f g h".words() { text.add("link hq {name} 1Mbit 1ms\n") }
  outcome = run(scenarios.parse(text), :relayed, seed: 1)
  expect count_notes(outcome, note => note is :stepped_down(_)) == 0
    and outcome.commit_times.size == 100
  for at, time in outcome.commit_times { expect time - outcome.orders[at].time < 4s }
}

test "on any network, the leader keeps its place when its strongest relays fail together" (
  shape: Shape,
  grouping: Grouping,
  seed: Int,
) {
  set_time_limit(120s)
  var rng = random.new(seed)
  layout = Layout { tower_count: 9, shape, grouping }
  var scenario = layout.scenario([256_000, 1_000_000, 20_000_000], edit rng)
  scenario.length = 15s
  scenario.loads.push(Load { start: 0s, count: 40, interval: 250ms })
  capacities = scenario.plan(routes_over(9, scenario.links), batch_bytes: 0).capacities
  followers = List.filled_by(8, at => TowerId(at + 1)).sorted_by(tower => capacities[tower])
  for tower in followers[4..] { scenario.faults.push((2s, :crash(tower))) }

  outcome = run(scenario, :relayed, seed)
  expect count_notes(outcome, note => note is :stepped_down(_)) == 0
    and outcome.commit_times.size == 40
}

// Tower r has the most capacity, so it's the first relay.
test "a relay on a hopeless link is bypassed, though its members are needed" {
  links = "link hq a 1Mbit 1ms\nlink hq b 1Mbit 1ms\nlink hq r 1bit 1ms\nlink r s 1Gbit 1ms"
  text = "towers hq a b r s\n{links}\ngroup a b r\nat 1s load 20 every 1s"
  outcome = run(scenarios.parse(text), :relayed, seed: 1)
  expect outcome.commit_times.size == 20
  expect had_one_election(outcome)
}

test "a slow relay stays bypassed while its late votes arrive, and returns once it's quick" {
  lag = each("700ms", "1s", "3s")
  outcome = on_two_hubs([
    "at 2s slow a {lag}\nat 2s slow b {lag}\nat 5s load 150 every 100ms",
    "at 12s slow a 0s\nat 17s crash a",
  ])
  for at, time in outcome.commit_times {
    if 4s < time < 17s { expect time - outcome.orders[at].time < 300ms }
  }

  // Tower a had to be a relay again to be bypassed a second time.
  bypasses = outcome.sightings.filter(each => each.note is :bypassed(_))
  expect bypasses.map(each => (each.time.seconds(), each.note))
    == [(2, :bypassed(1)), (2, :bypassed(5)), (17, :bypassed(1))]
}

// Tower a is nearly always the relay, and a3 is its dead member. A stand-in would send partial
// bundles too.
test "a relay doesn't lose its turns for waiting on a dead member, whatever the uplink or the wait" {
  var scenario = scenarios.parse("{two_hubs}\nat 0s crash a3\nat 0s load 3000 every 5ms")
  scenario.links[0].rate = each(16_000, 256_000)
  scenario.links[1].rate = 1_000_000_000_000
  scenario.timing.relay_wait = each(10ms, 100ms, 700ms)
  outcome = run(scenario, :relayed, seed: 1)
  expect count_notes(outcome, note => note is :bypassed(_)) == 0
  expect not outcome.sightings.any(each => each.note is :sent_partial_bundle and each.tower != 1)
}

// Only as a relay does b send more than its own votes.
test "a relay that's far from its stand-in gets its turns back when it recovers" {
  text = "towers hq a b\nlink hq a 1Mbit 75ms\nlink hq b 1Mbit 75ms\ngroup a b\nat 1s load 100 every 200ms"
  (calm, recovered) = (text, "{text}\nat 2s slow b 1s\nat 5s slow b 0s")
  bytes =
    [calm, recovered].map(each => run(scenarios.parse(each), :relayed, seed: 1).lanes[3].bytes)
  expect bytes[1] * 10 > bytes[0] * 9
}

test "a group that's all slow has each relay bypassed once, and not at every turn" {
  slow = ["b", "b1", "b2", "b3"].map(name => "at 0s slow {name} 1s").join("\n")
  outcome = on_two_hubs([slow, "at 5s load 150 every 100ms"])
  expect count_notes(outcome, note => note is :bypassed(_)) == 4
}

type Seconds = Int where 1 <= it <= 20

// A minority of the towers turn slow early on, each by its own lag. The leader isn't among them,
// and it always has a change waiting.
fn with_slow_followers(layout: Layout, lags: [Seconds], seed: Int) -> Scenario {
  var rng = random.new(seed)
  var scenario = layout.scenario([256_000, 1_000_000, 20_000_000], edit rng)
  for edit link in scenario.links { link.delay = rng.between(5, 10) * 1ms }
  scenario.batch_size = 1
  scenario.relay_replies = each(Replies.all)
  scenario.loads.push(Load { start: 0s, count: 3000, interval: 10ms })

  var followers = List.filled_by(layout.tower_count - 1, at => TowerId(at + 1))
  rng.shuffle(edit followers)
  for at, tower in followers[..followers.size / 2] {
    scenario.faults.push((rng.below(30) * 100ms, :slow(tower, lags[at] * 1s)))
  }

  scenario
}

fn expect_pace(take scenario: Scenario, voting: Voting) {
  slow = run(scenario, voting, seed: 1)
  expect not first_tower_stepped_down(slow)

  for edit each in scenario.faults {
    if each.1 is :slow(tower, _) { each.1 = :crash(tower) }
  }

  // The pace may differ a little, since slow towers still put messages on the links.
  crashed = run(scenario, voting, seed: 1)
  expect slow.commit_times.count(time => time > 15s) * 10
    >= crashed.commit_times.count(time => time > 15s) * 8
}

test "on any network, slow followers cost a healthy majority no more than crashed ones would" (
  layout: Layout,
  lags: [Seconds; 4],
  voting: Voting,
  seed: Int,
) {
  set_time_limit(120s)
  expect_pace(with_slow_followers(layout, lags, seed), voting)
}

test "a slow relay doesn't keep its turns by stretching the leader's wait" {
  layout = Layout { tower_count: 6, shape: :line, grouping: :overlapping }
  expect_pace(with_slow_followers(layout, [1, 1], seed: 0), :relayed)
}

test "the relay that stands in for a slow one isn't taken to be slow itself" {
  layout = Layout { tower_count: 5, shape: :star, grouping: :overlapping }
  expect_pace(with_slow_followers(layout, [1, 1], seed: 3), :relayed)
}

test "a relay that was late once gets its turns back, though its stand-in would drop its vote" {
  layout = Layout { tower_count: 9, shape: :line, grouping: :overlapping }
  expect_pace(with_slow_followers(layout, [1, 2, 1, 1], seed: 9), :relayed)
}

test "after a retry, slow towers' old votes don't win them turns over a prompt one" {
  layout = Layout { tower_count: 8, shape: :ring, grouping: :apart }
  expect_pace(with_slow_followers(layout, [1, 9, 3], seed: 2), :relayed)
}

test "a slow member that campaigns after a run of slow relays doesn't stop commits" {
  layout = Layout { tower_count: 7, shape: :star, grouping: :one_group }
  expect_pace(with_slow_followers(layout, [1, 2, 3], seed: 3968750), :relayed)
}

test "slow towers that relay for each other don't promise each other and reject the leader" {
  layout = Layout { tower_count: 9, shape: :mesh, grouping: :apart }
  expect_pace(with_slow_followers(layout, [1, 7, 1, 6], seed: 6), :relayed)
  expect_pace(with_slow_followers(layout, [11, 3, 10, 10], seed: 1), :relayed)
}
