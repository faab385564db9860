// That changes go on committing while a majority can reach each other, whatever else is wrong.
import random
import ../layouts { Grouping, Layout, Shape, conditions_at, cut_off }
import ../messages { TowerId }
import ../office { Load }
import ../plan { Replies }
import ../scenario as scenarios { Scenario }
import ../simulation { Voting, commits_a_change, run }
import ./helpers { add_outpost, forked_four, time_to_carry, towers_with_every_change, two_hubs }

// Crashes, cuts and loss.

type Nine = Int where 0 <= it <= 8
type Eight = Int where 0 <= it <= 7
type Trouble = crash(Nine) | reboot(Nine) | slow(Nine) | cut(Eight)
type Troubles = List<(Trouble, Eight, Eight)> where it.size <= 10

test "once any trouble ends, every tower gets every change, once and in order" (
  troubles: Troubles,
  voting: Voting,
  is_lossy: Bool,
  seed: Int,
) {
  set_time_limit(120s)
  var scenario = scenarios.parse("{two_hubs}\ngroup a1 b1 b2\nrun 90s\nheartbeat 1s")
  scenario.relay_replies = each(Replies.all)
  if is_lossy {
    for edit link in scenario.links { link.loss = 0.01 }
  }

  for (trouble, start, length) in troubles {
    (from, until) = (start * 700ms, start * 700ms + length * 1.5s)
    scenario.faults.extend(match trouble {
      :crash(tower) => [(from, :crash(tower)), (until, :restart(tower))]
      :reboot(tower) => [(from, :restart(tower)), (until, :restart(tower))]
      :slow(tower) => [(from, :slow(tower, 3s)), (until, :slow(tower, 0s))]
      :cut(link) => [(from, :cut(link)), (until, :mend(link))]
    })
  }

  outcome = run(scenario, voting, seed)
  expect towers_with_every_change(outcome) == 9
  for at, time in outcome.commit_times { expect time > outcome.orders[at].time }
}

type Lasting = crashed | slow | deaf | cut_off
type Lastings = List<(Lasting, Nine, Eight)> where it.size <= 8

// Adds each trouble for good, unless it would leave no majority that's healthy and connected.
fn add_lasting(edit scenario: Scenario, troubles: [(Lasting, Nine, Eight)]) {
  for (trouble, which, start) in troubles {
    (tower, time, before) = (which % scenario.names.size, start * 700ms, scenario.faults.size)
    match trouble {
      :crashed => scenario.faults.push((time, :crash(tower)))
      :slow => scenario.faults.push((time, :slow(tower, 1s)))
      :deaf => scenario.faults.push((time, :slow(tower, 1h)))
      :cut_off => for at, link in scenario.links {
        if link.first == tower or link.second == tower { scenario.faults.push((time, :cut(at))) }
      }
    }

    if 2 * healthy_party(scenario).size <= scenario.names.size { scenario.faults.truncate(before) }
  }
}

fn healthy_party(scenario: Scenario) -> List<TowerId> {
  var last = conditions_at(scenario, scenario.length)
  for tower, lag in last.lags {
    if lag > 0s { last.is_up[tower] = false }
  }

  last.largest_party(scenario.links)
}

fn expect_progress(layout: Layout, troubles: [(Lasting, Nine, Eight)], voting: Voting, seed: Int) {
  var rng = random.new(seed)
  var scenario = layout.scenario([256_000, 1_000_000, 20_000_000], edit rng)
  scenario.length = 70s
  scenario.relay_replies = each(Replies.all)
  scenario.loads.push(Load { start: 0s, count: 40, interval: 1s })
  add_lasting(edit scenario, troubles)

  outcome = run(scenario, voting, seed)
  for tower in healthy_party(scenario) {
    expect outcome.ledgers[tower].changes() == outcome.orders.map(order => order.change)
  }
}

test "on any network, a healthy majority gets every change though the rest never recover" (
  layout: Layout,
  troubles: Lastings,
  voting: Voting,
  seed: Int,
) {
  set_time_limit(120s)
  expect_progress(layout, troubles, voting, seed)
}

test "a tower catches up while four deaf candidates keep asking for its vote" {
  layout = Layout { tower_count: 9, shape: :line, grouping: :overlapping }
  expect_progress(
    layout,
    [(:deaf, 4, 0), (:deaf, 1, 0), (:deaf, 5, 0), (:deaf, 2, 1)],
    :direct,
    seed: 18,
  )
}

// Slow towers.

test "a majority that needs a tower slower than the election timeout still commits" {
  text = "towers a b c d e\nlink a b 1Mbit 1ms\nlink b c 1Mbit 1ms\ngroup b c\nat 0s slow c 10s"
  outcome = run(scenarios.parse("{text}\nat 0s change ann fast\nrun 5m"), each(Voting.all), seed: 1)
  expect outcome.commit_times.size == 1
}

test "a majority that needs a tower slower than the longest election timeout still commits" {
  text = "towers a b c d e\nlink a b 1Mbit 1ms\nlink b c 1Mbit 1ms\ngroup b c\nat 0s slow c 100s"
  outcome = run(scenarios.parse("{text}\nat 0s change ann fast\nrun 1h"), each(Voting.all), seed: 1)
  expect outcome.commit_times.size == 1
}

test "a leader is given longer when every tower is slow" {
  text = "towers a b\nlink a b 1Mbit 1ms\nat 0s slow a 100s\nat 0s slow b 100s\nrun 1h"
  outcome = run(scenarios.parse("{text}\nat 0s load 3 every 10m"), each(Voting.all), seed: 1)
  expect outcome.commit_times.size == 3
}

type Lag = Int where 0 <= it <= 150

test "on any network, a change commits in the end however many towers are slow" (
  layout: Layout,
  lags: [Lag; 9],
  voting: Voting,
  seed: Int,
) {
  set_time_limit(120s)
  var rng = random.new(seed)
  var scenario = layout.scenario([256_000, 20_000_000], edit rng)
  scenario.length = 3h
  scenario.relay_replies = each(Replies.all)
  scenario.loads.push(Load { start: 0s, count: 1, interval: 1s })
  for tower in 0..layout.tower_count { scenario.faults.push((0s, :slow(tower, lags[tower] * 1s))) }

  expect commits_a_change(scenario, voting, seed)
}

// Narrow links.

test "every change commits in a line of 45 towers on 9.6kbit links, led from one end" {
  var text = "towers t0\nat 1s load 200 every 10ms\nrun 10m\n"
  for at in 1..45 { text.add("towers t{at}\nlink t{at - 1} t{at} 9.6kbit 5ms\n") }
  expect run(scenarios.parse(text), each(Voting.all), seed: 1).commit_times.size == 200
}

// Each tower may crash, the first leader included, so long as a majority is left.
fn crash_a_minority(edit scenario: Scenario, by: Duration, edit rng: random.Rng) {
  var towers = List.filled_by(scenario.names.size, at => TowerId(at))
  rng.shuffle(edit towers)
  for tower in towers[..rng.between(0, (towers.size - 1) / 2)] {
    scenario.faults.push((by * rng.below(3) / 2, :crash(tower)))
  }
}

test "however narrow the links, changes commit in a few times what a copy for each tower needs" (
  layout: Layout,
  voting: Voting,
  seed: Int,
) {
  set_time_limit(120s)
  var rng = random.new(seed)
  rate = [300, 600, 1200, 2400][rng.below(4)]
  var scenario = layout.scenario([rate, rate * [1, 4, 1000][rng.below(3)]], edit rng)
  scenario.batch_size = [16, 64][rng.below(2)]
  scenario.relay_replies = Replies.all[rng.below(2)]
  changes = scenario.batch_size * 10
  scenario.loads.push(Load { start: 1s, count: changes, interval: 10ms })

  needed = time_to_carry(changes * layout.tower_count, rate)
  crash_a_minority(edit scenario, by: needed / 2, rng: edit rng)
  if not scenario.links.is_empty() {
    link = rng.below(scenario.links.size)
    scenario.faults.extend([(needed / 4, :cut(link)), (needed / 2, :mend(link))])
  }

  scenario.length = needed * 8
  expect run(scenario, voting, seed).commit_times.size == changes
}

// The towers only know the routes with no link cut, so they take the backup link to be fast.
test "a cut that moves a majority's route onto a narrow link doesn't bring a flood of retries" {
  links = "link hq a 10Mbit 1ms\nlink hq b 1200bit 1ms\nlink a b 10Mbit 1ms\nat 1s cut hq a"
  scenario = scenarios.parse("towers hq a b\n{links}\ngroup a b\nat 2s load 320 every 1ms\nrun 5m")
  expect run(scenario, each(Voting.all), seed: 1).commit_times.size == 320
}

test "after a long outage, a hopeless link to one tower doesn't slow the others' recovery" {
  var text = "towers hq a b c hut\nlink c hut 1bit 1ms\nat 1h change ann fast\nrun 3603s\n"
  for name in "a b c".words() {
    text.add("link hq {name} 1Mbit 1ms\nat 5s cut hq {name}\nat 1h mend hq {name}\n")
  }

  expect run(scenarios.parse(text), each(Voting.all), seed: 1).commit_times.size == 1
}

// Heartbeats alone are more than b's link can carry.
test "a link that nobody needed for an hour doesn't hold up commits for long once it's needed" {
  text = "towers hq a b\nlink hq a 1Mbit 1ms\nlink hq b 300bit 1ms\nat 1h crash a"
  scenario = scenarios.parse("{text}\nat 1h change ann fast\nrun 65m")
  expect run(scenario, each(Voting.all), seed: 1).commit_times.size == 1
}

test "however long a narrow link has been overloaded, commits soon go on when it's needed" (
  shape: Shape,
  grouping: Grouping,
  voting: Voting,
  seed: Int,
) {
  set_time_limit(120s)
  var rng = random.new(seed)
  layout = Layout { tower_count: [2, 4][rng.below(2)], shape, grouping }
  var scenario = layout.scenario([20_000_000], edit rng)
  _ = add_outpost(edit scenario, rng.between(300, 2400), edit rng)
  scenario.relay_replies = Replies.all[rng.below(2)]
  crash = rng.between(1, 30) * 1m
  scenario.loads.push(Load { start: 0s, count: crash / 200ms, interval: 200ms })
  for _ in 0..layout.tower_count / 2 {
    scenario.faults.push((crash, :crash(rng.below(layout.tower_count))))
  }

  scenario.loads.push(Load { start: crash + 1s, count: 1, interval: 1s })
  scenario.length = crash + 5m
  outcome = run(scenario, voting, seed)
  expect outcome.commit_times.size == outcome.orders.size
}

// A long `retry`.

test "with a long retry, a crashed relay doesn't stop commits" {
  scenario = scenarios.parse("""
    {forked_four}
    at 0s crash d
    retry 2m
    relay-replies {each("many", "one")}
    at 10s change ann 50Mbit
    run 1h
    """)
  expect run(scenario, :relayed, seed: 1).commit_times.size == 1
}

// Through relays, each round needs two retries.
test "slow members don't stop commits through relays that reply once, however long the retry" {
  var text = "towers hq a b c d e f\ngroup a b c d e f\nrelay-replies one\nat 0s crash hq\n"
  for name in "a b c d e f".words() {
    text.add("link hq {name} 1Mbit 1ms\nat 0s slow {name} 300ms\n")
  }

  text.add("retry {each("500ms", "4s", "29s", "30s", "2m", "5m")}\nat 1s load 5 every 1m\nrun 1h")
  expect run(scenarios.parse(text), :relayed, seed: 1).commit_times.size == 5
}

test "with a long retry, a majority that needs a very slow tower still commits" {
  text = "towers a b c d e\nlink a b 1Mbit 1ms\nlink b c 1Mbit 1ms\ngroup b c\nat 0s slow c 300s"
  scenario = scenarios.parse("{text}\nretry {each("2m", "24h")}\nat 0s change ann fast\nrun 2h")
  expect run(scenario, each(Voting.all), seed: 1).commit_times.size == 1
}

const retries = [10ms, 2s, 5s, 20s, 29s, 30s, 2m, 1h, 24h]

// Requests that a cut loses get no retry for a long time, whether they're polls or changes.
test "whatever the ratio of retry to election, a majority that can reach each other commits" (
  layout: Layout,
  voting: Voting,
  seed: Int,
) {
  set_time_limit(120s)
  var rng = random.new(seed)
  var scenario = layout.scenario([256_000, 1_000_000, 20_000_000], edit rng)
  scenario.timing.retry = retries[rng.below(retries.size)]
  scenario.timing.election = [100ms, 4s, 4s][rng.below(3)]
  scenario.relay_replies = Replies.all[rng.below(2)]
  scenario.loads.push(Load { start: 10s, count: 30, interval: 1s })
  crash_a_minority(edit scenario, by: 30s, rng: edit rng)
  for tower in 0..layout.tower_count {
    if rng.chance(0.2) { scenario.faults.push((0s, :slow(tower, 300ms))) }
    if rng.chance(0.3) {
      cut_off(edit scenario, [tower], rng.below(20) * 1s, until: 30s)
    }
  }

  scenario.length = 15m
  expect run(scenario, voting, seed).commit_times.size == 30
}
