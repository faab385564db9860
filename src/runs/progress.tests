// That changes go on committing, and reach every tower, on narrow links and with odd timings.
import random
import ../layouts { Grouping, Layout, Shape, cut_off }
import ../messages { TowerId }
import ../network { Link }
import ../office { Load }
import ../plan { Replies }
import ../scenario as scenarios { Scenario }
import ../simulation { Outcome, Voting, run }
import ./helpers { towers_with_every_change }

const late_starter = """
  towers hq a b
  link hq a 10Mbit 2ms
  link a b 9.6kbit 2ms
  group a b
  at 0s crash b
  at 1s load 20000 every 5ms
  at 200s restart b
  """

test "a tower that restarts behind a busy narrow link catches up within half an hour" {
  outcome = run(scenarios.parse("{late_starter}\nrun 30m"), each(Voting.all), seed: 1)
  expect towers_with_every_change(outcome) == 3
}

test "a tower that has caught up leaves its link free for a later election" {
  text = "{late_starter}\nrun 2h\nat 1h crash hq\nat 1h change ann 50Mbit"
  outcome = run(scenarios.parse(text), each(Voting.all), seed: 1)
  expect outcome.commit_times[20_000] < 1h + 10s
}

// A load's change takes no more than this on a link.
const change_bytes = 20

fn time_to_carry(changes: Int, rate: Int) -> Duration { 1s * changes * change_bytes * 8 / rate }

// Links a new tower to one of the others. It joins the first group, if there is one.
fn add_outpost(edit scenario: Scenario, rate: Int, edit rng: random.Rng) -> TowerId {
  outpost = scenario.names.size
  scenario.names.add("outpost")
  scenario.links.push(Link { first: rng.below(outpost), second: outpost, rate, delay: 5ms })
  if not scenario.groups.is_empty() { scenario.groups[0].push(outpost) }
  outpost
}

// With `rerouted`, the tower was crashed, and returns with only its narrow backup link.
type Absence = crashed | cut_off | rerouted

test "on any link with room to spare, a tower catches up in a few times what its changes need" (
  layout: Layout,
  absence: Absence,
  voting: Voting,
  seed: Int,
) {
  set_time_limit(120s)
  var rng = random.new(seed)
  var scenario =
    Layout { ..layout, tower_count: max(layout.tower_count, 2) }.scenario([20_000_000], edit rng)
  (rate, missed, back) = (rng.between(4800, 64_000), rng.between(1, 4000), 60s)
  outpost = add_outpost(edit scenario, rate, edit rng)
  if absence == :cut_off {
    cut_off(edit scenario, [outpost], 0s, until: back)
  } else {
    scenario.faults.extend([(0s, :crash(outpost)), (back, :restart(outpost))])
  }

  if absence == :rerouted {
    other = (scenario.links[scenario.links.size - 1].first + 1) % outpost
    scenario.faults.push((back, :cut(scenario.links.size)))
    scenario.links.push(Link { first: other, second: outpost, rate: 20_000_000, delay: 1ms })
  }

  scenario.batch_size = [16, 64][rng.below(2)]
  scenario.relay_replies = Replies.all[rng.below(2)]
  scenario.timing.retry = [50ms, 500ms, 3s][rng.below(3)]
  scenario.loads.push(Load { start: 1s, count: missed, interval: 1ms })
  scenario.length = back + time_to_carry(missed, rate) * 5 + 30s
  expect run(scenario, voting, seed).ledgers[outpost].change_count == missed
}

test "a long retry doesn't hold up a tower that has missed one change" {
  text = "towers hq a b\nlink hq a 1Mbit 1ms\nlink hq b 1Mbit 1ms\nretry 1h\nat 2s change ann fast"
  scenario = scenarios.parse("{text}\nat 1s crash b\nat 3s restart b\nrun 10s")
  expect towers_with_every_change(run(scenario, each(Voting.all), seed: 1)) == 3
}

test "every change commits in a line of 45 towers on 9.6kbit links, led from one end" {
  var text = "towers t0\nat 1s load 200 every 10ms\nrun 10m\n"
  for at in 1..45 { text.add("towers t{at}\nlink t{at - 1} t{at} 9.6kbit 5ms\n") }
  expect run(scenarios.parse(text), each(Voting.all), seed: 1).commit_times.size == 200
}

// Each tower may crash, the first leader included, so long as a majority is left.
fn crash_a_minority(edit scenario: Scenario, by: Duration, edit rng: random.Rng) {
  var towers = List.filled_by(scenario.names.size, at => TowerId(at))
  rng.shuffle(edit towers)
  for tower in towers[..rng.between(0, (towers.size - 1) / 2)] {
    scenario.faults.push((by * rng.below(3) / 2, :crash(tower)))
  }
}

test "however narrow the links, changes commit in a few times what a copy for each tower needs" (
  layout: Layout,
  voting: Voting,
  seed: Int,
) {
  set_time_limit(120s)
  var rng = random.new(seed)
  rate = [300, 600, 1200, 2400][rng.below(4)]
  var scenario = layout.scenario([rate, rate * [1, 4, 1000][rng.below(3)]], edit rng)
  scenario.batch_size = [16, 64][rng.below(2)]
  scenario.relay_replies = Replies.all[rng.below(2)]
  changes = scenario.batch_size * 10
  scenario.loads.push(Load { start: 1s, count: changes, interval: 10ms })

  needed = time_to_carry(changes * layout.tower_count, rate)
  crash_a_minority(edit scenario, by: needed / 2, rng: edit rng)
  if not scenario.links.is_empty() {
    link = rng.below(scenario.links.size)
    scenario.faults.extend([(needed / 4, :cut(link)), (needed / 2, :mend(link))])
  }

  scenario.length = needed * 8
  expect run(scenario, voting, seed).commit_times.size == changes
}

// The towers only know the routes with no link cut, so they take the backup link to be fast.
test "a cut that moves a majority's route onto a narrow link doesn't bring a flood of retries" {
  links = "link hq a 10Mbit 1ms\nlink hq b 1200bit 1ms\nlink a b 10Mbit 1ms\nat 1s cut hq a"
  scenario = scenarios.parse("towers hq a b\n{links}\ngroup a b\nat 2s load 320 every 1ms\nrun 5m")
  expect run(scenario, each(Voting.all), seed: 1).commit_times.size == 320
}

test "after a long outage, a hopeless link to one tower doesn't slow the others' recovery" {
  var text = "towers hq a b c hut\nlink c hut 1bit 1ms\nat 1h change ann fast\nrun 3603s\n"
  for name in "a b c".words() {
    text.add("link hq {name} 1Mbit 1ms\nat 5s cut hq {name}\nat 1h mend hq {name}\n")
  }

  expect run(scenarios.parse(text), each(Voting.all), seed: 1).commit_times.size == 1
}

// Heartbeats alone are more than b's link can carry.
test "a link that nobody needed for an hour doesn't hold up commits for long once it's needed" {
  text = "towers hq a b\nlink hq a 1Mbit 1ms\nlink hq b 300bit 1ms\nat 1h crash a"
  scenario = scenarios.parse("{text}\nat 1h change ann fast\nrun 65m")
  expect run(scenario, each(Voting.all), seed: 1).commit_times.size == 1
}

test "however long a narrow link has been overloaded, commits soon go on when it's needed" (
  shape: Shape,
  grouping: Grouping,
  voting: Voting,
  seed: Int,
) {
  set_time_limit(120s)
  var rng = random.new(seed)
  layout = Layout { tower_count: [2, 4][rng.below(2)], shape, grouping }
  var scenario = layout.scenario([20_000_000], edit rng)
  _ = add_outpost(edit scenario, rng.between(300, 2400), edit rng)
  scenario.relay_replies = Replies.all[rng.below(2)]
  crash = rng.between(1, 30) * 1m
  scenario.loads.push(Load { start: 0s, count: crash / 200ms, interval: 200ms })
  for _ in 0..layout.tower_count / 2 {
    scenario.faults.push((crash, :crash(rng.below(layout.tower_count))))
  }

  scenario.loads.push(Load { start: crash + 1s, count: 1, interval: 1s })
  scenario.length = crash + 5m
  outcome = run(scenario, voting, seed)
  expect outcome.commit_times.size == outcome.orders.size
}

test "with a long retry, a crashed relay doesn't stop commits" {
  scenario = scenarios.parse("""
    towers a b c d
    link a b 10Mbit 5ms
    link b c 1Mbit 20ms
    link b d 10Mbit 5ms
    group a b d
    at 0s crash d
    retry 2m
    relay-replies {each("many", "one")}
    at 10s change ann 50Mbit
    run 1h
    """)
  expect run(scenario, :relayed, seed: 1).commit_times.size == 1
}

const retries = [10ms, 2s, 5s, 20s, 29s, 30s, 2m, 1h, 24h]

// Requests that a cut loses get no retry for a long time, whether they're polls or changes.
test "whatever the ratio of retry to election, a majority that can reach each other commits" (
  layout: Layout,
  voting: Voting,
  seed: Int,
) {
  set_time_limit(120s)
  var rng = random.new(seed)
  var scenario = layout.scenario([256_000, 1_000_000, 20_000_000], edit rng)
  scenario.timing.retry = retries[rng.below(retries.size)]
  scenario.timing.election = [100ms, 4s, 4s][rng.below(3)]
  scenario.relay_replies = Replies.all[rng.below(2)]
  scenario.loads.push(Load { start: 10s, count: 30, interval: 1s })
  crash_a_minority(edit scenario, by: 30s, rng: edit rng)
  for tower in 0..layout.tower_count {
    if rng.chance(0.2) { scenario.faults.push((0s, :slow(tower, 300ms))) }
    if rng.chance(0.3) {
      cut_off(edit scenario, [tower], rng.below(20) * 1s, until: 30s)
    }
  }

  scenario.length = 15m
  expect run(scenario, voting, seed).commit_times.size == 30
}

test "with a long retry, a majority that needs a very slow tower still commits" {
  text = "towers a b c d e\nlink a b 1Mbit 1ms\nlink b c 1Mbit 1ms\ngroup b c\nat 0s slow c 300s"
  scenario = scenarios.parse("{text}\nretry {each("2m", "24h")}\nat 0s change ann fast\nrun 2h")
  expect run(scenario, each(Voting.all), seed: 1).commit_times.size == 1
}
