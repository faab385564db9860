// That a tower which has been away soon gets what it missed.
import random
import ../layouts { Layout, cut_off }
import ../network { Link }
import ../office { Load }
import ../plan { Replies }
import ../scenario as scenarios
import ../simulation { Voting, run }
import ./helpers { add_outpost, time_to_carry, towers_with_every_change }

const late_starter = """
  towers hq a b
  link hq a 10Mbit 2ms
  link a b 9.6kbit 2ms
  group a b
  at 0s crash b
  at 1s load 20000 every 5ms
  at 200s restart b
  """

test "a tower that restarts behind a busy narrow link catches up within half an hour" {
  outcome = run(scenarios.parse("{late_starter}\nrun 30m"), each(Voting.all), seed: 1)
  expect towers_with_every_change(outcome) == 3
}

test "a tower that has caught up leaves its link free for a later election" {
  text = "{late_starter}\nrun 2h\nat 1h crash hq\nat 1h change ann 50Mbit"
  outcome = run(scenarios.parse(text), each(Voting.all), seed: 1)
  expect outcome.commit_times[20_000] < 1h + 10s
}

// With `rerouted`, the tower was crashed, and returns with only its narrow backup link.
type Absence = crashed | cut_off | rerouted

test "on any link with room to spare, a tower catches up in a few times what its changes need" (
  layout: Layout,
  absence: Absence,
  voting: Voting,
  seed: Int,
) {
  set_time_limit(120s)
  var rng = random.new(seed)
  var scenario =
    Layout { ..layout, tower_count: max(layout.tower_count, 2) }.scenario([20_000_000], edit rng)
  (rate, missed, back) = (rng.between(4800, 64_000), rng.between(1, 4000), 60s)
  outpost = add_outpost(edit scenario, rate, edit rng)
  if absence == :cut_off {
    cut_off(edit scenario, [outpost], 0s, until: back)
  } else {
    scenario.faults.extend([(0s, :crash(outpost)), (back, :restart(outpost))])
  }

  if absence == :rerouted {
    other = (scenario.links[scenario.links.size - 1].first + 1) % outpost
    scenario.faults.push((back, :cut(scenario.links.size)))
    scenario.links.push(Link { first: other, second: outpost, rate: 20_000_000, delay: 1ms })
  }

  scenario.batch_size = [16, 64][rng.below(2)]
  scenario.relay_replies = Replies.all[rng.below(2)]
  scenario.timing.retry = [50ms, 500ms, 3s][rng.below(3)]
  scenario.loads.push(Load { start: 1s, count: missed, interval: 1ms })
  scenario.length = back + time_to_carry(missed, rate) * 5 + 30s
  expect run(scenario, voting, seed).ledgers[outpost].change_count == missed
}

test "a long retry doesn't hold up a tower that has missed one change" {
  text = "towers hq a b\nlink hq a 1Mbit 1ms\nlink hq b 1Mbit 1ms\nretry 1h\nat 2s change ann fast"
  scenario = scenarios.parse("{text}\nat 1s crash b\nat 3s restart b\nrun 10s")
  expect towers_with_every_change(run(scenario, each(Voting.all), seed: 1)) == 3
}
