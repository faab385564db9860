// What crashes, slow towers and cuts do, and that nothing commits while they leave no majority.
import ../layouts { Conditions, Layout, conditions_at }
import ../scenario as scenarios { Scenario }
import ../simulation { Voting, run }
import ./helpers { on_two_hubs, stormy, towers_with_every_change }

// Three towers in a line, with a change at 2s. Tower c is down, so the change needs b's vote.
fn commit_times_in_line(lines: [Str]) -> List<Duration> {
  text = "towers a b c\nlink a b 1Gbit 0s\nlink b c 1Gbit 0s\nat 0s crash c\nat 2s change ann fast"
  run(scenarios.parse("{text}\n{lines.join("\n")}"), each(Voting.all), seed: 1).commit_times
}

test "a slow tower votes late by just its delay, until that ends" {
  expect commit_times_in_line(["heartbeat 3s", "at 1s slow b 300ms"]).map(time => time.ms())
    == [2300]
  expect commit_times_in_line(["heartbeat 3s", "at 1s slow b 300ms", "at 1.5s slow b 0s"])
      .map(time => time.ms())
    == [2000]
}

test "a tower that's slow as well as crashed doesn't vote" {
  expect commit_times_in_line(["at 1s slow b 300ms", "at 1.5s crash b"]).is_empty()
  expect commit_times_in_line(["at 1s crash b", "at 1.5s slow b 300ms"]).is_empty()
}

test "a crash loses what a slow tower hadn't yet received" {
  expect commit_times_in_line(["heartbeat 3s", "at 1s slow b 300ms", "at 2.1s crash b"]).is_empty()
}

test "mending one link leaves another cut" {
  expect commit_times_in_line(["at 1s cut a b", "at 1s cut b c", "at 1.5s mend b c"]).is_empty()
}

test "a lone tower is its own majority" {
  outcome = run(scenarios.parse("towers a\nat 1s change ann fast"), :relayed, seed: 1)
  expect outcome.commit_times == [1s]
}

test "four towers of nine commit nothing, and a fifth is enough" {
  down = ["at 0s crash a", "at 0s crash a1", "at 0s crash a2", "at 0s crash a3", "at 0s crash b"]
  voting = each(Voting.all)
  expect on_two_hubs(down, voting).commit_times.is_empty()
  outcome = on_two_hubs([down.join("\n"), "at 3s restart a3"], voting)
  expect outcome.commit_times[0] > 3s and towers_with_every_change(outcome) == 5
}

// Counts a tower as up, and a link as open, if it was at any time from `start` to `end`.
fn at_best(scenario: Scenario, start: Duration, end: Duration) -> Conditions {
  var best = conditions_at(scenario, start)
  for (time, fault) in scenario.faults {
    if time < start or time > end { continue }
    if fault is :restart(tower) { best.is_up[tower] = true }
    if fault is :mend(link) { best.is_open[link] = true }
  }

  best
}

test "no change commits while the scenario has a majority down or cut apart" (
  layout: Layout,
  voting: Voting,
  seed: Int,
) {
  set_time_limit(120s)
  scenario = stormy(layout, seed)
  outcome = run(scenario, voting, seed)
  for at, committed in outcome.commit_times {
    made = outcome.orders[at].time
    expect made <= committed
    expect 2 * at_best(scenario, made, committed).largest_party(scenario.links).size
      > layout.tower_count
  }
}
