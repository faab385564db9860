// When a leader keeps its place, and when it's replaced.
import random
import ../layouts { Layout, conditions_at, cut_off }
import ../messages { TowerId }
import ../office { Load }
import ../plan { Replies }
import ../scenario as scenarios
import ../simulation { Voting, run }
import ./helpers {
  count_notes, first_tower_stepped_down, had_one_election, on_two_hubs, towers_with_every_change,
}

test "a member that's slower than the election timeout doesn't unseat the leader" {
  lag = each("5s", "8s", "15s")
  outcome =
    on_two_hubs(["at 2s slow a1 {lag}", "at 5s load 100 every 500ms", "run 1m"], each(Voting.all))
  expect outcome.commit_times.size == 140
  for at, time in outcome.commit_times { expect time - outcome.orders[at].time < 1s }
}

test "on any network, minorities that are cut off and return never unseat the leader" (
  layout: Layout,
  voting: Voting,
  seed: Int,
) {
  set_time_limit(120s)
  var rng = random.new(seed)
  var scenario = layout.scenario([256_000, 1_000_000, 20_000_000], edit rng)
  scenario.length = 90s
  scenario.relay_replies = each(Replies.all)
  scenario.loads.push(Load { start: 0s, count: 60, interval: 1s })

  // One minority leaves after another. Any towers that lose their route with it count as part of
  // it.
  var followers = List.filled_by(layout.tower_count - 1, at => TowerId(at + 1)), from = 1s
  for _ in 0..3 {
    rng.shuffle(edit followers)
    (until, before) = (from + rng.between(100, 18_000) * 1ms, scenario.faults.size)
    cut_off(edit scenario, followers[..rng.between(0, followers.size / 2)], from, until)
    party = conditions_at(scenario, from).largest_party(scenario.links)
    if not party.has(0) or 2 * party.size <= layout.tower_count { scenario.faults.truncate(before) }
    from = until + rng.between(1, 2000) * 1ms
  }

  outcome = run(scenario, voting, seed)
  expect had_one_election(outcome)
  expect not first_tower_stepped_down(outcome)
  expect towers_with_every_change(outcome) == layout.tower_count
}

test "a leader that was cut off is replaced, and steps down when it returns" {
  outcome = on_two_hubs(["at 2s cut hq a", "at 9s mend hq a", "heartbeat 3s"])
  expect first_tower_stepped_down(outcome)
  expect towers_with_every_change(outcome) == 9
}

// Tower a1 takes over between two of hq's heartbeats, while hq and both hubs are away.
test "a member's higher ballot reaches the leader through a relay" {
  outcome = on_two_hubs([
    "heartbeat 8s\nat 6s cut hq a\nat 6s crash a\nat 6s crash b",
    "at 12s mend hq a\nat 12s restart a\nat 12s restart b\nrun 30s",
  ])
  relayed = outcome.sightings.first_where(each => each.note is :relayed_rejection(_))
    else panic("no rejection was relayed")
  :relayed_rejection(higher) = relayed.note else panic("it was found by its note")
  expect higher.leader == 2 and relayed.tower != 2
  expect outcome.sightings.any(each => each.tower == 0 and each.note == :stepped_down(higher))
  expect towers_with_every_change(outcome) == 9
}

// Tower a wins its poll while hq is away, and is cut off before any other tower hears its campaign.
test "a tower that was cut off in mid-campaign deposes the leader that has since recovered" {
  voting = each(Voting.all)
  var scenario = scenarios.parse("""
    towers hq a b c d
    link hq b 1Mbit 10ms
    link a b 1Mbit 10ms
    link b c 1Mbit 10ms
    link b d 1Mbit 10ms
    group b a c d
    at 0s load 20 every 1s
    at 1500ms cut hq b
    """)
  campaign = run(scenario, voting, seed: 1).sightings
      .first_where(each => each.tower == 1 and each.note is :campaigned(_))
    else panic("a won no poll")
  :campaigned(higher) = campaign.note else panic("it was found by its note")
  scenario.faults.push((campaign.time + 1ms, :mend(0)))
  cut_off(edit scenario, [1], campaign.time + 1ms, until: 15s)

  // Until a returns, hq has a majority that hears it promptly.
  outcome = run(scenario, voting, seed: 1)
  expect outcome.sightings.count(each => each.time < 15s and each.note is :elected(_)) == 1
  expect 14s < outcome.commit_times[14] < 14.5s

  deposed = outcome.sightings.first_where(each => each.tower == 0 and each.note is :stepped_down(_))
    else panic("hq kept its place")
  expect deposed.note == :stepped_down(higher) and 15s < deposed.time < 15.5s
  expect towers_with_every_change(outcome) == 5
}

test "a leader that restarts has to win another election" {
  outcome = on_two_hubs(["at 2s crash hq", "at 2.1s restart hq"], each(Voting.all))
  expect count_notes(outcome, note => note is :elected(_)) == 2
  expect outcome.commit_times.all(time => time < 2s or time > 6s)
  expect towers_with_every_change(outcome) == 9
}

test "a leader or a candidate that's too slow to hear its votes is replaced" {
  trouble = each("at 0s slow hq 1h", "at 2s slow hq 1h", "at 2s slow a 1h\nat 2s crash hq")
  expect on_two_hubs([trouble], each(Voting.all)).commit_times.size == 40
}
