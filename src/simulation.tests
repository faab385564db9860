import ./scenario as scenarios

// Nine towers. The leader's uplink reaches two groups of four, each around its own hub.
const valley = """
  towers hq a a1 a2 a3 b b1 b2 b3
  link hq a 256kbit 5ms
  link a b 10Mbit 2ms
  link a a1 5Mbit 1ms
  link a a2 5Mbit 1ms
  link a a3 5Mbit 1ms
  link b b1 5Mbit 1ms
  link b b2 5Mbit 1ms
  link b b3 5Mbit 1ms
  group a a1 a2 a3
  group b b1 b2 b3
  run 20s
  at 1s load 40 every 100ms
  """

fn in_valley(lines: [Str], voting: Voting = :relayed) -> Outcome {
  run(scenarios.parse("{valley}\n{lines.join("\n")}"), voting, seed: 1)
}

fn Outcome.towers_with_every_change(self) -> Int {
  @ledgers.count(ledger => ledger.changes() == @orders.map(order => order.change))
}

fn Outcome.saw(self, is_wanted: fn(Note) -> Bool) -> Bool {
  @sightings.any(each => is_wanted(each.note))
}

test "relays commit the same changes with a third of the uplink's bytes" {
  (relayed, direct) = (in_valley([]), in_valley([], :direct))
  expect relayed.towers_with_every_change() == 9 and direct.towers_with_every_change() == 9
  for lane in 0..2 {
    expect relayed.lanes[lane].bytes * 3 < direct.lanes[lane].bytes
  }

  expect relayed.sightings.all(each => each.note is :campaigned(_) | :elected(_))
}

// At 8kbit a byte takes 1 ms. The pair exchanges a prepare, a promise, a proposal and a vote.
test "time and bytes add up on a single link" {
  text = "towers a b\nlink a b 8kbit 10ms\nat 0s change ann fast\nrun 400ms"
  outcome = run(scenarios.parse(text), :direct, seed: 1)
  bytes = outcome.lanes[0].bytes + outcome.lanes[1].bytes
  expect outcome.commit_times == [bytes * 1ms + 4 * 10ms]
}

test "slow members don't hold up their groups" {
  outcome = in_valley(["at 0s slow a3 2s", "at 0s slow b3 2s"])
  expect outcome.towers_with_every_change() == 9
  expect outcome.saw(note => note is :sent_partial_bundle)
  expect outcome.commit_times[39] - outcome.orders[39].time < 300ms
}

test "failed relays are bypassed, and catch up when they return" {
  outcome = in_valley(["at 2s crash a", "at 2s crash b", "at 8s restart a"])
  expect outcome.saw(note => note == :bypassed(1)) and outcome.saw(note => note == :bypassed(5))
  expect outcome.commit_times[39] < 6s
  expect outcome.towers_with_every_change() == 8
}

test "four towers of nine commit nothing, and a fifth is enough" {
  down = ["at 0s crash a", "at 0s crash a1", "at 0s crash a2", "at 0s crash a3", "at 0s crash b"]
  voting = each(Voting.all)
  expect in_valley(down, voting).commit_times.is_empty()
  outcome = in_valley([down.join("\n"), "at 3s restart a3"], voting)
  expect outcome.commit_times[0] > 3s and outcome.towers_with_every_change() == 5
}

test "a leader that was cut off is replaced, and steps down when it returns" {
  outcome = in_valley(["at 2s cut hq a", "at 9s mend hq a", "heartbeat 3s"])
  expect outcome.sightings.any(each => each.tower == 0 and each.note is :stepped_down(_))
  expect outcome.towers_with_every_change() == 9
}

// Tower a1 campaigns while it's cut off. The others make a majority without it when it returns.
test "one member's higher ballot reaches the leader through a relay" {
  outcome = in_valley(["at 2s cut a a1", "at 8s mend a a1"])
  relayed = outcome.sightings.first_where(each => each.note is :relayed_rejection(_))
    else panic("no rejection was relayed")
  :relayed_rejection(higher) = relayed.note else panic("it was found by its note")
  expect higher.leader == 2 and relayed.tower != 2
  expect outcome.sightings.any(each => each.tower == 0 and each.note == :stepped_down(higher))
  expect outcome.towers_with_every_change() == 9
}

test "a majority that needs a tower slower than the election timeout still commits" {
  text = "towers a b c d e\nlink a b 1Mbit 1ms\nlink b c 1Mbit 1ms\ngroup b c\nat 0s slow c 10s"
  outcome = run(scenarios.parse("{text}\nat 0s change ann fast\nrun 5m"), each(Voting.all), seed: 1)
  expect outcome.commit_times.size == 1
}

test "a lone tower is its own majority" {
  outcome = run(scenarios.parse("towers a\nat 1s change ann fast"), :relayed, seed: 1)
  expect outcome.commit_times == [1s]
}

type Nine = Int where 0 <= it <= 8
type Eight = Int where 0 <= it <= 7
type Trouble = crash(Nine) | reboot(Nine) | slow(Nine) | cut(Eight)
type Troubles = List<(Trouble, Eight, Eight)> where it.size <= 10

test "once any trouble ends, every tower gets every change, once and in order" (
  troubles: Troubles,
  voting: Voting,
  is_lossy: Bool,
  seed: Int,
) {
  set_time_limit(120s)
  var scenario = scenarios.parse("{valley}\ngroup a1 b1 b2\nrun 90s\nheartbeat 1s")
  if is_lossy {
    for edit link in scenario.links { link.loss = 0.01 }
  }

  for (trouble, start, length) in troubles {
    (from, until) = (start * 700ms, start * 700ms + length * 1.5s)
    scenario.faults.extend(match trouble {
      :crash(tower) => [(from, :crash(tower)), (until, :restart(tower))]
      :reboot(tower) => [(from, :restart(tower)), (until, :restart(tower))]
      :slow(tower) => [(from, :slow(tower, 3s)), (until, :slow(tower, 0s))]
      :cut(link) => [(from, :cut(link)), (until, :mend(link))]
    })
  }

  outcome = run(scenario, voting, seed)
  expect outcome.towers_with_every_change() == 9
  for at, time in outcome.commit_times { expect time > outcome.orders[at].time }
}

test "an overloaded link fills up, and carries no more than its capacity" {
  outcome = in_valley(["at 0s load 9000 every 500us", "run 4s"], each(Voting.all))
  capacity = 256_000 / 8 * 4
  expect capacity * 7 / 10 < outcome.lanes[0].bytes <= capacity
}
