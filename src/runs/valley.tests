// What the towers of scenarios/valley.txt achieve when something is changed or goes wrong.
import random
import ../capacity
import ../layouts { cut_off }
import ../messages { TowerId }
import ../outbox { Note }
import ../report { Comparison }
import ../scenario as scenarios { Scenario }
import ../simulation { Outcome, Voting, run }
import ./helpers {
  count_notes, first_tower_stepped_down, had_one_election, towers_with_every_change,
}

const valley_file: [u8] = embed "../../scenarios/valley.txt"

fn valley(lines: [Str]) -> Scenario {
  text = valley_file.utf8() else panic("the sample is text")
  scenarios.parse("{text}\n{lines.join("\n")}")
}

fn Scenario.ids(self, names: Str) -> List<TowerId> {
  names.words().map(name => TowerId(@names.position(name) else panic("no such tower")))
}

fn Outcome.slowest_commit(self) -> Duration {
  waits = List.filled_by(@commit_times.size, at => @commit_times[at] - @orders[at].time)
  waits.max() else panic("nothing committed")
}

test "the valley's summary, with nothing changed" {
  scenario = valley([])
  (relayed, direct) = (run(scenario, :relayed, seed: 1), run(scenario, :direct, seed: 1))
  expect Comparison { scenario, relayed, direct }.summary() == """
    19 towers, majority 10, 2,500 changes in 30s

                                 relayed     direct
    changes committed              2,500      2,450
    towers that have them all         19          1
    median time to commit         0.062s     2.045s
    longest time to commit        0.089s     4.651s
    bytes on hq's links          367,221  1,100,661
    bytes on all links         2,919,960  2,750,760
    elections won                      1          1
    last leader                       hq         hq
    retries                            0          0
    partial bundles                    0          0
    relays bypassed                    0          0
    repeated votes ignored             0          0
    rejections relayed                 0          0

    """
}

test "behind a 9.6kbit uplink, another tower takes over in the direct run alone" {
  var scenario = valley(["run 2m"])
  scenario.links[0].rate = 9600
  (voting, winners) = each((Voting.relayed, "hq"), (Voting.direct, "hq north"))
  wins = run(scenario, voting, seed: 1).sightings.filter(each => each.note is :elected(_))
  expect wins.map(win => scenario.name(win.tower)).join(" ") == winners
}

test "a fast link to an annex doesn't make the leader fill its narrow uplink with retries" {
  var scenario = valley(["run 2m", "towers annex", "link hq annex 100Mbit 1ms"])
  scenario.links[0].rate = 24_000
  outcome = run(scenario, :direct, seed: 1)
  expect count_notes(outcome, note => note is :retried) == 0 and outcome.commit_times.size >= 977
}

// Copies for the south never leave hq, so they mustn't pile up in hq's idea of its uplink.
test "after a long cut, a leader is still quick to repeat a request that's lost" {
  cut_south = "at 1s cut north south\nat 1s cut east south"
  outcome =
    run(valley([cut_south, "at 24s cut hq north\nat 24.3s mend hq north"]), :direct, seed: 1)
  expect had_one_election(outcome)
  expect outcome.commit_times.any(time => 24.4s < time < 25.5s)
}

test "a tower on a hopeless link doesn't keep the leader from bypassing failed relays" {
  var scenario =
    valley(["at 0s crash north\nat 0s crash east", "towers hut", "link s5 hut 1bit 1ms"])
  if each(true, false) { scenario.groups[2].push(19) }
  outcome = run(scenario, :relayed, seed: 1)
  expect had_one_election(outcome) and outcome.commit_times.size == 2500
}

test "two hubs that are slow by 300ms cost little more than two that have crashed" {
  outcome = run(valley(["at 0s slow north 300ms", "at 0s slow east 300ms"]), :relayed, seed: 1)
  expect outcome.commit_times.size >= 2400
}

// The valley's groups each list their hub first.
test "whichever two hubs turn slow, and by whatever delays, 2,400 changes commit" (seed: Int) {
  set_time_limit(120s)
  var rng = random.new(seed), scenario = valley([])
  (quick, scale) = (rng.below(3), [150ms, 600ms, 10s][rng.below(3)])
  for at, group in scenario.groups {
    delay = scale * rng.between(25, 100) / 100
    if at != quick { scenario.faults.push((0s, :slow(group[0], delay))) }
  }

  expect run(scenario, :relayed, seed: 1).commit_times.size >= 2400
}

test "a slow hub's vote isn't taken for a prompt answer to the retry that it caused" {
  outcome = run(valley(["at 0s slow east 543ms", "at 0s slow south 543ms"]), :relayed, seed: 1)
  expect outcome.commit_times.size >= 2400
}

// What e1 sends after the first 6s. That's about twice as much while it shares the hub's turns.
fn later_bytes_from_e1(lines: [Str]) -> Int {
  totals = ["run 6s", "run 30s"].map(length => {
    scenario = valley([lines.join("\n"), length])
    lanes = run(scenario, :relayed, seed: 1).lanes
    lanes.filter(lane => scenario.name(lane.from) == "e1").sum(lane => lane.bytes)
  })

  totals[1] - totals[0]
}

test "a hub that recovers gets its turns back" {
  (calm, slow) = (later_bytes_from_e1([]), "at 0s slow east {each("80ms", "300ms", "1s")}")
  expect later_bytes_from_e1([slow]) > calm * 3 / 2

  // Runs differ by a few rounds.
  expect later_bytes_from_e1([slow, "at 2s slow east 0s"]) < calm * 105 / 100
}

test "a hub that's very slow loses its turns even if every answer is a little late" {
  slow_hubs = ["at 0s slow hq 50ms", "at 0s slow north 1s", "at 0s slow east 1s"]
  expect run(valley(slow_hubs), :relayed, seed: 1).commit_times.size == 2500
}

// The leader keeps its place, those that were away catch up, and with relays nobody waits long.
fn expect_smooth_return(scenario: Scenario, voting: Voting) {
  outcome = run(scenario, voting, seed: 1)
  expect had_one_election(outcome)
  expect not first_tower_stepped_down(outcome)
  if voting == :direct { return }
  expect outcome.orders.size == 2500 and towers_with_every_change(outcome) == 19
  expect outcome.slowest_commit() <= 1s
}

test "a tower that returns from a cut doesn't depose hq" {
  expect_smooth_return(valley(["at 5s cut north n1", "at 15s mend north n1"]), each(Voting.all))
}

test "nor does all of the south" {
  cuts = ["north", "east"].map(hub => "at 5s cut {hub} south\nat 20s mend {hub} south")
  expect_smooth_return(valley([cuts.join("\n")]), each(Voting.all))
}

test "nor does the largest minority, which leaves no vote to spare" {
  var scenario = valley([])
  names = each("south s1 s2 s3 s4 s5 n2 e2 e4", "n1 n2 n4 n5 e1 e2 e4 e5 s1")
  cut_off(edit scenario, scenario.ids(names), each(5s, 7527ms), until: 20s)
  expect_smooth_return(scenario, :relayed)
}

test "whichever minority is cut off and returns, hq stays, and no change takes over 1s" (
  seed: Int,
) {
  set_time_limit(120s)
  var rng = random.new(seed), scenario = valley([])
  var away = if rng.chance(0.3) { copy scenario.groups[rng.between(1, 2)] } else { List<TowerId>() }
  var members =
    scenario.groups.flat_map(group => copy group[1..]).filter(tower => not away.has(tower))
  rng.shuffle(edit members)
  away.extend(members[..9 - away.size - rng.below(4)])
  from = rng.between(2000, 8000) * 1ms
  cut_off(edit scenario, away, from, until: from + rng.between(100, 15_000) * 1ms)
  expect_smooth_return(scenario, :relayed)
}

test "towers that catch up behind a narrow uplink don't crowd hq's requests off it" {
  var scenario = valley(["run 8m"])
  scenario.links[0].rate = each(24_000, 64_000)
  cut_off(edit scenario, copy scenario.groups[2], 5s, until: 20s)
  outcome = run(scenario, each(Voting.all), seed: 1)
  expect had_one_election(outcome)
  expect outcome.orders.size == 2500 and towers_with_every_change(outcome) == 19
}

test "within a 1s deadline, relays carry 292 changes a second and direct voting carries 86" {
  (voting, rate) = each((Voting.relayed, 292), (Voting.direct, 86))
  expect capacity.Search(valley(["deadline 1s"])).run(voting, seed: 1)?.rate == rate
}

fn with_slow_members(names: Str, replies: Str) -> Outcome {
  slow = names.words().map(name => "at 0s slow {name} 300ms").join("\n")
  run(valley([slow, "relay-replies {replies}"]), :relayed, seed: 1)
}

// The second lane is north > hq.
test "with six slow members, relays that reply once save two thirds of the bytes to hq" {
  (replies, bytes) = each(("many", 91_127), ("one", 31_287))
  outcome = with_slow_members("n4 n5 e4 e5 s4 s5", replies)
  expect outcome.lanes[1].bytes == bytes and outcome.commit_times.size == 2500
}

test "with ten, every commit needs a slow vote, and relays that reply once leave it to retries" {
  (replies, committed) = each(("many", 1327), ("one", 161))
  expect with_slow_members("n3 n4 n5 e3 e4 e5 s2 s3 s4 s5", replies).commit_times.size == committed
}

test "every change commits though every link has only 4.8kbit" {
  var scenario = valley(["run 20m"])
  for edit link in scenario.links { link.rate = 4800 }
  expect run(scenario, each(Voting.all), seed: 1).commit_times.size == 2500
}

// Gives the one link to each of these members that delay.
fn Scenario.make_distant(edit self, members: [TowerId], delay: Duration) {
  for edit link in @links {
    if members.has(link.second) { link.delay = delay }
  }
}

test "with two or six members on satellite links, every change commits within 1s" {
  var scenario = valley([])
  scenario.make_distant(scenario.ids(each("n1 e1", "n1 e1 n2 e2 s1 s2")), 280ms)
  outcome = run(scenario, :relayed, seed: 1)
  expect outcome.commit_times.size == 2500 and outcome.slowest_commit() <= 1s
}

test "whichever minority of members is distant, no change takes over 1s, as if they had crashed" (
  seed: Int,
) {
  set_time_limit(120s)
  var rng = random.new(seed), scenario = valley(["relay-replies {each("many", "one")}"])
  var members = scenario.groups.flat_map(group => copy group[1..])
  rng.shuffle(edit members)
  for member in members[..rng.between(1, 9)] {
    scenario.make_distant([member], rng.between(50, 600) * 1ms)
  }

  outcome = run(scenario, :relayed, seed: 1)
  expect outcome.commit_times.size == 2500 and outcome.slowest_commit() <= 1s
}

test "distant towers relay while the near ones are down, and give way when those return" {
  var scenario = valley(["relay-replies {each("many", "one")}", "run 45s"])
  scenario.make_distant(scenario.ids("n1 n2 e1 e2 s1 s2"), 280ms)
  for tower in scenario.ids("east e3 e4 e5 south s3 s4 s5") {
    scenario.faults.extend([(3s, :crash(tower)), (8s, :restart(tower))])
  }

  outcome = run(scenario, :relayed, seed: 1)
  expect outcome.commit_times.any(time => 5s < time < 8s) and outcome.commit_times.size == 2500
}
