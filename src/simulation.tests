import random
import ./layouts { Conditions, Grouping, Layout, Shape, add_faults, conditions_at, cut_off }
import ./messages { Envelope, Round }
import ./office { Load }
import ./plan { Replies }
import ./runs/helpers {
  count_notes, first_tower_stepped_down, had_one_election, on_two_hubs, towers_with_every_change,
  two_hubs,
}
import ./samples { routes_over }
import ./scenario as scenarios

test "relays commit the same changes with a third of the uplink's bytes" {
  (relayed, direct) = (on_two_hubs([]), on_two_hubs([], :direct))
  expect towers_with_every_change(relayed) == 9 and towers_with_every_change(direct) == 9
  for lane in 0..2 {
    expect relayed.lanes[lane].bytes * 3 < direct.lanes[lane].bytes
  }

  expect relayed.sightings.all(each => each.note is :campaigned(_) | :elected(_))
}

// At 8kbit a byte takes 1 ms. The pair exchanges a prepare, a promise, a proposal and a vote.
test "time and bytes add up on a single link" {
  text = "towers a b\nlink a b 8kbit 10ms\nat 0s change ann fast\nrun 400ms"
  outcome = run(scenarios.parse(text), :direct, seed: 1)
  bytes = outcome.lanes[0].bytes + outcome.lanes[1].bytes
  expect outcome.commit_times == [bytes * 1ms + 4 * 10ms]
}

test "slow members don't hold up their groups" {
  outcome = on_two_hubs(["at 0s slow a3 2s", "at 0s slow b3 2s"])
  expect towers_with_every_change(outcome) == 9
  expect count_notes(outcome, note => note is :sent_partial_bundle) > 0
  expect outcome.commit_times[39] - outcome.orders[39].time < 300ms
}

test "failed relays are bypassed, and catch up when they return" {
  outcome = on_two_hubs(["at 2s crash a", "at 2s crash b", "at 8s restart a"])
  expect count_notes(outcome, note => note == :bypassed(1)) > 0
    and count_notes(outcome, note => note == :bypassed(5)) > 0
  expect outcome.commit_times[39] < 6s
  expect towers_with_every_change(outcome) == 8
}

test "a slow relay stays bypassed while its late votes arrive, and returns once it's quick" {
  lag = each("700ms", "1s", "3s")
  outcome = on_two_hubs([
    "at 2s slow a {lag}\nat 2s slow b {lag}\nat 5s load 150 every 100ms",
    "at 12s slow a 0s\nat 17s crash a",
  ])
  for at, time in outcome.commit_times {
    if 4s < time < 17s { expect time - outcome.orders[at].time < 300ms }
  }

  // Tower a had to be a relay again to be bypassed a second time.
  bypasses = outcome.sightings.filter(each => each.note is :bypassed(_))
  expect bypasses.map(each => (each.time.seconds(), each.note))
    == [(2, :bypassed(1)), (2, :bypassed(5)), (17, :bypassed(1))]
}

// Tower a is nearly always the relay, and a3 is its dead member. A stand-in would send partial
// bundles too.
test "a relay doesn't lose its turns for waiting on a dead member, whatever the uplink or the wait" {
  var scenario = scenarios.parse("{two_hubs}\nat 0s crash a3\nat 0s load 3000 every 5ms")
  scenario.links[0].rate = each(16_000, 256_000)
  scenario.links[1].rate = 1_000_000_000_000
  scenario.timing.relay_wait = each(10ms, 100ms, 700ms)
  outcome = run(scenario, :relayed, seed: 1)
  expect count_notes(outcome, note => note is :bypassed(_)) == 0
  expect not outcome.sightings.any(each => each.note is :sent_partial_bundle and each.tower != 1)
}

// Only as a relay does b send more than its own votes.
test "a relay that's far from its stand-in gets its turns back when it recovers" {
  text = "towers hq a b\nlink hq a 1Mbit 75ms\nlink hq b 1Mbit 75ms\ngroup a b\nat 1s load 100 every 200ms"
  (calm, recovered) = (text, "{text}\nat 2s slow b 1s\nat 5s slow b 0s")
  bytes =
    [calm, recovered].map(each => run(scenarios.parse(each), :relayed, seed: 1).lanes[3].bytes)
  expect bytes[1] * 10 > bytes[0] * 9
}

test "a member that's slower than the election timeout doesn't unseat the leader" {
  lag = each("5s", "8s", "15s")
  outcome =
    on_two_hubs(["at 2s slow a1 {lag}", "at 5s load 100 every 500ms", "run 1m"], each(Voting.all))
  expect outcome.commit_times.size == 140
  for at, time in outcome.commit_times { expect time - outcome.orders[at].time < 1s }
}

test "a group that's all slow has each relay bypassed once, and not at every turn" {
  slow = ["b", "b1", "b2", "b3"].map(name => "at 0s slow {name} 1s").join("\n")
  outcome = on_two_hubs([slow, "at 5s load 150 every 100ms"])
  expect count_notes(outcome, note => note is :bypassed(_)) == 4
}

test "four failed relays in a row are bypassed within the election timeout" {
  var text = "towers hq e f g h a b c d\ngroup a b c d e f g h\nat 1s load 100 every 100ms\n"
  for name in "a b c d".words() { text.add("link hq {name} 100Mbit 1ms\nat 2s crash {name}\n") }
  for name in "e f g h".words() { text.add("link hq {name} 1Mbit 1ms\n") }
  outcome = run(scenarios.parse(text), :relayed, seed: 1)
  expect count_notes(outcome, note => note is :stepped_down(_)) == 0
    and outcome.commit_times.size == 100
  for at, time in outcome.commit_times { expect time - outcome.orders[at].time < 4s }
}

test "four towers of nine commit nothing, and a fifth is enough" {
  down = ["at 0s crash a", "at 0s crash a1", "at 0s crash a2", "at 0s crash a3", "at 0s crash b"]
  voting = each(Voting.all)
  expect on_two_hubs(down, voting).commit_times.is_empty()
  outcome = on_two_hubs([down.join("\n"), "at 3s restart a3"], voting)
  expect outcome.commit_times[0] > 3s and towers_with_every_change(outcome) == 5
}

test "a leader that was cut off is replaced, and steps down when it returns" {
  outcome = on_two_hubs(["at 2s cut hq a", "at 9s mend hq a", "heartbeat 3s"])
  expect first_tower_stepped_down(outcome)
  expect towers_with_every_change(outcome) == 9
}

// Tower a1 takes over between two of hq's heartbeats, while hq and both hubs are away.
test "a member's higher ballot reaches the leader through a relay" {
  outcome = on_two_hubs([
    "heartbeat 8s\nat 6s cut hq a\nat 6s crash a\nat 6s crash b",
    "at 12s mend hq a\nat 12s restart a\nat 12s restart b\nrun 30s",
  ])
  relayed = outcome.sightings.first_where(each => each.note is :relayed_rejection(_))
    else panic("no rejection was relayed")
  :relayed_rejection(higher) = relayed.note else panic("it was found by its note")
  expect higher.leader == 2 and relayed.tower != 2
  expect outcome.sightings.any(each => each.tower == 0 and each.note == :stepped_down(higher))
  expect towers_with_every_change(outcome) == 9
}

// Tower a wins its poll while hq is away, and is cut off before any other tower hears its campaign.
test "a tower that was cut off in mid-campaign deposes the leader that has since recovered" {
  voting = each(Voting.all)
  var scenario = scenarios.parse("""
    towers hq a b c d
    link hq b 1Mbit 10ms
    link a b 1Mbit 10ms
    link b c 1Mbit 10ms
    link b d 1Mbit 10ms
    group b a c d
    at 0s load 20 every 1s
    at 1500ms cut hq b
    """)
  campaign = run(scenario, voting, seed: 1).sightings
      .first_where(each => each.tower == 1 and each.note is :campaigned(_))
    else panic("a won no poll")
  :campaigned(higher) = campaign.note else panic("it was found by its note")
  scenario.faults.push((campaign.time + 1ms, :mend(0)))
  cut_off(edit scenario, [1], campaign.time + 1ms, until: 15s)

  // Until a returns, hq has a majority that hears it promptly.
  outcome = run(scenario, voting, seed: 1)
  expect outcome.sightings.count(each => each.time < 15s and each.note is :elected(_)) == 1
  expect 14s < outcome.commit_times[14] < 14.5s

  deposed = outcome.sightings.first_where(each => each.tower == 0 and each.note is :stepped_down(_))
    else panic("hq kept its place")
  expect deposed.note == :stepped_down(higher) and 15s < deposed.time < 15.5s
  expect towers_with_every_change(outcome) == 5
}

test "a majority that needs a tower slower than the election timeout still commits" {
  text = "towers a b c d e\nlink a b 1Mbit 1ms\nlink b c 1Mbit 1ms\ngroup b c\nat 0s slow c 10s"
  outcome = run(scenarios.parse("{text}\nat 0s change ann fast\nrun 5m"), each(Voting.all), seed: 1)
  expect outcome.commit_times.size == 1
}

test "a majority that needs a tower slower than the longest election timeout still commits" {
  text = "towers a b c d e\nlink a b 1Mbit 1ms\nlink b c 1Mbit 1ms\ngroup b c\nat 0s slow c 100s"
  outcome = run(scenarios.parse("{text}\nat 0s change ann fast\nrun 1h"), each(Voting.all), seed: 1)
  expect outcome.commit_times.size == 1
}

// Through relays, each round needs two retries.
test "slow members don't stop commits through relays that reply once, however long the retry" {
  var text = "towers hq a b c d e f\ngroup a b c d e f\nrelay-replies one\nat 0s crash hq\n"
  for name in "a b c d e f".words() {
    text.add("link hq {name} 1Mbit 1ms\nat 0s slow {name} 300ms\n")
  }

  text.add("retry {each("500ms", "4s", "29s", "30s", "2m", "5m")}\nat 1s load 5 every 1m\nrun 1h")
  expect run(scenarios.parse(text), :relayed, seed: 1).commit_times.size == 5
}

test "a leader or a candidate that's too slow to hear its votes is replaced" {
  trouble = each("at 0s slow hq 1h", "at 2s slow hq 1h", "at 2s slow a 1h\nat 2s crash hq")
  expect on_two_hubs([trouble], each(Voting.all)).commit_times.size == 40
}

test "a leader is given longer when every tower is slow" {
  text = "towers a b\nlink a b 1Mbit 1ms\nat 0s slow a 100s\nat 0s slow b 100s\nrun 1h"
  outcome = run(scenarios.parse("{text}\nat 0s load 3 every 10m"), each(Voting.all), seed: 1)
  expect outcome.commit_times.size == 3
}

test "a lone tower is its own majority" {
  outcome = run(scenarios.parse("towers a\nat 1s change ann fast"), :relayed, seed: 1)
  expect outcome.commit_times == [1s]
}

type Nine = Int where 0 <= it <= 8
type Eight = Int where 0 <= it <= 7
type Trouble = crash(Nine) | reboot(Nine) | slow(Nine) | cut(Eight)
type Troubles = List<(Trouble, Eight, Eight)> where it.size <= 10

test "once any trouble ends, every tower gets every change, once and in order" (
  troubles: Troubles,
  voting: Voting,
  is_lossy: Bool,
  seed: Int,
) {
  set_time_limit(120s)
  var scenario = scenarios.parse("{two_hubs}\ngroup a1 b1 b2\nrun 90s\nheartbeat 1s")
  scenario.relay_replies = each(Replies.all)
  if is_lossy {
    for edit link in scenario.links { link.loss = 0.01 }
  }

  for (trouble, start, length) in troubles {
    (from, until) = (start * 700ms, start * 700ms + length * 1.5s)
    scenario.faults.extend(match trouble {
      :crash(tower) => [(from, :crash(tower)), (until, :restart(tower))]
      :reboot(tower) => [(from, :restart(tower)), (until, :restart(tower))]
      :slow(tower) => [(from, :slow(tower, 3s)), (until, :slow(tower, 0s))]
      :cut(link) => [(from, :cut(link)), (until, :mend(link))]
    })
  }

  outcome = run(scenario, voting, seed)
  expect towers_with_every_change(outcome) == 9
  for at, time in outcome.commit_times { expect time > outcome.orders[at].time }
}

test "an overloaded link fills up, and carries no more than its capacity" {
  outcome = on_two_hubs(["at 0s load 9000 every 500us", "run 4s"], each(Voting.all))
  capacity = 256_000 / 8 * 4
  expect capacity * 7 / 10 < outcome.lanes[0].bytes <= capacity
}

// The changes take about 30s to cross the link, and each batch well under the election timeout.
test "a narrow uplink isn't choked by the leader's own retries" {
  text = "towers a b\nlink a b 1kbit 5ms\nat 1s load 200 every 10ms\nrun 45s"
  expect run(scenarios.parse(text), :direct, seed: 1).commit_times.size == 200
}

type Share = Int where 1000 <= it <= 8000

// A share of the uplink carries a full batch within the election timeout. Overlapping groups can
// need one more copy than there are towers.
test "behind any uplink that's full, the leader repeats nothing while nothing fails" (
  layout: Layout,
  share: Share,
  voting: Voting,
  seed: Int,
) {
  var rng = random.new(seed)
  var scenario = layout.scenario([20_000_000], edit rng)
  scenario.links = List.filled_by(layout.tower_count - 1, at => Link {
    first: min(at, 1),
    second: at + 1,
    rate: if at == 0 { share * (layout.tower_count + 1) } else { 20_000_000 },
    delay: 5ms,
  })

  scenario.loads.push(Load { start: 1s, count: 20_000, interval: 1ms })
  scenario.length = 20s
  outcome = run(scenario, voting, seed)
  expect count_notes(outcome, note => note is :retried | :stepped_down(_)) == 0
  expect outcome.commit_times.size > 5 * scenario.batch_size
}

// Any link may be narrow, whether it's the leader's, a relay's or a member's. Each carries a copy
// of a full batch in 40 to 330 ms.
fn with_narrow_links(layout: Layout, seed: Int) -> Scenario {
  var rng = random.new(seed)
  var scenario = layout.scenario([rng.between(8, 64) * 1000, 20_000_000], edit rng)
  scenario.loads.push(Load { start: 1s, count: 1000, interval: 1ms })
  scenario.timing.election = 1h  // No link falls half of this behind, so each is waited for.
  scenario
}

// The longest that any one link needs for these requests, and for the copies that relays pass on.
fn Network.longest_share(edit self, asks: [Envelope]) -> Duration {
  var bits = List.filled(@lanes.size, 0), copies = copy asks
  for each in asks {
    :ask(request, members) = each.message else panic("these are requests")
    for to in members {
      copies.push(Envelope { from: each.to, to, message: :ask(request, []) })
    }
  }

  for each in copies {
    var at = each.from
    while @next_lane(at, each.to) is some(lane) {
      bits[lane] += 8 * each.message.wire_bytes()
      at = @lanes[lane].to
    }
  }

  var longest = 0s
  for at, lane in @lanes {
    longest = max(longest, 1s * bits[at] / @links[lane.link].rate)
  }

  longest
}

// With relays, votes and missed batches can hold a request or its answers up, so there may be
// retries.
fn expect_no_early_retries(scenario: Scenario, voting: Voting) {
  var simulation = Simulation(scenario, voting, seed: 1), earliest_retry = 0s
  while simulation.agenda.pending.peek() is some(next) and next.time <= scenario.length {
    (time, is_leader) = (next.time, next.event == :wake(0))
    (seen, posted) = (simulation.sightings.size, simulation.cluster.next_ticket)
    expect simulation.step()
    asks = List
      .filled_by(simulation.cluster.next_ticket - posted, at => posted + at)
      .filter_map(ticket => simulation.cluster.in_flight.get(ticket))
      .filter(each => each.message is :ask(_, _))
    if not is_leader or asks.is_empty() { continue }

    if simulation.sightings[seen..].any(each => each.note is :retried) {
      expect voting == :relayed and time >= earliest_retry
    }

    earliest_retry = time + simulation.network.longest_share(asks) + scenario.timing.retry
  }

  expect not simulation.sightings.any(each => each.note is :stepped_down(_))
  expect simulation.commit_times.size > 2 * scenario.batch_size
}

test "wherever the narrow links are, no retry comes before each has had time for its share" (
  layout: Layout,
  voting: Voting,
  seed: Int,
) {
  set_time_limit(120s)
  expect_no_early_retries(with_narrow_links(layout, seed), voting)
}

test "a retry for votes or a request that other traffic holds up still waits for each link" {
  (tower_count, grouping, seed) = each((8, Grouping.overlapping, 1), (9, Grouping.one_group, 21))
  layout = Layout { tower_count, shape: :ring, grouping }
  expect_no_early_retries(with_narrow_links(layout, seed), :relayed)
}

// The link to towers 1 and 2 falls 30s behind, and then holds up a relay that's needed.
test "a link that's far behind is waited for, unless that would take half the election time" {
  layout = Layout { tower_count: 8, shape: :tree, grouping: :overlapping }
  var scenario = with_narrow_links(layout, seed: 20_000_000)
  expect_no_early_retries(scenario, :relayed)
  scenario.timing.election = 1m
  outcome = run(scenario, :relayed, seed: 1)
  expect outcome.commit_times.any(time => 11.5s < time < 13s)
  expect had_one_election(outcome)
}

test "a link is given time for a relay's copies, and for earlier requests that it still holds" {
  (tower_count, grouping, seed) = each((9, Grouping.overlapping, 11), (7, Grouping.apart, -1))
  layout = Layout { tower_count, shape: :tree, grouping }
  outcome = run(with_narrow_links(layout, seed), :relayed, seed: 1)
  expect count_notes(outcome, note => note is :retried) == 0
}

// A batch takes 2.4s to reach b, and the leader can't know that a won't answer first.
test "a very narrow link gets no second copy while the leader repeats itself to another tower" {
  text = "towers hq a b\nlink hq a 1Mbit 1ms\nlink hq b 1kbit 5ms\nat 0s crash a"
  outcome = run(scenarios.parse("{text}\nat 1s load 200 every 10ms\nrun 45s"), :direct, seed: 1)
  expect outcome.commit_times.size == 200
}

// Until a crashes, nothing waits for b's link, and it falls about 3s behind.
test "a link that has fallen behind gets no second copies once a majority needs it" {
  text = "towers hq a b\nlink hq a 1Mbit 1ms\nlink hq b 4kbit 5ms\nat 1s load 600 every 50ms"
  var simulation = Simulation(scenarios.parse("{text}\nat 2.5s crash a\nrun 45s"), :direct, seed: 1)
  while simulation.step() {
    slots = simulation.cluster.in_flight.filter_map((_, each) => {
      if each.to == 2 and each.message is :ask(:accept(proposal), _) { proposal.slot } else { none }
    })

    expect Set.of(slots).size == slots.size
  }

  expect simulation.commit_times.size == 600
}

// Tower r has the most capacity, so it's the first relay.
test "a relay on a hopeless link is bypassed, though its members are needed" {
  links = "link hq a 1Mbit 1ms\nlink hq b 1Mbit 1ms\nlink hq r 1bit 1ms\nlink r s 1Gbit 1ms"
  text = "towers hq a b r s\n{links}\ngroup a b r\nat 1s load 20 every 1s"
  outcome = run(scenarios.parse(text), :relayed, seed: 1)
  expect outcome.commit_times.size == 20
  expect had_one_election(outcome)
}

// Three towers in a line, with a change at 2s. Tower c is down, so the change needs b's vote.
fn commit_times_in_line(lines: [Str]) -> List<Duration> {
  text = "towers a b c\nlink a b 1Gbit 0s\nlink b c 1Gbit 0s\nat 0s crash c\nat 2s change ann fast"
  run(scenarios.parse("{text}\n{lines.join("\n")}"), each(Voting.all), seed: 1).commit_times
}

test "a slow tower votes late by just its delay, until that ends" {
  expect commit_times_in_line(["heartbeat 3s", "at 1s slow b 300ms"]).map(time => time.ms())
    == [2300]
  expect commit_times_in_line(["heartbeat 3s", "at 1s slow b 300ms", "at 1.5s slow b 0s"])
      .map(time => time.ms())
    == [2000]
}

test "a tower that's slow as well as crashed doesn't vote" {
  expect commit_times_in_line(["at 1s slow b 300ms", "at 1.5s crash b"]).is_empty()
  expect commit_times_in_line(["at 1s crash b", "at 1.5s slow b 300ms"]).is_empty()
}

test "a crash loses what a slow tower hadn't yet received" {
  expect commit_times_in_line(["heartbeat 3s", "at 1s slow b 300ms", "at 2.1s crash b"]).is_empty()
}

test "a leader that restarts has to win another election" {
  outcome = on_two_hubs(["at 2s crash hq", "at 2.1s restart hq"], each(Voting.all))
  expect count_notes(outcome, note => note is :elected(_)) == 2
  expect outcome.commit_times.all(time => time < 2s or time > 6s)
  expect towers_with_every_change(outcome) == 9
}

test "mending one link leaves another cut" {
  expect commit_times_in_line(["at 1s cut a b", "at 1s cut b c", "at 1.5s mend b c"]).is_empty()
}

// The load is more than the slowest links can carry, so faults strike while there are queues.
fn stormy(layout: Layout, seed: Int) -> Scenario {
  var rng = random.new(seed)
  var scenario = layout.scenario([16_000, 64_000, 1_000_000], edit rng)
  for edit link in scenario.links {
    link.loss = if rng.chance(0.2) { 0.05 } else { 0 }
  }

  scenario.length = 6s
  scenario.timing.election = 1.5s
  scenario.batch_size = rng.between(1, 16)
  scenario.loads.push(Load { start: 0s, count: 200, interval: 25ms })
  add_faults(edit scenario, rng.below(30), scenario.length, edit rng)
  scenario
}

test "event by event, faults do what the scenario says and links keep to their capacity" (
  layout: Layout,
  voting: Voting,
  seed: Int,
) {
  set_time_limit(120s)
  scenario = stormy(layout, seed)
  var simulation = Simulation(scenario, voting, seed)
  var last_arrivals = simulation.network.lanes.map(lane => scenario.links[lane.link].delay)
  while simulation.agenda.pending.peek() is some(next) and next.time <= scenario.length {
    (time, event) = (next.time, next.event)
    expect time >= simulation.agenda.now
    conditions = conditions_at(scenario, time)
    (towers, lanes) = (copy simulation.cluster.towers, copy simulation.network.lanes)
    expect simulation.step()
    if event is :fault(_) { continue }

    for id, host in simulation.hosts {
      expect host.is_up == conditions.is_up[id] and host.lag == conditions.lags[id]
      if not host.is_up { expect simulation.cluster.towers[id] == towers[id] }
    }

    for at, lane in simulation.network.lanes {
      crossed = lane.bytes - lanes[at].bytes
      expect crossed == match event {
        :arrive(used, parcel) if used == at and conditions.is_open[lane.link] => parcel.bytes
        else => 0
      }

      if crossed == 0 { continue }
      gap = time - replace(edit last_arrivals[at], time)
      expect crossed * 8_000_000 <= gap.micros() * scenario.links[lane.link].rate
    }
  }
}

// This looks only at the messages that reach each tower and that leave it.
test "whatever fails, relays that reply once send no more bundles for a round than they got requests" (
  layout: Layout,
  seed: Int,
) {
  set_time_limit(120s)
  scenario = Scenario { ..stormy(layout, seed), relay_replies: :one }
  var simulation = Simulation(scenario, :relayed, seed), unanswered = Map<(TowerId, Round), Int>()
  while simulation.agenda.pending.peek() is some(next) and next.time <= scenario.length {
    if next.event is :hand_over(parcel)
        and simulation.cluster.in_flight.get(parcel.ticket)?.message is some(:ask(request, _)) {
      unanswered.increment((parcel.to, request.round()))
    }

    posted = simulation.cluster.next_ticket
    expect simulation.step()
    for ticket in posted..simulation.cluster.next_ticket {
      sent = simulation.cluster.in_flight.get(ticket) else continue  // It had no route.
      :votes(bundle) = sent.message else continue
      edit left = unanswered.get_or_insert((sent.from, bundle.round), 0)
      left -= 1
      expect left >= 0 and bundle.voters.has(sent.from)
    }
  }
}

test "direct voting takes no notice of relay-replies" (layout: Layout, seed: Int) {
  set_time_limit(120s)
  scenario = stormy(layout, seed)
  expect run(Scenario { ..scenario, relay_replies: :one }, :direct, seed)
    == run(scenario, :direct, seed)
}

fn Event.parcel(self) -> Parcel? {
  match self {
    :arrive(_, parcel) | :hand_over(parcel) => parcel
    :fault(_) | :wake(_) => none
  }
}

// Rejections travel as any other message does, so none is dropped between a relay and its leader.
test "with no link cut or lossy, each message that's posted reaches its tower just once" (
  layout: Layout,
  voting: Voting,
  seed: Int,
) {
  set_time_limit(120s)
  var scenario = stormy(layout, seed), handed_over = List<Int>()
  scenario.faults.retain(each => each.1 is not :cut(_))
  for edit link in scenario.links { link.loss = 0 }

  var simulation = Simulation(scenario, voting, seed)
  while simulation.agenda.pending.peek() is some(next) and next.time <= scenario.length {
    if next.event is :hand_over(parcel) { handed_over.push(parcel.ticket) }
    expect simulation.step()
  }

  on_the_way = simulation.agenda.pending.unordered().filter_map(each => each.event.parcel()?.ticket)
  expect on_the_way.sorted() == simulation.cluster.in_flight.keys().sorted()
  expect (handed_over + on_the_way.map(ticket => Int(ticket))).sorted()
    == List.filled_by(simulation.cluster.next_ticket, ticket => ticket)
}

// Counts a tower as up, and a link as open, if it was at any time from `start` to `end`.
fn at_best(scenario: Scenario, start: Duration, end: Duration) -> Conditions {
  var best = conditions_at(scenario, start)
  for (time, fault) in scenario.faults {
    if time < start or time > end { continue }
    if fault is :restart(tower) { best.is_up[tower] = true }
    if fault is :mend(link) { best.is_open[link] = true }
  }

  best
}

test "no change commits while the scenario has a majority down or cut apart" (
  layout: Layout,
  voting: Voting,
  seed: Int,
) {
  set_time_limit(120s)
  scenario = stormy(layout, seed)
  outcome = run(scenario, voting, seed)
  for at, committed in outcome.commit_times {
    made = outcome.orders[at].time
    expect made <= committed
    expect 2 * at_best(scenario, made, committed).largest_party(scenario.links).size
      > layout.tower_count
  }
}

type Lasting = crashed | slow | deaf | cut_off
type Lastings = List<(Lasting, Nine, Eight)> where it.size <= 8

// Adds each trouble for good, unless it would leave no majority that's healthy and connected.
fn add_lasting(edit scenario: Scenario, troubles: [(Lasting, Nine, Eight)]) {
  for (trouble, which, start) in troubles {
    (tower, time, before) = (which % scenario.names.size, start * 700ms, scenario.faults.size)
    match trouble {
      :crashed => scenario.faults.push((time, :crash(tower)))
      :slow => scenario.faults.push((time, :slow(tower, 1s)))
      :deaf => scenario.faults.push((time, :slow(tower, 1h)))
      :cut_off => for at, link in scenario.links {
        if link.first == tower or link.second == tower { scenario.faults.push((time, :cut(at))) }
      }
    }

    if 2 * healthy_party(scenario).size <= scenario.names.size { scenario.faults.truncate(before) }
  }
}

fn healthy_party(scenario: Scenario) -> List<TowerId> {
  var last = conditions_at(scenario, scenario.length)
  for tower, lag in last.lags {
    if lag > 0s { last.is_up[tower] = false }
  }

  last.largest_party(scenario.links)
}

fn expect_progress(layout: Layout, troubles: [(Lasting, Nine, Eight)], voting: Voting, seed: Int) {
  var rng = random.new(seed)
  var scenario = layout.scenario([256_000, 1_000_000, 20_000_000], edit rng)
  scenario.length = 70s
  scenario.relay_replies = each(Replies.all)
  scenario.loads.push(Load { start: 0s, count: 40, interval: 1s })
  add_lasting(edit scenario, troubles)

  outcome = run(scenario, voting, seed)
  for tower in healthy_party(scenario) {
    expect outcome.ledgers[tower].changes() == outcome.orders.map(order => order.change)
  }
}

test "on any network, a healthy majority gets every change though the rest never recover" (
  layout: Layout,
  troubles: Lastings,
  voting: Voting,
  seed: Int,
) {
  set_time_limit(120s)
  expect_progress(layout, troubles, voting, seed)
}

test "on any network, the leader keeps its place when its strongest relays fail together" (
  shape: Shape,
  grouping: Grouping,
  seed: Int,
) {
  set_time_limit(120s)
  var rng = random.new(seed)
  layout = Layout { tower_count: 9, shape, grouping }
  var scenario = layout.scenario([256_000, 1_000_000, 20_000_000], edit rng)
  scenario.length = 15s
  scenario.loads.push(Load { start: 0s, count: 40, interval: 250ms })
  capacities = scenario.plan(routes_over(9, scenario.links), batch_bytes: 0).capacities
  followers = List.filled_by(8, at => TowerId(at + 1)).sorted_by(tower => capacities[tower])
  for tower in followers[4..] { scenario.faults.push((2s, :crash(tower))) }

  outcome = run(scenario, :relayed, seed)
  expect count_notes(outcome, note => note is :stepped_down(_)) == 0
    and outcome.commit_times.size == 40
}

test "on any network, minorities that are cut off and return never unseat the leader" (
  layout: Layout,
  voting: Voting,
  seed: Int,
) {
  set_time_limit(120s)
  var rng = random.new(seed)
  var scenario = layout.scenario([256_000, 1_000_000, 20_000_000], edit rng)
  scenario.length = 90s
  scenario.relay_replies = each(Replies.all)
  scenario.loads.push(Load { start: 0s, count: 60, interval: 1s })

  // One minority leaves after another. Any towers that lose their route with it count as part of
  // it.
  var followers = List.filled_by(layout.tower_count - 1, at => TowerId(at + 1)), from = 1s
  for _ in 0..3 {
    rng.shuffle(edit followers)
    (until, before) = (from + rng.between(100, 18_000) * 1ms, scenario.faults.size)
    cut_off(edit scenario, followers[..rng.between(0, followers.size / 2)], from, until)
    party = conditions_at(scenario, from).largest_party(scenario.links)
    if not party.has(0) or 2 * party.size <= layout.tower_count { scenario.faults.truncate(before) }
    from = until + rng.between(1, 2000) * 1ms
  }

  outcome = run(scenario, voting, seed)
  expect had_one_election(outcome)
  expect not first_tower_stepped_down(outcome)
  expect towers_with_every_change(outcome) == layout.tower_count
}

type Seconds = Int where 1 <= it <= 20

// A minority of the towers turn slow early on, each by its own lag. The leader isn't among them,
// and it always has a change waiting.
fn with_slow_followers(layout: Layout, lags: [Seconds], seed: Int) -> Scenario {
  var rng = random.new(seed)
  var scenario = layout.scenario([256_000, 1_000_000, 20_000_000], edit rng)
  for edit link in scenario.links { link.delay = rng.between(5, 10) * 1ms }
  scenario.batch_size = 1
  scenario.relay_replies = each(Replies.all)
  scenario.loads.push(Load { start: 0s, count: 3000, interval: 10ms })

  var followers = List.filled_by(layout.tower_count - 1, at => TowerId(at + 1))
  rng.shuffle(edit followers)
  for at, tower in followers[..followers.size / 2] {
    scenario.faults.push((rng.below(30) * 100ms, :slow(tower, lags[at] * 1s)))
  }

  scenario
}

fn expect_pace(take scenario: Scenario, voting: Voting) {
  slow = run(scenario, voting, seed: 1)
  expect not first_tower_stepped_down(slow)

  for edit each in scenario.faults {
    if each.1 is :slow(tower, _) { each.1 = :crash(tower) }
  }

  // The pace may differ a little, since slow towers still put messages on the links.
  crashed = run(scenario, voting, seed: 1)
  expect slow.commit_times.count(time => time > 15s) * 10
    >= crashed.commit_times.count(time => time > 15s) * 8
}

test "on any network, slow followers cost a healthy majority no more than crashed ones would" (
  layout: Layout,
  lags: [Seconds; 4],
  voting: Voting,
  seed: Int,
) {
  set_time_limit(120s)
  expect_pace(with_slow_followers(layout, lags, seed), voting)
}

test "a slow relay doesn't keep its turns by stretching the leader's wait" {
  layout = Layout { tower_count: 6, shape: :line, grouping: :overlapping }
  expect_pace(with_slow_followers(layout, [1, 1], seed: 0), :relayed)
}

test "the relay that stands in for a slow one isn't taken to be slow itself" {
  layout = Layout { tower_count: 5, shape: :star, grouping: :overlapping }
  expect_pace(with_slow_followers(layout, [1, 1], seed: 3), :relayed)
}

test "a relay that was late once gets its turns back, though its stand-in would drop its vote" {
  layout = Layout { tower_count: 9, shape: :line, grouping: :overlapping }
  expect_pace(with_slow_followers(layout, [1, 2, 1, 1], seed: 9), :relayed)
}

test "after a retry, slow towers' old votes don't win them turns over a prompt one" {
  layout = Layout { tower_count: 8, shape: :ring, grouping: :apart }
  expect_pace(with_slow_followers(layout, [1, 9, 3], seed: 2), :relayed)
}

test "a slow member that campaigns after a run of slow relays doesn't stop commits" {
  layout = Layout { tower_count: 7, shape: :star, grouping: :one_group }
  expect_pace(with_slow_followers(layout, [1, 2, 3], seed: 3968750), :relayed)
}

test "slow towers that relay for each other don't promise each other and reject the leader" {
  layout = Layout { tower_count: 9, shape: :mesh, grouping: :apart }
  expect_pace(with_slow_followers(layout, [1, 7, 1, 6], seed: 6), :relayed)
  expect_pace(with_slow_followers(layout, [11, 3, 10, 10], seed: 1), :relayed)
}

type Lag = Int where 0 <= it <= 150

test "on any network, a change commits in the end however many towers are slow" (
  layout: Layout,
  lags: [Lag; 9],
  voting: Voting,
  seed: Int,
) {
  set_time_limit(120s)
  var rng = random.new(seed)
  var scenario = layout.scenario([256_000, 20_000_000], edit rng)
  scenario.length = 3h
  scenario.relay_replies = each(Replies.all)
  scenario.loads.push(Load { start: 0s, count: 1, interval: 1s })
  for tower in 0..layout.tower_count { scenario.faults.push((0s, :slow(tower, lags[tower] * 1s))) }

  var simulation = Simulation(scenario, voting, seed)
  while simulation.commit_times.is_empty() { expect simulation.step() }
}

test "a tower catches up while four deaf candidates keep asking for its vote" {
  layout = Layout { tower_count: 9, shape: :line, grouping: :overlapping }
  expect_progress(
    layout,
    [(:deaf, 4, 0), (:deaf, 1, 0), (:deaf, 5, 0), (:deaf, 2, 1)],
    :direct,
    seed: 18,
  )
}
