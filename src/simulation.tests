import random
import ./layouts { Layout, conditions_at, cut_off }
import ./messages { Envelope, Round }
import ./office { Load }
import ./plan { Replies }
import ./runs/helpers { on_two_hubs, stormy, towers_with_every_change, two_hubs }
import ./scenario as scenarios

// One event of a run, and what the towers posted and noted in it.
pub data Step { time: Duration, event: Event, posted: List<Envelope>, notes: List<Note> }

// Lets the tests in runs/ look at the towers after each event. Returns how many changes committed.
pub fn watch_run(scenario: Scenario, voting: Voting, watch: fn(Step, Cluster)) -> Int {
  var simulation = Simulation(scenario, voting, seed: 1)
  while simulation.agenda.pending.peek() is some(next) and next.time <= scenario.length {
    (time, event) = (next.time, next.event)
    (seen, first_ticket) = (simulation.sightings.size, simulation.cluster.next_ticket)
    expect simulation.step()
    posted = List
      .filled_by(simulation.cluster.next_ticket - first_ticket, at => first_ticket + at)
      .filter_map(ticket => simulation.cluster.in_flight.get(ticket))
    notes = simulation.sightings[seen..].map(each => each.note)
    watch(Step { time, event, posted, notes }, simulation.cluster)
  }

  simulation.commit_times.size
}

// At 8kbit a byte takes 1 ms. The pair exchanges a prepare, a promise, a proposal and a vote.
test "time and bytes add up on a single link" {
  text = "towers a b\nlink a b 8kbit 10ms\nat 0s change ann fast\nrun 400ms"
  outcome = run(scenarios.parse(text), :direct, seed: 1)
  bytes = outcome.lanes[0].bytes + outcome.lanes[1].bytes
  expect outcome.commit_times == [bytes * 1ms + 4 * 10ms]
}

test "a majority that needs a tower slower than the election timeout still commits" {
  text = "towers a b c d e\nlink a b 1Mbit 1ms\nlink b c 1Mbit 1ms\ngroup b c\nat 0s slow c 10s"
  outcome = run(scenarios.parse("{text}\nat 0s change ann fast\nrun 5m"), each(Voting.all), seed: 1)
  expect outcome.commit_times.size == 1
}

test "a majority that needs a tower slower than the longest election timeout still commits" {
  text = "towers a b c d e\nlink a b 1Mbit 1ms\nlink b c 1Mbit 1ms\ngroup b c\nat 0s slow c 100s"
  outcome = run(scenarios.parse("{text}\nat 0s change ann fast\nrun 1h"), each(Voting.all), seed: 1)
  expect outcome.commit_times.size == 1
}

// Through relays, each round needs two retries.
test "slow members don't stop commits through relays that reply once, however long the retry" {
  var text = "towers hq a b c d e f\ngroup a b c d e f\nrelay-replies one\nat 0s crash hq\n"
  for name in "a b c d e f".words() {
    text.add("link hq {name} 1Mbit 1ms\nat 0s slow {name} 300ms\n")
  }

  text.add("retry {each("500ms", "4s", "29s", "30s", "2m", "5m")}\nat 1s load 5 every 1m\nrun 1h")
  expect run(scenarios.parse(text), :relayed, seed: 1).commit_times.size == 5
}

test "a leader is given longer when every tower is slow" {
  text = "towers a b\nlink a b 1Mbit 1ms\nat 0s slow a 100s\nat 0s slow b 100s\nrun 1h"
  outcome = run(scenarios.parse("{text}\nat 0s load 3 every 10m"), each(Voting.all), seed: 1)
  expect outcome.commit_times.size == 3
}

type Nine = Int where 0 <= it <= 8
type Eight = Int where 0 <= it <= 7
type Trouble = crash(Nine) | reboot(Nine) | slow(Nine) | cut(Eight)
type Troubles = List<(Trouble, Eight, Eight)> where it.size <= 10

test "once any trouble ends, every tower gets every change, once and in order" (
  troubles: Troubles,
  voting: Voting,
  is_lossy: Bool,
  seed: Int,
) {
  set_time_limit(120s)
  var scenario = scenarios.parse("{two_hubs}\ngroup a1 b1 b2\nrun 90s\nheartbeat 1s")
  scenario.relay_replies = each(Replies.all)
  if is_lossy {
    for edit link in scenario.links { link.loss = 0.01 }
  }

  for (trouble, start, length) in troubles {
    (from, until) = (start * 700ms, start * 700ms + length * 1.5s)
    scenario.faults.extend(match trouble {
      :crash(tower) => [(from, :crash(tower)), (until, :restart(tower))]
      :reboot(tower) => [(from, :restart(tower)), (until, :restart(tower))]
      :slow(tower) => [(from, :slow(tower, 3s)), (until, :slow(tower, 0s))]
      :cut(link) => [(from, :cut(link)), (until, :mend(link))]
    })
  }

  outcome = run(scenario, voting, seed)
  expect towers_with_every_change(outcome) == 9
  for at, time in outcome.commit_times { expect time > outcome.orders[at].time }
}

test "an overloaded link fills up, and carries no more than its capacity" {
  outcome = on_two_hubs(["at 0s load 9000 every 500us", "run 4s"], each(Voting.all))
  capacity = 256_000 / 8 * 4
  expect capacity * 7 / 10 < outcome.lanes[0].bytes <= capacity
}

test "event by event, faults do what the scenario says and links keep to their capacity" (
  layout: Layout,
  voting: Voting,
  seed: Int,
) {
  set_time_limit(120s)
  scenario = stormy(layout, seed)
  var simulation = Simulation(scenario, voting, seed)
  var last_arrivals = simulation.network.lanes.map(lane => scenario.links[lane.link].delay)
  while simulation.agenda.pending.peek() is some(next) and next.time <= scenario.length {
    (time, event) = (next.time, next.event)
    expect time >= simulation.agenda.now
    conditions = conditions_at(scenario, time)
    (towers, lanes) = (copy simulation.cluster.towers, copy simulation.network.lanes)
    expect simulation.step()
    if event is :fault(_) { continue }

    for id, host in simulation.hosts {
      expect host.is_up == conditions.is_up[id] and host.lag == conditions.lags[id]
      if not host.is_up { expect simulation.cluster.towers[id] == towers[id] }
    }

    for at, lane in simulation.network.lanes {
      crossed = lane.bytes - lanes[at].bytes
      expect crossed == match event {
        :arrive(used, parcel) if used == at and conditions.is_open[lane.link] => parcel.bytes
        else => 0
      }

      if crossed == 0 { continue }
      gap = time - replace(edit last_arrivals[at], time)
      expect crossed * 8_000_000 <= gap.micros() * scenario.links[lane.link].rate
    }
  }
}

// This looks only at the messages that reach each tower and that leave it.
test "whatever fails, relays that reply once send no more bundles for a round than they got requests" (
  layout: Layout,
  seed: Int,
) {
  set_time_limit(120s)
  scenario = Scenario { ..stormy(layout, seed), relay_replies: :one }
  var simulation = Simulation(scenario, :relayed, seed), unanswered = Map<(TowerId, Round), Int>()
  while simulation.agenda.pending.peek() is some(next) and next.time <= scenario.length {
    if next.event is :hand_over(parcel)
        and simulation.cluster.in_flight.get(parcel.ticket)?.message is some(:ask(request, _)) {
      unanswered.increment((parcel.to, request.round()))
    }

    posted = simulation.cluster.next_ticket
    expect simulation.step()
    for ticket in posted..simulation.cluster.next_ticket {
      sent = simulation.cluster.in_flight.get(ticket) else continue  // It had no route.
      :votes(bundle) = sent.message else continue
      edit left = unanswered.get_or_insert((sent.from, bundle.round), 0)
      left -= 1
      expect left >= 0 and bundle.voters.has(sent.from)
    }
  }
}

fn Event.parcel(self) -> Parcel? {
  match self {
    :arrive(_, parcel) | :hand_over(parcel) => parcel
    :fault(_) | :wake(_) => none
  }
}

// Rejections travel as any other message does, so none is dropped between a relay and its leader.
test "with no link cut or lossy, each message that's posted reaches its tower just once" (
  layout: Layout,
  voting: Voting,
  seed: Int,
) {
  set_time_limit(120s)
  var scenario = stormy(layout, seed), handed_over = List<Int>()
  scenario.faults.retain(each => each.1 is not :cut(_))
  for edit link in scenario.links { link.loss = 0 }

  var simulation = Simulation(scenario, voting, seed)
  while simulation.agenda.pending.peek() is some(next) and next.time <= scenario.length {
    if next.event is :hand_over(parcel) { handed_over.push(parcel.ticket) }
    expect simulation.step()
  }

  on_the_way = simulation.agenda.pending.unordered().filter_map(each => each.event.parcel()?.ticket)
  expect on_the_way.sorted() == simulation.cluster.in_flight.keys().sorted()
  expect (handed_over + on_the_way.map(ticket => Int(ticket))).sorted()
    == List.filled_by(simulation.cluster.next_ticket, ticket => ticket)
}

type Lasting = crashed | slow | deaf | cut_off
type Lastings = List<(Lasting, Nine, Eight)> where it.size <= 8

// Adds each trouble for good, unless it would leave no majority that's healthy and connected.
fn add_lasting(edit scenario: Scenario, troubles: [(Lasting, Nine, Eight)]) {
  for (trouble, which, start) in troubles {
    (tower, time, before) = (which % scenario.names.size, start * 700ms, scenario.faults.size)
    match trouble {
      :crashed => scenario.faults.push((time, :crash(tower)))
      :slow => scenario.faults.push((time, :slow(tower, 1s)))
      :deaf => scenario.faults.push((time, :slow(tower, 1h)))
      :cut_off => for at, link in scenario.links {
        if link.first == tower or link.second == tower { scenario.faults.push((time, :cut(at))) }
      }
    }

    if 2 * healthy_party(scenario).size <= scenario.names.size { scenario.faults.truncate(before) }
  }
}

fn healthy_party(scenario: Scenario) -> List<TowerId> {
  var last = conditions_at(scenario, scenario.length)
  for tower, lag in last.lags {
    if lag > 0s { last.is_up[tower] = false }
  }

  last.largest_party(scenario.links)
}

fn expect_progress(layout: Layout, troubles: [(Lasting, Nine, Eight)], voting: Voting, seed: Int) {
  var rng = random.new(seed)
  var scenario = layout.scenario([256_000, 1_000_000, 20_000_000], edit rng)
  scenario.length = 70s
  scenario.relay_replies = each(Replies.all)
  scenario.loads.push(Load { start: 0s, count: 40, interval: 1s })
  add_lasting(edit scenario, troubles)

  outcome = run(scenario, voting, seed)
  for tower in healthy_party(scenario) {
    expect outcome.ledgers[tower].changes() == outcome.orders.map(order => order.change)
  }
}

test "on any network, a healthy majority gets every change though the rest never recover" (
  layout: Layout,
  troubles: Lastings,
  voting: Voting,
  seed: Int,
) {
  set_time_limit(120s)
  expect_progress(layout, troubles, voting, seed)
}

type Lag = Int where 0 <= it <= 150

test "on any network, a change commits in the end however many towers are slow" (
  layout: Layout,
  lags: [Lag; 9],
  voting: Voting,
  seed: Int,
) {
  set_time_limit(120s)
  var rng = random.new(seed)
  var scenario = layout.scenario([256_000, 20_000_000], edit rng)
  scenario.length = 3h
  scenario.relay_replies = each(Replies.all)
  scenario.loads.push(Load { start: 0s, count: 1, interval: 1s })
  for tower in 0..layout.tower_count { scenario.faults.push((0s, :slow(tower, lags[tower] * 1s))) }

  var simulation = Simulation(scenario, voting, seed)
  while simulation.commit_times.is_empty() { expect simulation.step() }
}

test "a tower catches up while four deaf candidates keep asking for its vote" {
  layout = Layout { tower_count: 9, shape: :line, grouping: :overlapping }
  expect_progress(
    layout,
    [(:deaf, 4, 0), (:deaf, 1, 0), (:deaf, 5, 0), (:deaf, 2, 1)],
    :direct,
    seed: 18,
  )
}
