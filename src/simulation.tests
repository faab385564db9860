// The simulation's own work: time, bytes, faults and messages, mostly event by event. The tests of
// what the towers achieve are in runs/.
import ./layouts { Layout, conditions_at }
import ./messages { Envelope, Round }
import ./runs/helpers { on_two_hubs, stormy }
import ./scenario as scenarios

// One event of a run, and what the towers posted and noted in it.
pub data Step { time: Duration, event: Event, posted: List<Envelope>, notes: List<Note> }

// Lets the tests in runs/ look at the towers after each event. Returns how many changes committed.
pub fn watch_run(scenario: Scenario, voting: Voting, watch: fn(Step, Cluster)) -> Int {
  var simulation = Simulation(scenario, voting, seed: 1)
  while simulation.agenda.pending.peek() is some(next) and next.time <= scenario.length {
    (time, event) = (next.time, next.event)
    (seen, first_ticket) = (simulation.sightings.size, simulation.cluster.next_ticket)
    expect simulation.step()
    posted = List
      .filled_by(simulation.cluster.next_ticket - first_ticket, at => first_ticket + at)
      .filter_map(ticket => simulation.cluster.in_flight.get(ticket))
    notes = simulation.sightings[seen..].map(each => each.note)
    watch(Step { time, event, posted, notes }, simulation.cluster)
  }

  simulation.commit_times.size
}

// Stops at the first commit, so a very long run costs little.
pub fn commits_a_change(scenario: Scenario, voting: Voting, seed: Int) -> Bool {
  var simulation = Simulation(scenario, voting, seed)
  while simulation.commit_times.is_empty() {
    if not simulation.step() { return false }
  }

  true
}

// At 8kbit a byte takes 1 ms. The pair exchanges a prepare, a promise, a proposal and a vote.
test "time and bytes add up on a single link" {
  text = "towers a b\nlink a b 8kbit 10ms\nat 0s change ann fast\nrun 400ms"
  outcome = run(scenarios.parse(text), :direct, seed: 1)
  bytes = outcome.lanes[0].bytes + outcome.lanes[1].bytes
  expect outcome.commit_times == [bytes * 1ms + 4 * 10ms]
}

test "an overloaded link fills up, and carries no more than its capacity" {
  outcome = on_two_hubs(["at 0s load 9000 every 500us", "run 4s"], each(Voting.all))
  capacity = 256_000 / 8 * 4
  expect capacity * 7 / 10 < outcome.lanes[0].bytes <= capacity
}

test "event by event, faults do what the scenario says and links keep to their capacity" (
  layout: Layout,
  voting: Voting,
  seed: Int,
) {
  set_time_limit(120s)
  scenario = stormy(layout, seed)
  var simulation = Simulation(scenario, voting, seed)
  var last_arrivals = simulation.network.lanes.map(lane => scenario.links[lane.link].delay)
  while simulation.agenda.pending.peek() is some(next) and next.time <= scenario.length {
    (time, event) = (next.time, next.event)
    expect time >= simulation.agenda.now
    conditions = conditions_at(scenario, time)
    (towers, lanes) = (copy simulation.cluster.towers, copy simulation.network.lanes)
    expect simulation.step()
    if event is :fault(_) { continue }

    for id, host in simulation.hosts {
      expect host.is_up == conditions.is_up[id] and host.lag == conditions.lags[id]
      if not host.is_up { expect simulation.cluster.towers[id] == towers[id] }
    }

    for at, lane in simulation.network.lanes {
      crossed = lane.bytes - lanes[at].bytes
      expect crossed == match event {
        :arrive(used, parcel) if used == at and conditions.is_open[lane.link] => parcel.bytes
        else => 0
      }

      if crossed == 0 { continue }
      gap = time - replace(edit last_arrivals[at], time)
      expect crossed * 8_000_000 <= gap.micros() * scenario.links[lane.link].rate
    }
  }
}

// This looks only at the messages that reach each tower and that leave it.
test "whatever fails, relays that reply once send no more bundles for a round than they got requests" (
  layout: Layout,
  seed: Int,
) {
  set_time_limit(120s)
  scenario = Scenario { ..stormy(layout, seed), relay_replies: :one }
  var simulation = Simulation(scenario, :relayed, seed), unanswered = Map<(TowerId, Round), Int>()
  while simulation.agenda.pending.peek() is some(next) and next.time <= scenario.length {
    if next.event is :hand_over(parcel)
        and simulation.cluster.in_flight.get(parcel.ticket)?.message is some(:ask(request, _)) {
      unanswered.increment((parcel.to, request.round()))
    }

    posted = simulation.cluster.next_ticket
    expect simulation.step()
    for ticket in posted..simulation.cluster.next_ticket {
      sent = simulation.cluster.in_flight.get(ticket) else continue  // It had no route.
      :votes(bundle) = sent.message else continue
      edit left = unanswered.get_or_insert((sent.from, bundle.round), 0)
      left -= 1
      expect left >= 0 and bundle.voters.has(sent.from)
    }
  }
}

fn Event.parcel(self) -> Parcel? {
  match self {
    :arrive(_, parcel) | :hand_over(parcel) => parcel
    :fault(_) | :wake(_) => none
  }
}

// Rejections travel as any other message does, so none is dropped between a relay and its leader.
test "with no link cut or lossy, each message that's posted reaches its tower just once" (
  layout: Layout,
  voting: Voting,
  seed: Int,
) {
  set_time_limit(120s)
  var scenario = stormy(layout, seed), handed_over = List<Int>()
  scenario.faults.retain(each => each.1 is not :cut(_))
  for edit link in scenario.links { link.loss = 0 }

  var simulation = Simulation(scenario, voting, seed)
  while simulation.agenda.pending.peek() is some(next) and next.time <= scenario.length {
    if next.event is :hand_over(parcel) { handed_over.push(parcel.ticket) }
    expect simulation.step()
  }

  on_the_way = simulation.agenda.pending.unordered().filter_map(each => each.event.parcel()?.ticket)
  expect on_the_way.sorted() == simulation.cluster.in_flight.keys().sorted()
  expect (handed_over + on_the_way.map(ticket => Int(ticket))).sorted()
    == List.filled_by(simulation.cluster.next_ticket, ticket => ticket)
}
