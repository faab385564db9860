// Runs the towers on a scenario's network, one event at a time. The same seed gives the same run.
import ./agenda { Agenda, Event, Scheduled }
import ./cluster { Cluster, Output, Parcel, ledgers_follow_offers }
import ./journal { Offer, follows_offers }
import ./ledger { Ledger, changes_in }
import ./messages { Batch, TowerId }
import ./network { Lane, Link, Network }
import ./office { Office, Order, are_made }
import ./outbox { Note }
import ./scenario { Fault, Scenario }
import ./units { Span }

part proofs/simulation

pub table Voting {
  relayed
  direct
}

pub data Sighting { time: Duration, tower: TowerId, note: Note }

pub data Outcome {
  orders: List<Order>,
  commit_times: List<Duration>,  // For the orders that committed, which are always the first ones.
  ledgers: List<Ledger>,
  lanes: List<Lane>,
  sightings: List<Sighting>,

  // Each tower and each link, at the end.
  is_up: List<Bool> = [],
  is_cut: List<Bool> = [],
}

// The computer that a tower's rules run on. The tower's radios go on routing while it's down.
data Host { is_up: Bool = true, lag: Span = 0s, wake_at: Duration? = none }

type Simulation {
  cluster: Cluster,
  network: Network,
  office: Office,
  hosts: List<Host>,
  agenda: Agenda,
  end: Span,
  commit_times: List<Duration> = [],
  sightings: List<Sighting> = [],
}
  claim keeps_to_capacity(@network, @agenda.pending.items(), @end)
  claim every each in @agenda.pending.items() { is_addressed_truly(each.event, @cluster) }
  claim were_made(@cluster.journal.offers, @office.orders, @agenda.now)
  claim counts_commits(@commit_times, @cluster.towers.map(tower => tower.ledger))
  claim follow_orders(@commit_times, @office.orders, @agenda.now)
  claim @agenda.now <= @end
  claim @hosts.size == @cluster.towers.size
  claim every host in @hosts { host.is_up or host.wake_at is none }

  // A tower that's down doesn't vote, relay, lead or learn, whatever else has happened to it.
  claim every method {
    @hosts.size == old @hosts.size and every id, host in @hosts {
      host.is_up or identical(@cluster.towers[id], (old @cluster.towers)[id])
    }
  }

  claim every method {
    @end == old @end and @office == old @office and identical(@network.links, old @network.links)
  }

pub fn run(scenario: Scenario, voting: Voting, seed: Int) -> Outcome {
  // No link is reported to carry more than its capacity allows, in either direction.
  claim every lane in result.lanes {
    scenario.links[lane.link].can_carry(lane.bytes, scenario.length)
  }

  claim result.ledgers.size == scenario.names.size
  claim result.orders == scenario.office().orders

  // Each ledger has the first changes that were made, each once, in order and with no others.
  claim every ledger in result.ledgers {
    ledger.change_count <= result.orders.size
      and changes_in(ledger.batches)
        == result.orders[..ledger.change_count].map(order => order.change)
  }

  claim counts_commits(result.commit_times, result.ledgers)
  claim follow_orders(result.commit_times, result.orders, scenario.length)

  var simulation = Simulation(scenario, voting, seed)
  while simulation.step() {}
  prove every id, tower in simulation.cluster.towers {
    are_made(changes_in(tower.ledger.batches), simulation.office.orders, 0, simulation.agenda.now)
  } by {
    ledgers_follow_orders(simulation.cluster, id, simulation.office.orders, simulation.agenda.now)
  }

  Outcome {
    orders: simulation.office.orders,
    commit_times: simulation.commit_times,
    ledgers: simulation.cluster.towers.map(tower => tower.ledger),
    lanes: simulation.network.lanes,
    sightings: simulation.sightings,
    is_up: simulation.hosts.map(host => host.is_up),
    is_cut: simulation.network.is_cut,
  }
}

fn Simulation.new(scenario: Scenario, voting: Voting, seed: Int) -> Simulation {
  claim result.end == scenario.length and identical(result.network.links, scenario.links)
  claim result.hosts.size == scenario.names.size and result.office == scenario.office()

  var network = Network(scenario.names.size, scenario.links, seed)
  office = scenario.office()
  (routes, batch_bytes) = (network.all_routes(), office.most_batch_bytes())
  plan = match voting {
    :relayed => scenario.plan(routes, batch_bytes)
    :direct => scenario.plan(routes, batch_bytes).without_relays()
  }

  var simulation = Simulation {
    cluster: Cluster(plan),
    network,
    office,
    hosts: List.filled(plan.tower_count(), Host {}),
    agenda: Agenda(),
    end: scenario.length,
  }

  for (time, fault) in scenario.faults { simulation.agenda.add(time, :fault(fault)) }
  for tower in 0..plan.tower_count() { simulation.set_alarm(tower) }
  simulation
}

// Carries out the next event. Returns false if the run is over.
fn Simulation.step(edit self) -> Bool {
  // A fault does just what it says, and nothing else crashes, restarts, slows, cuts or mends.
  claim if result
      and (old @agenda.pending.items()).first() is some(next)
      and next.event is :fault(fault) {
    @health() == (old self).health().after(fault)
  } else {
    @health() == (old self).health()
  }

  next = @agenda.advance(@end) else return false
  match next.event {
    :fault(fault) => @inflict(fault)
    :wake(tower) => @wake(tower)
    :arrive(lane, parcel) => match @network.arrive(lane, parcel.bytes) {
      some(tower) => @forward(tower, parcel)
      none => @cluster.discard(parcel.ticket)
    }
    :hand_over(parcel) => @hand_over(parcel)
  }

  true
}

fn Simulation.inflict(edit self, fault: Fault) {
  claim @health() == (old self).health().after(fault)

  match fault {
    :crash(tower) => (@hosts[tower].is_up, @hosts[tower].wake_at) = (false, none)
    :restart(tower) => {
      @hosts[tower].is_up = true
      @cluster.restart(tower, @agenda.now)
      @set_alarm(tower)
    }
    :slow(tower, lag) => @hosts[tower].lag = lag
    :cut(link) => @network.set_cut(link, true)
    :mend(link) => @network.set_cut(link, false)
  }
}

// Moves a message on from the tower that it has reached.
fn Simulation.forward(edit self, at: TowerId, parcel: Parcel) {
  proved require @cluster.has_issued(parcel)

  if at == parcel.to {
    @agenda.add(@agenda.now + @hosts[at].lag, :hand_over(parcel))
  } else if @network.next_lane(at, parcel.to) is some(lane) {
    arrival = @network.transmit(lane, parcel.bytes, @agenda.now)
    spec sent = Scheduled { time: arrival, order: @agenda.scheduled, event: :arrive(lane, parcel) }
    @agenda.add(arrival, :arrive(lane, parcel))
    proof sending_keeps_capacity(
      old self,
      @network,
      @agenda.pending.items(),
      sent,
      lane,
      parcel.bytes,
    )
  } else {
    @cluster.discard(parcel.ticket)
  }
}

fn Simulation.hand_over(edit self, parcel: Parcel) {
  proved require @cluster.has_issued(parcel)

  if @hosts[parcel.to].is_up {
    output = @cluster.deliver(parcel.ticket, @agenda.now)
    proof ledgers_follow_orders(@cluster, parcel.to, @office.orders, @agenda.now)
    @commit_times.grow_to(@cluster.towers[parcel.to].ledger.change_count, @agenda.now)
    @carry_out(parcel.to, output)
  }

  @cluster.discard(parcel.ticket)
}

fn Simulation.wake(edit self, id: TowerId) {
  if @hosts[id].wake_at != @agenda.now { return }  // The alarm was moved, or the tower has crashed.
  @hosts[id].wake_at = none
  tower = @cluster.towers[id]
  waiting: Batch = if tower.is_idle_leader() {
    @office.batch_after(tower.ledger.change_count, @agenda.now)
  } else {
    Frozen.of([])
  }

  output = @cluster.tick(id, waiting, @agenda.now)
  @carry_out(id, output)
}

fn Simulation.carry_out(edit self, tower: TowerId, output: Output) {
  proved require every parcel in output.parcels { @cluster.has_issued(parcel) }
  proved require if @hosts.get(tower) is some(host) { host.is_up }

  for parcel in output.parcels { @forward(tower, parcel) }
  for note in output.notes { @sightings.push(Sighting { time: @agenda.now, tower, note }) }
  @set_alarm(tower)
}

// An alarm only ever moves earlier. One that rings too early finds nothing due, and is set again.
fn Simulation.set_alarm(edit self, id: TowerId) {
  proved require if @hosts.get(id) is some(host) { host.is_up }

  tower = @cluster.towers[id]
  var time = tower.next_deadline()
  if tower.is_idle_leader() and @office.orders.get(tower.ledger.change_count) is some(next) {
    time = min(time, next.time)
  }

  time = max(time, @agenda.now)
  if @hosts[id].wake_at is some(earlier) and earlier <= time { return }
  @hosts[id].wake_at = time
  @agenda.add(time, :wake(id))
}

// There's a time for each change in the longest ledger, and for no other.
pub spec fn counts_commits(times: [Duration], ledgers: [Ledger]) -> Bool {
  (every ledger in ledgers { ledger.change_count <= times.size })
    and (times.is_empty() or any ledger in ledgers { ledger.change_count == times.size })
}

// No change commits before it's made, before an earlier one, or after `end`.
pub spec fn follow_orders(times: [Duration], orders: [Order], end: Duration) -> Bool {
  times.size <= orders.size and every at, time in times {
    orders[at].time <= time <= end and (at == 0 or times[at - 1] <= time)
  }
}

// All that a scenario's faults control.
spec data Health { is_up: List<Bool>, lags: List<Duration>, is_cut: List<Bool> }

spec fn Simulation.health(self) -> Health {
  Health {
    is_up: @hosts.map(host => host.is_up),
    lags: @hosts.map(host => host.lag),
    is_cut: @network.is_cut,
  }
}

spec fn Health.after(self, fault: Fault) -> Health {
  match fault {
    :crash(tower) => Health { ..self, is_up: @is_up.with_item_at(tower, false) }
    :restart(tower) => Health { ..self, is_up: @is_up.with_item_at(tower, true) }
    :slow(tower, lag) => Health { ..self, lags: @lags.with_item_at(tower, lag) }
    :cut(link) => Health { ..self, is_cut: @is_cut.with_item_at(link, true) }
    :mend(link) => Health { ..self, is_cut: @is_cut.with_item_at(link, false) }
  }
}
