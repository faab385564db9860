// An adversary runs the towers: it reorders, repeats and loses messages, crashes towers and makes
// their timers fire early. The checks look only at each tower's own votes and ledger.
import random
import ./messages { Ballot, Change, Slot }
import ./plan { Replies }
import ./samples { plan_without_links }

type TowerCount = Int where 1 <= it <= 6

type Arena {
  cluster: Cluster,
  rng: random.Rng,
  parcels: List<Parcel> = [],
  now: Duration = 0s,
  offers: Int = 0,
  votes_cast: Set<(TowerId, Slot, Ballot, List<Text>)> = Set(),
  committed: List<Batch> = [],
  ledger_sizes: List<Int>,
}

// Each tower is in one or both of two groups, so votes often arrive by two ways.
fn Arena.new(tower_count: TowerCount, seed: Int) -> Arena {
  var rng = random.new(seed), groups: List<List<TowerId>> = [[], []]
  for tower in 0..tower_count {
    choice = rng.below(3)
    if choice != 0 { groups[0].push(tower) }
    if choice != 1 { groups[1].push(tower) }
  }

  capacities = List.filled_by(tower_count, _ => rng.between(1, 9) * 1_000_000)
  Arena {
    cluster: Cluster(Plan {
      ..plan_without_links(capacities, groups),
      relay_replies: each(Replies.all),
    }),
    rng,
    ledger_sizes: List.filled(tower_count, 0),
  }
}

fn settings_of(batch: Batch) -> List<Text> { batch.map(change => change.setting) }

// Every offer has a different setting, so two leaders never agree by luck.
fn Arena.tick(edit self, id: TowerId) {
  @offers += 1
  change = Change { subscriber: "{@cluster.towers[id].ledger.change_count}", setting: "{@offers}" }
  @parcels.append(@cluster.tick(id, Frozen.of([change]), @now).parcels)
  @check(id)
}

fn Arena.deliver(edit self, parcel: Parcel) {
  @parcels.append(@cluster.deliver(parcel.ticket, @now).parcels)
  @check(parcel.to)
}

fn Arena.check(edit self, id: TowerId) {
  tower = @cluster.towers[id]
  for slot, vote in tower.acceptor.votes {
    @votes_cast.add((id, slot, vote.ballot, settings_of(vote.batch)))
  }

  expect tower.ledger.batches.size >= @ledger_sizes[id]
  @ledger_sizes[id] = tower.ledger.batches.size
  for slot, batch in tower.ledger.batches {
    if slot == @committed.size {
      expect @most_votes_for(slot, batch) * 2 > @cluster.towers.size
      expect batch[0].subscriber == "{slot}"  // No change is skipped or repeated.
      @committed.push(batch)
    }

    expect batch == @committed[slot]
  }
}

// The most towers that voted for a batch under any one ballot.
fn Arena.most_votes_for(self, slot: Slot, batch: Batch) -> Int {
  var counts = Map<Ballot, Int>()
  for (_, voted_slot, ballot, settings) in @votes_cast {
    if voted_slot == slot and settings == settings_of(batch) { counts.increment(ballot) }
  }

  counts.values().max() else 0
}

fn Arena.misbehave(edit self) {
  id = @rng.below(@cluster.towers.size)
  roll = @rng.below(100)
  if roll < 1 {
    @cluster.restart(id, @now)
  } else if roll < 4 {
    @now = max(@now, @cluster.towers[id].next_deadline())
    @tick(id)
  } else if roll < 20 or @parcels.is_empty() {
    @now += 20ms
    @tick(id)
  } else {
    at = @rng.below(@parcels.size)
    parcel = if roll < 30 { @parcels[at] } else { @parcels.swap_remove(at) }
    if roll < 90 { @deliver(parcel) }
  }
}

// Only the towers in `up` run, and their messages arrive within a step.
fn Arena.behave(edit self, up: [TowerId]) {
  @now += 50ms
  for id in up { @tick(id) }
  for parcel in replace(edit @parcels, []) {
    if up.has(parcel.to) { @deliver(parcel) }
  }
}

fn expect_recovery(tower_count: TowerCount, seed: Int) {
  var arena = Arena(tower_count, seed)
  for _ in 0..1000 { arena.misbehave() }

  var towers = List.filled_by(tower_count, id => TowerId(id))
  arena.rng.shuffle(edit towers)
  up = towers[..tower_count / 2 + 1]
  (goal, give_up_at) = (arena.committed.size + 2, arena.now + 5m)
  while up.any(id => arena.ledger_sizes[id] < goal) {
    expect arena.now < give_up_at
    arena.behave(up)
  }
}

test "whatever the network does, ledgers agree, and any bare majority recovers" (
  tower_count: TowerCount,
  seed: Int,
) {
  set_time_limit(120s)
  expect_recovery(tower_count, seed)
}

test "two towers that are behind, and relay for each other, catch up" { expect_recovery(6, -15) }

test "half of the towers commit nothing" (seed: Int) {
  var arena = Arena(4, seed)
  for _ in 0..300 { arena.behave([0, 1]) }
  expect arena.committed.is_empty()
}
