part of simulation

spec fn is_addressed_truly(event: Event, cluster: Cluster) -> Bool {
  match event {
    :arrive(_, parcel) | :hand_over(parcel) => cluster.has_issued(parcel)
    :fault(_) | :wake(_) => true
  }
}

spec fn were_made(offers: [Offer], orders: [Order], now: Duration) -> Bool {
  every offer in offers { are_made(offer.batch, orders, offer.after, now) }
}

proof fn ledgers_follow_orders(cluster: Cluster, id: TowerId, orders: [Order], now: Duration) {
  require id < cluster.towers.size, were_made(cluster.journal.offers, orders, now)
  claim are_made(changes_in(cluster.towers[id].ledger.batches), orders, 0, now)

  ledgers_follow_offers(cluster, id)  // This is the cluster's half of the argument.
  offers_join_up(cluster.towers[id].ledger.batches, cluster.journal.offers, orders, now)
}

// Each batch starts where those before it end, so together they have no gap and no repeat.
proof fn offers_join_up(batches: [Batch], offers: [Offer], orders: [Order], now: Duration) {
  require follows_offers(batches, offers), were_made(offers, orders, now)
  claim are_made(changes_in(batches), orders, 0, now)

  if batches.last() is some(last) {
    spec earlier = batches[..batches.size - 1]
    offers_join_up(earlier, offers, orders, now)
  }
}

spec fn bytes_due(each: Scheduled, lane: Int, end: Duration) -> Int {
  if each.event is :arrive(used, parcel) and used == lane and each.time <= end {
    parcel.bytes
  } else {
    0
  }
}

// What has crossed a lane, and what will have by the end, fits in the time that it's been given.
spec fn keeps_to_capacity(network: Network, pending: [Scheduled], end: Duration) -> Bool {
  every at, lane in network.lanes {
    network.links[lane.link].can_carry(
      lane.bytes + total_due(pending, at, end),
      min(lane.busy_until, end),
    )
  }
}

spec fn total_due(pending: [Scheduled], lane: Int, end: Duration) -> Int {
  claim result >= 0

  pending.sum(each => bytes_due(each, lane, end))
}

// A message that joins a queue either arrives after the end, or is paid for by its sending time.
proof fn sending_keeps_capacity(
  before: Simulation,
  network: Network,
  pending: [Scheduled],
  sent: Scheduled,
  lane: Size,
  bytes: Size,
) {
  require sent.event is :arrive(used, parcel) and used == lane and parcel.bytes == bytes
  require is_permutation(pending, before.agenda.pending.items() + [sent])
  require network.has_queued(before.network, lane, bytes, before.agenda.now, sent.time)
  claim keeps_to_capacity(network, pending, before.end)

  spec (end, earlier) = (before.end, before.agenda.pending.items())
  spec (was, now) = (before.network.lanes[lane], network.lanes[lane])
  spec link = network.links[was.link]
  spec (due, start) =
    (was.bytes + total_due(earlier, lane, end), max(before.agenda.now, was.busy_until))
  if sent.time <= end {
    loads_add_up(link, due, min(was.busy_until, end), bytes, now.busy_until - start, now.busy_until)
  } else {
    loads_add_up(link, due, min(was.busy_until, end), 0, 0s, min(now.busy_until, end))
  }
}

proof fn loads_add_up(
  link: Link,
  bytes: Int,
  time: Duration,
  more_bytes: Int,
  more_time: Duration,
  total: Duration,
) {
  require link.can_carry(bytes, time), link.can_carry(more_bytes, more_time)
  require time.micros() + more_time.micros() <= total.micros()
  claim link.can_carry(bytes + more_bytes, total)
}
