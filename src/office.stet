// The provider's office, which makes the changes. It hands a leader the ones that follow that
// leader's ledger, so a change of leader neither loses a change nor repeats one.
import ./messages { Batch, Change }

pub data Order { time: Duration, change: Change }

// A stream of made-up changes.
pub data Load { start: Duration, count: Size, interval: Duration }

// When the load makes its last change, of those up to `end`.
pub fn Load.last_time_by(self, end: Duration) -> Duration? {
  if @count == 0 or @start > end { return none }
  @start + @interval * min(@count - 1, (end - @start) / @interval)
}

// A load's changes go round this many subscribers.
const load_subscribers = 1000

pub type Office { pub readonly orders: List<Order>, batch_size: Size }
  claim every i in 0..@orders.size {
    every j in i..@orders.size { @orders[i].time <= @orders[j].time }
  }

// These are the very changes that follow the first `after`, and all have been made by `now`.
pub spec fn are_made(changes: [Change], orders: [Order], after: Int, now: Duration) -> Bool {
  every at, change in changes {
    orders.get(after + at) is some(order) and order.change == change and order.time <= now
  }
}

// Leaves out whatever would come after `end`. Changes at the same time keep their order.
pub fn Office.new(orders: [Order], loads: [Load], batch_size: Size, end: Duration) -> Office {
  // Each listed change is there as often as it was given, or more if a load makes the same one.
  claim every order in orders {
    if order.time <= end { result.orders.count_of(order) >= orders.count_of(order) }
  }

  claim if loads.is_empty() {
    is_permutation(result.orders, orders.filter(order => order.time <= end))
  }

  var all = orders.filter(order => order.time <= end), made = 0
  for load in loads {
    for index in 0..load.count {
      time = load.start + load.interval * index
      if time > end { break }
      change = Change { subscriber: "sub-{made % load_subscribers}", setting: "plan-{made}" }
      all.push(Order { time, change })
      made += 1
    }
  }

  all.sort_by(order => order.time)
  Office { orders: all, batch_size }
}

// The changes that have been made by `now`, after the first `committed`.
pub fn Office.batch_after(self, committed: Size, now: Duration) -> Batch {
  claim are_made(result, @orders, committed, now)

  // It holds none back that would fit.
  claim result.size == @batch_size
    or if @orders.get(committed + result.size) is some(next) { next.time > now }

  next = @orders[committed..].first_items(@batch_size)
  Frozen.of(next[..next.partition_point(order => order.time <= now)].map(order => order.change))
}

// About the most that a batch takes on a link, at a byte for the length of each text.
pub fn Office.most_batch_bytes(self) -> Size {
  var longest = 0, total = 0
  for order in @orders {
    bytes = order.change.subscriber.size + order.change.setting.size + 2
    (longest, total) = (max(longest, bytes), total + bytes)
  }

  min(longest * min(@batch_size, @orders.size), total)
}
