// Judges a run's changes against a deadline.
import ./simulation { Outcome }

pub fn count_late(run: Outcome, deadline: Duration) -> Int {
  claim result == range_list(0, run.orders.size).count(at => not is_on_time(run, at, deadline))

  // A change that never commits is never counted as on time.
  claim result >= run.orders.size - run.commit_times.size
  claim (result == 0) == are_all_on_time(run, deadline)

  var late = 0
  for at, order in run.orders {
    committed = run.commit_times.get(at)
    if committed is not some(time) or time - order.time > deadline { late += 1 }
  }

  late
}

pub type Longest = no_changes | unfinished | took(Duration)

pub fn longest_time_to_commit(run: Outcome) -> Longest {
  claim (result == :unfinished) == (run.commit_times.size < run.orders.size)
  claim (result == :no_changes) == run.orders.is_empty()
  claim if result is :took(longest) {
    are_all_on_time(run, longest)
      and any at, order in run.orders { run.commit_times[at] - order.time == longest }
  }

  if run.commit_times.size < run.orders.size { return :unfinished }
  waits = List.filled_by(run.orders.size, at => run.commit_times[at] - run.orders[at].time)
  if waits.max() is some(wait) { :took(wait) } else { :no_changes }
}

spec fn is_on_time(run: Outcome, at: Int, deadline: Duration) -> Bool {
  run.orders.get(at) is some(order)
    and run.commit_times.get(at) is some(committed)
    and committed - order.time <= deadline
}

pub spec fn are_all_on_time(run: Outcome, deadline: Duration) -> Bool {
  every at in 0..run.orders.size { is_on_time(run, at, deadline) }
}
