// When a leader repeats its open request, and when it gives up on it.
import ./plan { Timing }

// After this many tries, the missing towers are asked directly, so relays can delay a commit but
// never prevent one.
pub const tries_through_relays = 2

// `deadline` is the time of the next try, or of the next heartbeat if no request is open. If
// `gives_up` is true, the next try was too far off to wait for, and the tower polls afresh then.
pub type RetryTimer {
  pub readonly tries: Int = 0,  // Of the open request.
  first_tried: Duration = 0s,
  last_tried: Duration = 0s,
  last_took: Duration = 0s,  // From the last request's final try until it had a majority.
  wait: Duration,
  pub readonly deadline: Duration,
  pub readonly gives_up: Bool = false,
}

pub fn RetryTimer.new(timing: Timing, now: Duration) -> RetryTimer {
  RetryTimer { wait: timing.retry, deadline: now }
}

// The wait doubles with each retry.
pub fn RetryTimer.begin_try(edit self, timing: Timing, now: Duration) {
  if @tries == 0 { @first_tried = now } else { @wait = bounded_wait(timing, @wait * 2) }
  (@tries, @last_tried) = (@tries + 1, now)
}

pub fn RetryTimer.is_first_try(self) -> Bool { @tries == 1 }

pub fn RetryTimer.open_for(self, now: Duration) -> Duration { now - @first_tried }

// The forecast knows nothing of detours or of other towers' messages. If answers take longer than
// the election time, those may be filling the links, so each wait is as long as all before it.
pub fn RetryTimer.backoff(self, timing: Timing, now: Duration) -> Duration {
  wait = max(@last_took * 2, @open_for(now))
  if wait > timing.election { wait } else { 0s }
}

// Sets the deadline of the try that has just gone out, whose links need `carrying`. Any
// `give_up_after` takes the place of `retry`. Returns when the retry is due, even so.
pub fn RetryTimer.schedule(
  edit self,
  timing: Timing,
  carrying: Duration,
  give_up_after: Duration?,
  now: Duration,
) -> Duration {
  retry_at = now + max(carrying + timing.retry, @wait)
  @gives_up = give_up_after is not none
  @deadline = if give_up_after is some(limit) { retry_at - timing.retry + limit } else { retry_at }
  retry_at
}

// The next request gets twice as long as this one took, so that a busy uplink isn't mistaken for a
// failure and loaded further with retries. Time lost to relays that never answered doesn't count.
pub fn RetryTimer.finish(edit self, timing: Timing, relays_failed: Bool, now: Duration) {
  start = if relays_failed { @last_tried } else { @first_tried }
  (@tries, @last_took) = (0, now - @last_tried)
  @wait = bounded_wait(timing, (now - start) * 2)
  (@deadline, @gives_up) = (now + timing.heartbeat, false)
}

pub fn RetryTimer.hurry(edit self, now: Duration) { @deadline = now }

fn bounded_wait(timing: Timing, wanted: Duration) -> Duration {
  max(timing.retry, min(wanted, timing.longest_pause()))
}
