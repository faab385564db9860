// When a tower asks for batches that it has missed, whom it asks, and when a leader answers.
import ./forecast { Forecast }
import ./ledger { slots_per_fetch }
import ./messages { Slot, TowerId }
import ./plan { Plan, Timing }

// News of a commit that this tower lacks is stale after this many election times.
const elections_until_stale = 2

const tries_before_upstream = 3

// Whom to ask for missed batches. `upstream` is a tower between this one and the leader.
pub type Source = asker | upstream | leader

// The fetches from one slot on, none of which has brought anything yet.
data FetchTries {
  slot: Slot? = none,
  since: Duration = 0s,
  of_askers: Int = 0,
  has_tried_upstream: Bool = false,
}

// `target` is the first slot that isn't known to be committed anywhere.
pub type CatchUp {
  pub readonly target: Slot = 0,
  raised_at: Duration = 0s,
  fetch_at: Duration? = none,
  tries: FetchTries = FetchTries {},
  last_took: Duration = 0s,  // From the first fetch of the latest batches until they came.
}

pub fn CatchUp.new() -> CatchUp { CatchUp {} }

// Notes that a request has come for `slot`. Proposals that take different relays can overtake each
// other, so a gap is only worth a fetch once it has lasted a while.
pub fn CatchUp.should_fetch(
  edit self,
  timing: Timing,
  next_slot: Slot,
  slot: Slot,
  now: Duration,
) -> Bool {
  if slot > @target { (@target, @raised_at) = (slot, now) }
  if slot <= next_slot {
    if @target <= next_slot { @fetch_at = none }  // An old request doesn't close the gap.
    return false
  }

  is_due = @fetch_at is some(time) and time <= now
  if is_due or @fetch_at is none { @fetch_at = now + least_fetch_wait(timing) }
  is_due
}

// A member fetches from its relay, which spares the leader's uplink. But its relays may all be as
// far behind as it is, so after a few fruitless tries it looks upstream, as a relay does.
pub fn CatchUp.choose_source(edit self, next_slot: Slot, is_relay: Bool, now: Duration) -> Source {
  @begin_tries(next_slot, now)
  if not is_relay and @tries.of_askers < tries_before_upstream {
    @tries.of_askers += 1
    return :asker
  }

  @tries.of_askers = 0
  if replace(edit @tries.has_tried_upstream, true) { :leader } else { :upstream }
}

fn CatchUp.begin_tries(edit self, next_slot: Slot, now: Duration) {
  if @tries.slot != next_slot { @tries = FetchTries { slot: next_slot, since: now } }
}

// Notes a fetch. To repeat it while its answer is still queued would only lengthen the queue. So
// it gets twice as long as the last answer took, and the wait doubles while none comes, until the
// route could have carried an answer for every tower twice over.
pub fn CatchUp.await_answer(
  edit self,
  timing: Timing,
  next_slot: Slot,
  round_time: Duration,
  now: Duration,
) {
  @begin_tries(next_slot, now)
  wait = min(max(@last_took * 2, now - @tries.since), round_time * slots_per_fetch * 2)
  @fetch_at = now + max(least_fetch_wait(timing), wait)
}

pub fn CatchUp.note_answer(edit self, now: Duration) { @last_took = now - @tries.since }

// Whether a leader has lately got beyond `slot`, even if this tower lacks the batches. That has to
// lapse, since the only ledger that has them may be gone.
pub fn CatchUp.has_moved_past(self, timing: Timing, slot: Slot, now: Duration) -> Bool {
  slot < @target and now < @raised_at + timing.election * elections_until_stale
}

// A long `retry` mustn't keep a tower waiting for the little that it has missed.
fn least_fetch_wait(timing: Timing) -> Duration { min(timing.retry, timing.election) }

// A route is busy if more than this is queued on it.
fn busy_backlog(timing: Timing) -> Duration { timing.election / 8 }

// Whether a leader sends a tower batches that it has missed, which then go into its forecast. A
// busy route takes one lot at a time, or the followers would stop hearing the leader. A tower
// that's turned down asks again.
pub fn admit_answer(
  edit forecast: Forecast,
  plan: Plan,
  leader: TowerId,
  to: TowerId,
  bytes: Size,
  now: Duration,
) -> Bool {
  is_busy = forecast.backlog(plan.routes.between(leader, to), now) > busy_backlog(plan.timing)
  if is_busy and forecast.is_carrying_batches(now) { return false }
  forecast.send_batches(plan.routes, leader, to, bytes, now)
  true
}
