// When a follower gives up on its leader.
import ./messages { Round, Slot, TowerId }
import ./plan { Timing }

const max_patience = 16

// The timeout stretches to this many round times, which is twice what a leader may wait to retry.
const rounds_of_stretch = 8

// Or to this many retries, which is twice what it takes for a leader to bypass all its relays.
const retries_of_stretch = 4

// The latest request of some kind, and how long its repeats still put an election off.
data Repeats { round: Round? = none, count_until: Duration = 0s }

// `patience` multiplies the timeout for as long as the ledger is stuck at `stuck_at`.
pub type ElectionTimer {
  tower: TowerId,
  round_time: Duration,  // On the narrowest link of all, since a majority may need any of them.
  patience: Int = 1,
  stuck_at: Slot = 0,
  stuck_since: Duration = 0s,
  last_stuck: Duration = 0s,  // How long the last commit took to come, less a heartbeat's pause.
  requests: Repeats = Repeats {},
  polls: Repeats = Repeats {},  // These are kept apart, or the two would each seem new by turns.
  leader_heard_at: Duration? = none,
  pub readonly deadline: Duration,
}

// The first tower campaigns as soon as it starts.
pub fn ElectionTimer.new(
  tower: TowerId,
  timing: Timing,
  round_time: Duration = 0s,
) -> ElectionTimer {
  var timer = ElectionTimer { tower, round_time, deadline: 0s }
  if tower > 0 { timer.reset(timing, 0, 0s) }
  timer
}

// The time that a tower spent crashed says nothing of how long commits take.
pub fn ElectionTimer.restart(edit self, timing: Timing, next_slot: Slot, now: Duration) {
  self = ElectionTimer {
    tower: @tower,
    round_time: @round_time,
    stuck_at: next_slot,
    stuck_since: now,
    deadline: now,
  }

  @reset(timing, next_slot, now)
}

// The election time, stretched to twice as long as commits are taking once they take longer than
// it. Otherwise each leader would be deposed in mid-round, and the polls would slow the next one.
pub fn ElectionTimer.timeout(self, timing: Timing, now: Duration) -> Duration {
  stuck = max(@last_stuck, now - @stuck_since)
  if stuck <= timing.election { return timing.election }

  // A very long retry is only worked up to slowly, since a fresh poll usually does as well.
  for_retries =
    min(timing.retry * retries_of_stretch, max(timing.election * max_patience, stuck / 4))
  max(timing.election, min(stuck * 2, max(@round_time * rounds_of_stretch, for_retries)))
}

// Each tower waits a tenth longer than the one before it, so that they don't all campaign at once.
pub fn ElectionTimer.reset(edit self, timing: Timing, next_slot: Slot, now: Duration) {
  if next_slot != @stuck_at {
    @last_stuck = now - @stuck_since - timing.heartbeat
    (@patience, @stuck_at, @stuck_since) = (1, next_slot, now)
  }

  wait = max(timing.election * @patience, @timeout(timing, now))
  @deadline = now + wait + wait / 10 * @tower
}

// A leader that's too slow to hear its votes keeps retrying, and mustn't hold up the rest for good.
// So a request's repeats put the election off only for as long again as this tower had already
// waited for a commit. That grows with each attempt, so a majority that's all slow still commits.
pub fn ElectionTimer.hear(edit self, timing: Timing, round: Round, next_slot: Slot, now: Duration) {
  edit repeats = if round.phase == :poll { @polls } else { @requests }
  if repeats.round != round {
    repeats = Repeats { round, count_until: now + (now - @stuck_since) }
  }

  if now > repeats.count_until { return }

  @reset(timing, next_slot, now)
  if round.phase != :poll { @leader_heard_at = now }
}

// Whether a leader or a candidate is still heard promptly, which is within a heartbeat and a retry.
pub fn ElectionTimer.hears_leader(self, timing: Timing, now: Duration) -> Bool {
  @leader_heard_at is some(time)
    and now < time + min(timing.heartbeat + timing.retry, timing.election)
}

// A tower that has campaigned waits longer next time, in case the network is merely slow.
pub fn ElectionTimer.back_off(edit self) { @patience = min(@patience * 2, max_patience) }

// Whether nothing has committed for as long as backing off can wait, and `time` is no shorter.
pub fn ElectionTimer.cannot_outwait(self, timing: Timing, time: Duration, now: Duration) -> Bool {
  timing.election * max_patience <= min(now - @stuck_since, time)
}

// How long this tower would wait for a leader at its most patient.
pub fn ElectionTimer.longest_wait(self, timing: Timing, now: Duration) -> Duration {
  max(timing.election * max_patience, @timeout(timing, now))
}
