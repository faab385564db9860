// When a follower gives up on its leader.
import ./long_retry
import ./messages { Round, Slot, TowerId }
import ./plan { Timing, max_patience }

// For narrow links, the timeout stretches to this many round times, which is twice what a leader
// may wait to retry.
const rounds_of_stretch = 8

// The latest request of some kind, and how long its repeats still put an election off.
data Repeats { round: Round? = none, count_until: Duration = 0s }

// `patience` multiplies the election time for as long as the ledger is stuck at `stuck_at`.
pub type ElectionTimer {
  tower: TowerId,
  round_time: Duration,  // On the narrowest link of all, since a majority may need any of them.
  patience: Int = 1,
  stuck_at: Slot = 0,
  stuck_since: Duration = 0s,
  last_stuck: Duration = 0s,  // How long the last commit took to come, less a heartbeat's pause.
  requests: Repeats = Repeats {},
  polls: Repeats = Repeats {},  // These are kept apart, or the two would each seem new by turns.
  leader_heard_at: Duration? = none,
  pub readonly deadline: Duration,
}

// The first tower campaigns as soon as it starts.
pub fn ElectionTimer.new(tower: TowerId, timing: Timing, round_time: Duration) -> ElectionTimer {
  var timer = ElectionTimer { tower, round_time, deadline: 0s }
  if tower > 0 { timer.reset(timing, 0, 0s) }
  timer
}

// The time that a tower spent crashed says nothing of how long commits take.
pub fn ElectionTimer.restart(edit self, timing: Timing, next_slot: Slot, now: Duration) {
  self = ElectionTimer {
    tower: @tower,
    round_time: @round_time,
    stuck_at: next_slot,
    stuck_since: now,
    deadline: now,
  }

  @reset(timing, next_slot, now)
}

// How long this tower has waited for a commit.
pub fn ElectionTimer.stuck_for(self, now: Duration) -> Duration { now - @stuck_since }

// The election time, stretched to twice as long as commits are taking once they take longer than
// it. Otherwise each leader would be deposed in mid-round, and the polls would slow the next one.
pub fn ElectionTimer.timeout(self, timing: Timing, now: Duration) -> Duration {
  commits_take = max(@last_stuck, @stuck_for(now))
  if commits_take <= timing.election { return timing.election }

  stretched = min(commits_take * 2, @longest_stretch(timing, commits_take))
  max(timing.election, stretched)
}

// The stretch stops at what narrow links or a long `retry` could call for.
fn ElectionTimer.longest_stretch(self, timing: Timing, commits_take: Duration) -> Duration {
  max(@round_time * rounds_of_stretch, long_retry.longest_stretch(timing, commits_take))
}

// Each tower waits a tenth longer than the one before it, so that they don't all campaign at once.
pub fn ElectionTimer.reset(edit self, timing: Timing, next_slot: Slot, now: Duration) {
  if next_slot != @stuck_at {
    @last_stuck = @stuck_for(now) - timing.heartbeat
    (@patience, @stuck_at, @stuck_since) = (1, next_slot, now)
  }

  wait = max(timing.election * @patience, @timeout(timing, now))
  @deadline = now + wait + wait / 10 * @tower
}

// A leader that's too slow to hear its votes keeps retrying, and mustn't hold up the rest for good.
// So a request's repeats put the election off only for as long again as this tower had already
// waited for a commit. That grows with each attempt, so a majority that's all slow still commits.
pub fn ElectionTimer.hear(edit self, timing: Timing, round: Round, next_slot: Slot, now: Duration) {
  count_until = now + @stuck_for(now)
  edit repeats = if round.phase == :poll { @polls } else { @requests }
  if repeats.round != round { repeats = Repeats { round, count_until } }
  if now > repeats.count_until { return }

  @reset(timing, next_slot, now)
  if round.phase != :poll { @leader_heard_at = now }
}

// Whether a leader or a candidate is still heard promptly, which is within a heartbeat and a retry.
pub fn ElectionTimer.hears_leader(self, timing: Timing, now: Duration) -> Bool {
  @leader_heard_at is some(time)
    and now < time + min(timing.heartbeat + timing.retry, timing.election)
}

// A tower that has campaigned waits longer next time, in case the network is merely slow.
pub fn ElectionTimer.back_off(edit self) { @patience = min(@patience * 2, max_patience) }
