// What towers do when `retry` is long beside `election`. A leader needs its retries to get past a
// failed relay, so without these three rules the others would depose it first.
import ./plan { Timing }
import ./retry_timer { tries_through_relays }
import ./units { max_micros }

// Twice what it takes for a leader to bypass all its relays.
const retries_of_stretch = tries_through_relays * 2

// Beyond full patience, the election time stretches to the wait for a commit divided by this.
const stretch_divisor = 4

// First, followers stretch their election time to leave room for retries, at most this far. A very
// long retry is only worked up to slowly, since a fresh poll usually does as well.
pub fn longest_stretch(timing: Timing, commits_take: Duration) -> Duration {
  so_far = max(timing.full_patience(), commits_take / stretch_divisor)
  min(timing.retry * retries_of_stretch, so_far)
}

// Second, a leader whose retry is further off than it would wait for any other leader gives up
// after that wait, and polls afresh. Returns none if it waits for its retry.
pub fn give_up_after(timing: Timing, election_timeout: Duration) -> Duration? {
  limit = max(timing.full_patience(), election_timeout)
  if timing.retry > limit { limit } else { none }
}

// Third, a new leader asks every tower directly from its first try, if towers won't wait for the
// direct tries to come and their patience has already run out once.
pub fn skips_relays(timing: Timing, stuck_for: Duration) -> Bool {
  relays_outlast_patience(timing) and stuck_for >= timing.full_patience()
}

// Each of the two tries through relays takes `retry`, and may wait half an election time for the
// links. That comes to 16 election times when `retry` is 7.5 of them, which is README.md's figure.
fn relays_outlast_patience(timing: Timing) -> Bool {
  claim if 0s <= timing.retry <= max_micros * 1us and 0s <= timing.election <= max_micros * 1us {
    result == (2 * timing.retry.micros() >= 15 * timing.election.micros())
  }

  (timing.retry + timing.longest_pause()) * tries_through_relays >= timing.full_patience()
}
