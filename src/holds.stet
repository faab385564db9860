// The towers that a leader doesn't ask yet, since another copy would only lengthen a link's queue.
import ./messages { TowerId }
import ./plan { Timing }
import ./tally { majority_of }

// A link that no majority needs may fall this many election times behind before it gets a break.
const elections_of_backlog = 16

// When a tower may next be asked. `repeat_at` is for the open request, if the tower has had that.
// Otherwise the request is new to it, and waits for `new_request_at`.
data Hold { repeat_at: Duration? = none, new_request_at: Duration = 0s }

fn Hold.ends_at(self) -> Duration { @repeat_at else @new_request_at }

pub type Holds { by_tower: List<Hold> }

pub fn Holds.new(tower_count: Size) -> Holds {
  Holds { by_tower: List.filled(tower_count, Hold {}) }
}

pub fn Holds.begin_request(edit self) {
  for edit hold in @by_tower { hold.repeat_at = none }
}

pub fn Holds.is_held(self, tower: TowerId, now: Duration) -> Bool {
  now < @by_tower[tower].ends_at()
}

// How long it is until a majority of all towers may be asked.
pub fn Holds.time_until_majority(self, now: Duration) -> Duration {
  ends = @by_tower.map(hold => max(hold.ends_at(), now)).sorted()
  ends[majority_of(ends.size) - 1] - now
}

pub fn Holds.put_off_repeat(edit self, tower: TowerId, until: Duration) {
  @by_tower[tower].repeat_at = until
}

// Commits go at a majority's pace, so another link's queue could grow without limit, and stop them
// for hours once that link is needed. It gets time to drain, and as long again for missed batches.
pub fn Holds.leave_out_if_overloaded(
  edit self,
  timing: Timing,
  tower: TowerId,
  backlog: Duration,
  now: Duration,
) {
  if backlog <= timing.election * elections_of_backlog { return }
  @by_tower[tower].new_request_at = now + backlog * 2
}

// A vote on the latest request shows that the tower's link has kept up, so a majority may need it.
pub fn Holds.note_vote(edit self, tower: TowerId) { @by_tower[tower].new_request_at = 0s }
