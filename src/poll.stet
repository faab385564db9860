// Before a tower campaigns, it asks whether a majority has lost the leader too. A minority that's
// cut off never gets that far, so it promises nothing that would depose the leader on its return.
import ./messages { Ballot, Bundle, Request, Slot }
import ./tally { Tally }

pub type Poll {
  pub readonly request: Request,
  pub readonly backers: Tally,
  stale_at: Duration = 0s,
}
  claim @request is :poll(_, _)

pub fn Poll.new(tower_count: Size, ballot: Ballot, slot: Slot) -> Poll {
  Poll { request: :poll(ballot, slot), backers: Tally(tower_count) }
}

// A backer may have found the leader since, so the count starts again after each election timeout.
pub fn Poll.forget_stale(edit self, timeout: Duration, now: Duration) {
  if now < @stale_at { return }
  (@backers, @stale_at) = (Tally(@backers.has_voted.size), now + timeout)
}

// Returns whether the poll is won.
pub fn Poll.count(edit self, bundle: Bundle) -> Bool {
  if bundle.round == @request.round() { _ = @backers.add(bundle.voters) }
  @backers.has_majority()
}
