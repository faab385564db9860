// The simulation's clock, and what's still to happen.
import ./cluster { Parcel }
import ./messages { TowerId }
import ./scenario { Fault }

pub type Event = fault(Fault) | wake(TowerId) | arrive(lane: Size, Parcel) | hand_over(Parcel)

// Events at the same time happen in the order in which they were scheduled.
pub data Scheduled { time: Duration, order: Int, event: Event }

fn is_earlier(a: Scheduled, b: Scheduled) -> Bool { (a.time, a.order) < (b.time, b.order) }

pub type Agenda {
  pub readonly pending: Heap<Scheduled>,
  pub readonly scheduled: Int,
  pub readonly now: Duration,
}
  claim is_heap(@pending.items(), is_earlier)

  // The clock never passes an event that's still to happen, and never goes back.
  claim @now >= 0s and every each in @pending.items() { each.time >= @now }
  claim every method { @now >= old @now }

pub fn Agenda.new() -> Agenda { Agenda { pending: Heap(), scheduled: 0, now: 0s } }

pub fn Agenda.add(edit self, time: Duration, event: Event) {
  proved require time >= @now
  claim @now == old @now
  claim is_permutation(
    @pending.items(),
    old @pending.items() + [Scheduled { time, order: old @scheduled, event }],
  )

  @pending.push(Scheduled { time, order: @scheduled, event }, is_earlier)
  @scheduled += 1
}

// Moves the clock on to the next event. Returns none if there's none left by `end`.
pub fn Agenda.advance(edit self, end: Duration) -> Scheduled? {
  claim if result is some(next) {
    (old @pending.items()).first() == next
      and @now == next.time <= end
      and is_permutation(@pending.items() + [next], old @pending.items())
  } else {
    identical(self, old self) and every each in @pending.items() { each.time > end }
  }

  if (try @pending.peek()).time > end { return none }
  next = try @pending.pop(is_earlier)
  @now = next.time
  next
}
