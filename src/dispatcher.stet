// When a leader sends its open request, and through whom.
import ./forecast { Forecast, direct_times }
import ./leader { Leader }
import ./messages { Bundle, Message, Request, Round, TowerId }
import ./outbox { Note }
import ./plan { Plan, Timing }
import ./rotation { Assignment, Attempt, Rotation }

// After this many tries, the missing towers are asked directly, so relays can delay a commit but
// never prevent one.
const tries_through_relays = 2

// A request that's been open for this many election timeouts also goes to the towers that have
// voted. Their patience has a limit, so otherwise they'd depose every leader that needs a slower
// vote.
const elections_before_reminders = 8

// `deadline` is the time of the next try, or of the next heartbeat if no request is open.
pub type Dispatcher {
  rotation: Rotation,
  forecast: Forecast,
  last_sent: Round? = none,
  tries: Int = 0,
  first_tried: Duration = 0s,
  last_tried: Duration = 0s,
  bypassed: List<TowerId> = [],  // The relays that the open request's retries have bypassed.
  // The open request isn't repeated to them before this.
  held_until: Map<TowerId, Duration> = Map(),
  wait: Duration,
  pub readonly deadline: Duration,
}

pub fn Dispatcher.new(plan: Plan, now: Duration) -> Dispatcher {
  Dispatcher {
    rotation: Rotation(plan.tower_count()),
    forecast: Forecast(plan.routes),
    wait: plan.timing.retry,
    deadline: now,
  }
}

pub fn Dispatcher.heard_from(edit self, plan: Plan, relay: TowerId, bundle: Bundle, now: Duration) {
  @rotation.heard_from(bundle, now)
  if @last_sent != bundle.round { return }
  @forecast.confirm(plan.routes, bundle.round.ballot.leader, relay, now)
  for voter in bundle.voters { @forecast.confirm(plan.routes, relay, voter, now) }
}

// Says whom to ask for the votes that the leader's request still lacks.
pub fn Dispatcher.next_try(
  edit self,
  plan: Plan,
  leader: Leader,
  now: Duration,
  edit notes: List<Note>,
) -> List<Assignment> {
  request = leader.request() else panic("only an open request is sent")
  overdue = @rotation.mark_overdue(now)
  if @tries == 0 {
    @first_tried = now
    @bypassed.clear()
    @held_until.clear()
  } else {
    notes.push(:retried)
    @wait = retry_wait(plan.timing, @wait * 2)
    @bypassed.extend(overdue)
  }

  @tries += 1
  (@last_sent, @last_tried) = (request.round(), now)
  for relay in overdue { notes.push(:bypassed(relay)) }
  assignments = @assign(plan, leader, now)

  // Nothing is late while it's still queued on a link, where a retry would only add to the
  // queue. Promptness isn't measured by `wait`, since a slow relay stretches that.
  var carrying = @time_to_carry(plan, request, assignments, now)
  if carrying > plan.timing.election / 2 {
    carrying = @hold_stragglers(plan, request, assignments, carrying, now)
  }

  prompt_until = now + carrying + plan.timing.retry
  @deadline = max(prompt_until, now + @wait)
  attempt = Attempt { round: request.round(), prompt_until, due: @deadline }
  @rotation.expect_answers(assignments, attempt)
  assignments
}

fn Dispatcher.assign(edit self, plan: Plan, leader: Leader, now: Duration) -> List<Assignment> {
  me = leader.ballot.leader
  var assignments = List<Assignment>()
  if @tries <= tries_through_relays {
    assignments = @rotation.assign(
      plan,
      tower => tower != me
        and not leader.has_vote_of(tower)
        and not is_held(@held_until, tower, now),
    )
    if not leader.has_vote_of(me) { assignments.push(Assignment { relay: me }) }
  } else {
    reminds_voters = now - @first_tried >= plan.timing.election * elections_before_reminders
    for tower in 0..plan.tower_count() {
      if is_held(@held_until, tower, now) { continue }
      if reminds_voters or not leader.has_vote_of(tower) {
        assignments.push(Assignment { relay: tower })
      }
    }
  }

  assignments
}

fn is_held(held_until: Map<TowerId, Duration>, tower: TowerId, now: Duration) -> Bool {
  held_until.get(tower) is some(time) and now < time
}

// How long the links take to carry a request to these relays, and on to their members.
fn Dispatcher.time_to_carry(
  edit self,
  plan: Plan,
  request: Request,
  assignments: [Assignment],
  now: Duration,
) -> Duration {
  (me, member_bytes) = (request.round().ballot.leader, Message.ask(request, []).wire_bytes())
  var longest = 0s
  for each in assignments {
    bytes = if each.members.is_empty() {
      member_bytes
    } else {
      Message.ask(request, each.members).wire_bytes()
    }

    to_relay = @forecast.send(plan.routes, me, each.relay, bytes, now)
    longest = max(longest, to_relay)
    for member in each.members {
      onward = @forecast.send(plan.routes, each.relay, member, member_bytes, now)
      longest = max(longest, to_relay + onward)
    }
  }

  longest
}

// To wait for every link would let one that's hopelessly narrow stop commits. So each tower is held
// out of retries for as long as its own links need, and this returns how long a majority's do.
fn Dispatcher.hold_stragglers(
  edit self,
  plan: Plan,
  request: Request,
  assignments: [Assignment],
  longest: Duration,
  now: Duration,
) -> Duration {
  asked = assignments.flat_map(each => [each.relay] + each.members)
  bytes = Message.ask(request, []).wire_bytes()
  var times = List.filled(plan.tower_count(), 0s)
  for at, time in direct_times(plan.routes, request.round().ballot.leader, asked, bytes) {
    times[asked[at]] = min(time, longest)
  }

  for tower in asked { @held_until[tower] = now + times[tower] + plan.timing.retry }
  times.sorted()[times.size / 2]
}

// The next request gets twice as long as this one took, so that a busy uplink isn't mistaken for a
// failure and loaded further with retries. Time lost to relays that never answered doesn't count.
pub fn Dispatcher.finish(edit self, timing: Timing, now: Duration) {
  relays_failed = not @bypassed.is_empty() and @bypassed.all(relay => @rotation.is_silent(relay))
  start = if relays_failed { @last_tried } else { @first_tried }
  @tries = 0
  @wait = retry_wait(timing, (now - start) * 2)
  @deadline = now + timing.heartbeat
}

// The upper limit lets a retry go out before the followers give up on the leader.
fn retry_wait(timing: Timing, wanted: Duration) -> Duration {
  max(timing.retry, min(wanted, timing.election / 2))
}
