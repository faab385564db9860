// When a leader sends its open request, and through whom. The rotation picks the relays, the
// forecast says how long the links need, the holds say who isn't asked yet, and the timer says when
// to try again.
import ./forecast { Forecast, Trip }
import ./holds { Holds }
import ./long_retry
import ./messages { Bundle, Request, Round, TowerId }
import ./outbox { Note }
import ./plan { Plan, Timing }
import ./retry_timer { RetryTimer, tries_through_relays }
import ./rotation { Assignment, Attempt, Rotation }
import ./tally { Tally }

// A request that's been open for this many election timeouts also goes to the towers that have
// voted. Their patience has a limit, so otherwise they'd depose every leader that needs a slower
// vote.
const elections_before_reminders = 8

// Backing off stops at this many round times, which leaves most of a link to other towers.
const rounds_of_backoff = 4

pub type Dispatcher {
  me: TowerId,
  rotation: Rotation,
  pub forecast: Forecast,  // Answers to fetches go into this too.
  holds: Holds,
  timer: RetryTimer,
  last_sent: Round? = none,
  skips_relays: Bool,            // Every try goes straight to the missing towers.
  bypassed: List<TowerId> = [],  // The relays that the open request's retries have bypassed.
}

// `stuck_for` is how long the tower has seen no commit.
pub fn Dispatcher.new(plan: Plan, me: TowerId, stuck_for: Duration, now: Duration) -> Dispatcher {
  distances = List.filled_by(plan.tower_count(), tower => plan.routes.distance(me, tower))
  Dispatcher {
    me,
    rotation: Rotation(distances, rest: plan.timing.retry * 2),
    forecast: Forecast(plan.routes),
    holds: Holds(plan.tower_count()),
    timer: RetryTimer(plan.timing, now),
    skips_relays: long_retry.skips_relays(plan.timing, stuck_for),
  }
}

// When the leader next sends a request or a heartbeat, or gives up.
pub fn Dispatcher.deadline(self) -> Duration { @timer.deadline }

pub fn Dispatcher.has_given_up(self, now: Duration) -> Bool {
  @timer.gives_up and @timer.deadline <= now
}

pub fn Dispatcher.heard_from(edit self, plan: Plan, relay: TowerId, bundle: Bundle, now: Duration) {
  @rotation.heard_from(bundle, now)
  if @last_sent != bundle.round { return }
  @forecast.confirm(plan.routes, @me, relay, now)
  for voter in bundle.voters {
    @forecast.confirm(plan.routes, relay, voter, now)
    @holds.note_vote(voter)
  }
}

// Says whom to ask for the votes that the leader's request still lacks.
pub fn Dispatcher.next_try(
  edit self,
  plan: Plan,
  request: Request,
  votes: Tally,
  election_timeout: Duration,
  now: Duration,
  edit notes: List<Note>,
) -> List<Assignment> {
  @begin_try(plan.timing, request.round(), now, edit notes)
  assignments = @assign(plan, votes, now)
  trips = @forecast.send_try(plan.routes, request, assignments, now)

  // Nothing is late while it's still queued on a link, where a retry would only add to the queue.
  slowest = trips.map(trip => trip.there + trip.onward).max() else 0s
  var carrying = slowest
  if not can_wait_for(plan.timing, slowest) or @timer.backoff(plan.timing, now) > 0s {
    @hold_back(plan, request, assignments, slowest, now)
    carrying = @carrying_with_holds(plan, slowest, now)
  }

  give_up_after = long_retry.give_up_after(plan.timing, election_timeout)
  retry_at = @timer.schedule(plan.timing, carrying, give_up_after, now)
  due = max(retry_at, now + carrying + least_time_to_relay(plan.timing))
  for at, assignment in assignments {
    @time_relay(plan.timing, request.round(), assignment, trips[at], due, now)
  }

  assignments
}

fn Dispatcher.begin_try(
  edit self,
  timing: Timing,
  round: Round,
  now: Duration,
  edit notes: List<Note>,
) {
  overdue = @rotation.bypass_overdue(now)
  @timer.begin_try(timing, now)
  @last_sent = round
  if @timer.is_first_try() {
    @bypassed.clear()
    @holds.begin_request()
  } else {
    notes.push(:retried)
    @bypassed.extend(overdue)
    @rotation.doubt_all()
  }

  for relay in overdue { notes.push(:bypassed(relay)) }
}

fn Dispatcher.assign(edit self, plan: Plan, votes: Tally, now: Duration) -> List<Assignment> {
  if @timer.tries > tries_through_relays or @skips_relays {
    return @assign_directly(plan, votes, now)
  }

  var assignments = @rotation.assign(
    plan,
    tower => tower != @me and not votes.has_voted[tower] and not @holds.is_held(tower, now),
  )
  if not votes.has_voted[@me] { assignments.push(Assignment { relay: @me }) }
  assignments
}

fn Dispatcher.assign_directly(self, plan: Plan, votes: Tally, now: Duration) -> List<Assignment> {
  reminds_voters = @timer.open_for(now) >= plan.timing.election * elections_before_reminders
  var assignments = List<Assignment>()
  for tower in 0..plan.tower_count() {
    if @holds.is_held(tower, now) { continue }
    if reminds_voters or not votes.has_voted[tower] {
      assignments.push(Assignment { relay: tower })
    }
  }

  assignments
}

// To wait for every link would let one that's hopelessly narrow stop commits.
fn can_wait_for(timing: Timing, trip: Duration) -> Bool { trip <= timing.longest_pause() }

// Holds each tower out of retries for as long as its own links need, or as backing off calls for.
fn Dispatcher.hold_back(
  edit self,
  plan: Plan,
  request: Request,
  assignments: [Assignment],
  slowest: Duration,
  now: Duration,
) {
  bytes = request.copy_bytes()
  for tower in assignments.flat_map(each => each.towers()) {
    route = plan.routes.between(@me, tower)
    carrying = min(@forecast.time_on(plan.routes, route, bytes, now), slowest)
    round_time = plan.round_time(plan.routes.least_rate(@me, tower))
    backoff = min(@timer.backoff(plan.timing, now), round_time * rounds_of_backoff)
    @holds.put_off_repeat(tower, until: now + max(carrying + plan.timing.retry, backoff))
    if @timer.is_first_try() {
      @holds.leave_out_if_overloaded(plan.timing, tower, @forecast.backlog(route, now), now)
    }
  }
}

// A retry waits until a majority can be asked, and for the slowest trip too if it can.
fn Dispatcher.carrying_with_holds(self, plan: Plan, slowest: Duration, now: Duration) -> Duration {
  for_majority = @holds.time_until_majority(now) - plan.timing.retry
  max(for_majority, if can_wait_for(plan.timing, slowest) { slowest } else { 0s })
}

// Tells the rotation by when to expect the relay's answer, and its members' votes.
fn Dispatcher.time_relay(
  edit self,
  timing: Timing,
  round: Round,
  assignment: Assignment,
  trip: Trip,
  due: Duration,
  now: Duration,
) {
  // A tower that only votes isn't a relay, but a prompt vote can win it back its turns.
  is_relay = not assignment.members.is_empty()
  if not is_relay and not @rotation.is_sitting_out(assignment.relay) { return }

  answer_by = now + trip.there + time_to_relay_promptly(timing) + trip.back
  attempt = Attempt { round, prompt_until: min(answer_by, due), due }
  if is_relay { @rotation.expect_answer(assignment.relay, attempt) }
  if not @timer.is_first_try() { return }

  // A member isn't late for being far from its relay.
  votes_by = min(answer_by + trip.onward * 2, due)
  @rotation.time_votes(assignment, Attempt { ..attempt, prompt_until: votes_by }, now)
}

// A relay is slow if it takes longer than this to answer, on top of what the links need. It's a
// little more than the relay may spend in waiting for a dead member.
fn time_to_relay_promptly(timing: Timing) -> Duration { timing.relay_wait * 5 / 4 }

// However short `retry` is, a relay gets this long before it's bypassed.
fn least_time_to_relay(timing: Timing) -> Duration { timing.relay_wait * 2 }

// The open request has its majority.
pub fn Dispatcher.finish(edit self, timing: Timing, now: Duration) {
  relays_failed = not @bypassed.is_empty() and @bypassed.all(relay => @rotation.is_bypassed(relay))
  @timer.finish(timing, relays_failed, now)
}

// For a request that follows at once, and not after a heartbeat's pause.
pub fn Dispatcher.hurry(edit self, now: Duration) { @timer.hurry(now) }
