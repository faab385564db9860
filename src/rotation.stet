// How a leader picks relays. Towers take turns in proportion to their capacity, and one that
// is silent, slow or distant is passed over for a better one. No choice here can affect safety.
import ./messages { Bundle, Round, TowerId }
import ./network { Distance }
import ./plan { Plan }

// A tower to ask, and the members that it should ask in turn.
pub data Assignment { relay: TowerId, members: List<TowerId> = [] }

pub fn Assignment.towers(self) -> List<TowerId> { [@relay] + @members }

// One sending of a request to a relay. An answer is late after `prompt_until`, and overdue from
// `due`.
pub data Attempt { round: Round, prompt_until: Duration, due: Duration }

fn Attempt.lateness(self, now: Duration) -> Duration { max(now - @prompt_until, 0s) }

type Standing = trusted | owes_answer(Attempt) | silent(last_tried: Attempt)

// A tower is slow while `late_by` is above zero. Its answers as a relay set that, and its votes as
// a member can lower it from `rests_until` on. Those are timed on one attempt at a time.
data Pace { late_by: Duration = 0s, rests_until: Duration = 0s, timed: Attempt? = none }

// A tower can be quick enough as a member, and yet hold up its group as a relay. Without a `rest`,
// it would be back for every other turn.
pub type Rotation {
  rest: Duration,
  distances: List<Distance>,  // From the leader.
  credits: List<Int>,
  standings: List<Standing>,
  paces: List<Pace>,
  is_doubted: List<Bool>,  // No timed vote of the tower's has come since the latest retry.
}

pub fn Rotation.new(take distances: List<Distance>, rest: Duration) -> Rotation {
  tower_count = distances.size
  Rotation {
    rest,
    distances,
    credits: List.filled(tower_count, 0),
    standings: List.filled(tower_count, :trusted),
    paces: List.filled(tower_count, Pace {}),
    is_doubted: List.filled(tower_count, false),
  }
}

// A vote shows that a tower is up, whichever relay carried it. A late one isn't held against a
// member, since its relay may be to blame, and doesn't settle an answer that's owed for another
// round.
pub fn Rotation.heard_from(edit self, bundle: Bundle, now: Duration) {
  for voter in bundle.voters {
    edit pace = @paces[voter]
    match @standings[voter] {
      :owes_answer(attempt) | :silent(attempt) if attempt.round == bundle.round => {
        pace.late_by = attempt.lateness(now)
        if pace.late_by > 0s { pace.rests_until = now + @rest }
        @standings[voter] = :trusted
      }
      :silent(attempt) => (pace.late_by, @standings[voter]) = (attempt.lateness(now), :trusted)
      :owes_answer(_) | :trusted => {}
    }

    if pace.timed is some(timed) and timed.round == bundle.round {
      @is_doubted[voter] = false
      if now >= pace.rests_until { pace.late_by = min(pace.late_by, timed.lateness(now)) }
      if now <= timed.prompt_until { @standings[voter] = :trusted }
    }
  }
}

// `assign` bypasses overdue relays from now on. Returns those that weren't already known to be
// slow.
pub fn Rotation.mark_overdue(edit self, now: Duration) -> List<TowerId> {
  var overdue = List<TowerId>()
  for tower in 0..@standings.size {
    if @standings[tower] is :owes_answer(attempt) and attempt.due <= now {
      @standings[tower] = :silent(Attempt { ..attempt, due: now })
      if @paces[tower].late_by == 0s { overdue.push(tower) }
    }
  }

  overdue
}

// Whatever made a retry necessary may have struck any tower, even one that had just voted. Turns go
// to those that are heard from again, so the rest aren't found out one retry at a time.
pub fn Rotation.doubt_all(edit self) {
  for edit is_doubted in @is_doubted { is_doubted = true }
}

pub fn Rotation.is_silent(self, tower: TowerId) -> Bool { @standings[tower] is :silent(_) }

pub fn Rotation.is_sitting_out(self, tower: TowerId) -> Bool {
  @is_silent(tower) or @paces[tower].late_by > 0s
}

// Picks one relay for the wanted towers of each group.
pub fn Rotation.assign(edit self, plan: Plan, is_wanted: fn(TowerId) -> Bool) -> List<Assignment> {
  var assignments = List<Assignment>()
  for group in plan.groups {
    wanted = group.filter(tower => is_wanted(tower))
    relay = @pick(plan, wanted) else continue
    var members = List<TowerId>()
    for tower in wanted {
      if tower == relay { continue }

      // Only a vote can win a tower back its turns, so it mustn't be one that the relay drops.
      if @is_sitting_out(tower) and drops_vote(plan, relay, tower) {
        assignments.push(Assignment { relay: tower })
      } else {
        members.push(tower)
      }
    }

    assignments.push(Assignment { relay, members })
  }

  assignments
}

// Whether the member is too far away for a relay that replies once to wait for its vote.
fn drops_vote(plan: Plan, relay: TowerId, member: TowerId) -> Bool {
  if plan.relay_replies == :many { return false }
  distance = plan.routes.distance(relay, member)
  distance.packet_time + distance.delay > plan.timing.relay_wait
}

// This is for a round's first attempt alone, since a late vote could pass for a prompt answer to a
// retry.
pub fn Rotation.time_votes(edit self, assignment: Assignment, attempt: Attempt, now: Duration) {
  for tower in assignment.towers() {
    edit pace = @paces[tower]
    is_waiting = pace.timed is some(timed)
      and now <= if pace.late_by > 0s { timed.due } else { timed.prompt_until }
    if not is_waiting { pace.timed = attempt }
  }
}

pub fn Rotation.expect_answer(edit self, relay: TowerId, attempt: Attempt) {
  edit standing = @standings[relay]
  match standing {
    :trusted => standing = :owes_answer(attempt)
    :owes_answer(_) => {}  // The earlier deadline stands.
    :silent(_) => standing = :silent(attempt)
  }
}

// This is smooth weighted round robin, which spreads a tower's turns evenly. If every candidate is
// silent, they're tried one after another, so a tower that has recovered is found.
fn Rotation.pick(edit self, plan: Plan, candidates: [TowerId]) -> TowerId? {
  var answering = candidates.filter(tower => not @is_silent(tower))
  if answering.is_empty() { return candidates.min_by(tower => @last_tried(tower)) }

  // A slow or distant tower only gets a turn if all the others are at least half as late.
  nearest = try answering.min_by(tower => @distances[tower].packet_time)
  least_late = try answering.map(tower => @lateness(tower, nearest)).min()
  answering.retain(tower => @lateness(tower, nearest) <= least_late * 2)

  // The tower with the most capacity tends to have the most links, so it's the last to be cut off.
  if answering.all(tower => @is_doubted[tower]) {
    return answering.max_by(tower => plan.capacities[tower])
  }

  answering.retain(tower => not @is_doubted[tower])
  for tower in answering { @credits[tower] += plan.capacities[tower] }
  relay = try answering.max_by(tower => @credits[tower])
  @credits[relay] -= answering.sum(tower => plan.capacities[tower])
  relay
}

// A distant tower counts as late by its extra round trip.
fn Rotation.lateness(self, tower: TowerId, nearest: TowerId) -> Duration {
  if not @is_distant(tower, nearest) { return @paces[tower].late_by }
  @paces[tower].late_by + (@distances[tower].delay - @distances[nearest].delay) * 2
}

// A round crosses a relay's extra delay four times, so at 25ms it costs what a dead member does
// with the default wait. The quarter keeps towers that are all far away about equal.
fn Rotation.is_distant(self, tower: TowerId, other: TowerId) -> Bool {
  @distances[tower].delay > @distances[other].delay * 5 / 4 + 25ms
}

fn Rotation.last_tried(self, tower: TowerId) -> Duration {
  :silent(attempt) = @standings[tower] else panic("only a silent tower has a last try")
  attempt.due
}
