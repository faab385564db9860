// How a leader picks relays. Towers take turns in proportion to their capacity, and one that seems
// unfit is passed over for a better one. No choice here can affect safety.
//
// A tower can seem unfit in four separate ways, which `pick` looks at in this order:
// - It's bypassed once an answer that it owed as a relay is overdue, and until it votes again.
// - It's slow if it answered late. It then rests, and until that's over its votes as a member can't
//   clear it. A slow or bypassed tower is sitting out, and needs a vote of its own to return.
// - It's distant if it's much further from the leader than the nearest in its group, and no vote
//   changes that. How slow and how distant it is add up to its handicap.
// - It's doubted after each retry, as every tower is, until a timed vote of its own comes.
import ./messages { Bundle, Round, TowerId }
import ./network { Distance }
import ./plan { Plan }

// A tower to ask, and the members that it should ask in turn.
pub data Assignment { relay: TowerId, members: List<TowerId> = [] }

pub fn Assignment.towers(self) -> List<TowerId> { [@relay] + @members }

// One sending of a request to a relay. An answer is late after `prompt_until`, and overdue from
// `due`.
pub data Attempt { round: Round, prompt_until: Duration, due: Duration }

// How far an answer that comes now is from being prompt.
fn Attempt.overrun(self, now: Duration) -> Duration { max(now - @prompt_until, 0s) }

// A bypassed tower's attempt is due when it was bypassed, or when its latest try since then is.
type Standing = trusted | owes_answer(Attempt) | bypassed(last_tried: Attempt)

// All that the leader knows of one tower as a relay.
data Prospect {
  distance: Distance,  // From the leader.
  credit: Int = 0,     // Toward its next turn.
  standing: Standing = :trusted,
  slow_by: Duration = 0s,  // Set by its answers as a relay, and lowered by its votes as a member.
  rests_until: Duration = 0s,
  timed: Attempt? = none,  // Its votes are timed on one attempt at a time.
  is_doubted: Bool = false,
}

fn Prospect.is_bypassed(self) -> Bool { @standing is :bypassed(_) }

fn Prospect.is_slow(self) -> Bool { @slow_by > 0s }

// A round crosses a relay's extra delay four times, so at 25ms it costs what a dead member does
// with the default wait. The quarter keeps towers that are all far away about equal.
fn Prospect.is_distant(self, nearest: Distance) -> Bool {
  @distance.delay > nearest.delay * 5 / 4 + 25ms
}

// A distant tower counts as slow by its extra round trip.
fn Prospect.handicap(self, nearest: Distance) -> Duration {
  if @is_distant(nearest) { @slow_by + (@distance.delay - nearest.delay) * 2 } else { @slow_by }
}

fn Prospect.last_tried(self) -> Duration {
  :bypassed(attempt) = @standing else panic("only a bypassed tower has a last try")
  attempt.due
}

// A vote shows that a tower is up, whichever relay carried it. A late one isn't held against a
// member, since its relay may be to blame, and doesn't settle an answer that's owed for another
// round.
fn Prospect.hear_vote(edit self, round: Round, rest: Duration, now: Duration) {
  match @standing {
    :owes_answer(attempt) | :bypassed(attempt) if attempt.round == round => {
      (@slow_by, @standing) = (attempt.overrun(now), :trusted)
      if @is_slow() { @rests_until = now + rest }
    }
    :bypassed(attempt) => (@slow_by, @standing) = (attempt.overrun(now), :trusted)
    :owes_answer(_) | :trusted => {}
  }

  if @timed is some(timed) and timed.round == round {
    @is_doubted = false
    if now >= @rests_until { @slow_by = min(@slow_by, timed.overrun(now)) }
    if now <= timed.prompt_until { @standing = :trusted }
  }
}

// A slow tower's vote is worth waiting longer for, since even a late one can lower its handicap.
fn Prospect.is_being_timed(self, now: Duration) -> Bool {
  @timed is some(timed) and now <= if @is_slow() { timed.due } else { timed.prompt_until }
}

// A tower can be quick enough as a member, and yet hold up its group as a relay. Without a `rest`,
// it would be back for every other turn.
pub type Rotation { rest: Duration, towers: List<Prospect> }

pub fn Rotation.new(distances: [Distance], rest: Duration) -> Rotation {
  Rotation { rest, towers: distances.map(distance => Prospect { distance }) }
}

pub fn Rotation.heard_from(edit self, bundle: Bundle, now: Duration) {
  for voter in bundle.voters { @towers[voter].hear_vote(bundle.round, @rest, now) }
}

// Returns the relays that this bypasses, apart from those that were already known to be slow.
pub fn Rotation.bypass_overdue(edit self, now: Duration) -> List<TowerId> {
  var overdue = List<TowerId>()
  for id, edit tower in @towers {
    if tower.standing is :owes_answer(attempt) and attempt.due <= now {
      tower.standing = :bypassed(Attempt { ..attempt, due: now })
      if not tower.is_slow() { overdue.push(id) }
    }
  }

  overdue
}

// Whatever made a retry necessary may have struck any tower, even one that had just voted. Turns go
// to those that are heard from again, so the rest aren't found out one retry at a time.
pub fn Rotation.doubt_all(edit self) {
  for edit tower in @towers { tower.is_doubted = true }
}

pub fn Rotation.is_bypassed(self, tower: TowerId) -> Bool { @towers[tower].is_bypassed() }

pub fn Rotation.is_sitting_out(self, tower: TowerId) -> Bool {
  @towers[tower].is_bypassed() or @towers[tower].is_slow()
}

// Picks one relay for the wanted towers of each group.
pub fn Rotation.assign(edit self, plan: Plan, is_wanted: fn(TowerId) -> Bool) -> List<Assignment> {
  var assignments = List<Assignment>()
  for group in plan.groups {
    wanted = group.filter(tower => is_wanted(tower))
    relay = @pick(plan, wanted) else continue
    var members = List<TowerId>()
    for tower in wanted {
      if tower == relay { continue }

      // Only a vote can win a tower back its turns, so it mustn't be one that the relay drops.
      if @is_sitting_out(tower) and drops_vote(plan, relay, tower) {
        assignments.push(Assignment { relay: tower })
      } else {
        members.push(tower)
      }
    }

    assignments.push(Assignment { relay, members })
  }

  assignments
}

// Whether the member is too far away for a relay that replies once to wait for its vote.
fn drops_vote(plan: Plan, relay: TowerId, member: TowerId) -> Bool {
  if plan.relay_replies == :many { return false }
  distance = plan.routes.distance(relay, member)
  distance.packet_time + distance.delay > plan.timing.relay_wait
}

// This is for a round's first attempt alone, since a late vote could pass for a prompt answer to a
// retry.
pub fn Rotation.time_votes(edit self, assignment: Assignment, attempt: Attempt, now: Duration) {
  for tower in assignment.towers() {
    if not @towers[tower].is_being_timed(now) { @towers[tower].timed = attempt }
  }
}

pub fn Rotation.expect_answer(edit self, relay: TowerId, attempt: Attempt) {
  edit standing = @towers[relay].standing
  match standing {
    :trusted => standing = :owes_answer(attempt)
    :owes_answer(_) => {}  // The earlier deadline stands.
    :bypassed(_) => standing = :bypassed(attempt)
  }
}

// If the whole group is bypassed, its towers are tried one after another, so one that has recovered
// is found.
fn Rotation.pick(edit self, plan: Plan, group: [TowerId]) -> TowerId? {
  var fit = group.filter(tower => not @is_bypassed(tower))
  if fit.is_empty() { return group.min_by(tower => @towers[tower].last_tried()) }

  // A slow or distant tower only gets a turn if all the others have at least half its handicap.
  nearest = @towers[try fit.min_by(tower => @towers[tower].distance.packet_time)].distance
  least = try fit.map(tower => @towers[tower].handicap(nearest)).min()
  fit.retain(tower => @towers[tower].handicap(nearest) <= least * 2)

  // The tower with the most capacity tends to have the most links, so it's the last to be cut off.
  if fit.all(tower => @towers[tower].is_doubted) {
    return fit.max_by(tower => plan.capacities[tower])
  }

  fit.retain(tower => not @towers[tower].is_doubted)
  @take_turn(plan, fit)
}

// This is smooth weighted round robin, which spreads a tower's turns evenly.
fn Rotation.take_turn(edit self, plan: Plan, fit: [TowerId]) -> TowerId? {
  for tower in fit { @towers[tower].credit += plan.capacities[tower] }
  relay = try fit.max_by(tower => @towers[tower].credit)
  @towers[relay].credit -= fit.sum(tower => plan.capacities[tower])
  relay
}
