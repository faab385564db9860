// How a leader picks relays. Towers take turns in proportion to their capacity, and one that
// is silent or slow is bypassed until it recovers. No choice made here can affect safety.
import ./messages { Bundle, Round, TowerId }
import ./plan { Plan }

// A tower to ask, and the members that it should ask in turn.
pub data Assignment { relay: TowerId, members: List<TowerId> = [] }

// One sending of a request. An answer is late after `prompt_until`, and overdue from `due`.
pub data Attempt { round: Round, prompt_until: Duration, due: Duration }

type Standing = trusted | owes_answer(Attempt) | silent(last_tried: Duration)

pub type Rotation {
  credits: List<Int>,
  standings: List<Standing>,
  is_slow: List<Bool>,  // The tower answered late as a relay, and hasn't voted promptly since.
  prompt_until: Map<Round, Duration> = Map(),  // That of each round's first attempt.
}

pub fn Rotation.new(tower_count: Size) -> Rotation {
  Rotation {
    credits: List.filled(tower_count, 0),
    standings: List.filled(tower_count, :trusted),
    is_slow: List.filled(tower_count, false),
  }
}

// A vote shows that a tower is up, whichever relay carried it. A late one isn't held against a
// member, since its relay may be to blame, and doesn't settle an answer that's owed for another
// round.
pub fn Rotation.heard_from(edit self, bundle: Bundle, now: Duration) {
  is_prompt = @prompt_until.get(bundle.round) is some(until) and now <= until
  for voter in bundle.voters {
    @is_slow[voter] = match @standings[voter] {
      :owes_answer(attempt) if attempt.round == bundle.round => now > attempt.prompt_until
      _ if is_prompt => false
      :silent(_) => true
      else => continue
    }

    @standings[voter] = :trusted
  }
}

// `assign` bypasses overdue relays from now on. Returns those that weren't already known to be
// slow.
pub fn Rotation.mark_overdue(edit self, now: Duration) -> List<TowerId> {
  var overdue = List<TowerId>()
  for tower in 0..@standings.size {
    if @standings[tower] is :owes_answer(attempt) and attempt.due <= now {
      @standings[tower] = :silent(now)
      if not @is_slow[tower] { overdue.push(tower) }
    }
  }

  overdue
}

pub fn Rotation.is_silent(self, tower: TowerId) -> Bool { @standings[tower] is :silent(_) }

// Picks one relay for the wanted towers of each group.
pub fn Rotation.assign(edit self, plan: Plan, is_wanted: fn(TowerId) -> Bool) -> List<Assignment> {
  var assignments = List<Assignment>()
  for group in plan.groups {
    wanted = group.filter(tower => is_wanted(tower))
    relay = @pick(plan, wanted) else continue
    assignments.push(Assignment { relay, members: wanted.filter(tower => tower != relay) })
  }

  assignments
}

// A tower that's asked for its own vote alone isn't a relay, and owes nothing.
pub fn Rotation.expect_answers(edit self, assignments: [Assignment], attempt: Attempt) {
  if not @prompt_until.has(attempt.round) { @prompt_until[attempt.round] = attempt.prompt_until }
  for assignment in assignments {
    if assignment.members.is_empty() { continue }
    edit standing = @standings[assignment.relay]
    match standing {
      :trusted => standing = :owes_answer(attempt)
      :owes_answer(_) => {}  // The earlier deadline stands.
      :silent(_) => standing = :silent(attempt.due)
    }
  }
}

// This is smooth weighted round robin, which spreads a tower's turns evenly. If every candidate is
// silent, they're tried one after another, so a tower that has recovered is found.
fn Rotation.pick(edit self, plan: Plan, candidates: [TowerId]) -> TowerId? {
  var answering = candidates.filter(tower => not @is_silent(tower))
  if answering.is_empty() { return candidates.min_by(tower => @last_tried(tower)) }
  if answering.any(tower => not @is_slow[tower]) { answering.retain(tower => not @is_slow[tower]) }

  for tower in answering { @credits[tower] += plan.capacities[tower] }
  relay = try answering.max_by(tower => @credits[tower])
  @credits[relay] -= answering.sum(tower => plan.capacities[tower])
  relay
}

fn Rotation.last_tried(self, tower: TowerId) -> Duration {
  :silent(time) = @standings[tower] else panic("only a silent tower has a last try")
  time
}
