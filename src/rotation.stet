// How a leader picks relays. Towers take turns in proportion to their capacity, and one that
// is silent or slow is bypassed until it recovers. No choice made here can affect safety.
import ./messages { Bundle, Round, TowerId }
import ./plan { Plan }

// A tower to ask, and the members that it should ask in turn.
pub data Assignment { relay: TowerId, members: List<TowerId> = [] }

type Standing = trusted | owes_answer(Round, due: Duration) | silent(last_tried: Duration)

// A tower is slow from when it answers late as a relay until it next votes promptly.
pub type Rotation { credits: List<Int>, standings: List<Standing>, is_slow: List<Bool> }

pub fn Rotation.new(tower_count: Size) -> Rotation {
  Rotation {
    credits: List.filled(tower_count, 0),
    standings: List.filled(tower_count, :trusted),
    is_slow: List.filled(tower_count, false),
  }
}

// A vote shows that a tower is up, whichever relay carried it. A late one isn't held against a
// trusted member, since its relay may be to blame.
pub fn Rotation.heard_from(edit self, bundle: Bundle, is_prompt: Bool) {
  for voter in bundle.voters {
    is_awaited = match @standings[voter] {
      :trusted => false
      :owes_answer(round, _) => round == bundle.round
      :silent(_) => true
    }

    if is_prompt or is_awaited {
      (@standings[voter], @is_slow[voter]) = (:trusted, not is_prompt)
    }
  }
}

// Returns the relays that have just become overdue, which `assign` bypasses from now on.
pub fn Rotation.mark_overdue(edit self, now: Duration) -> List<TowerId> {
  var overdue = List<TowerId>()
  for tower in 0..@standings.size {
    if @standings[tower] is :owes_answer(_, due) and due <= now {
      @standings[tower] = :silent(now)
      overdue.push(tower)
    }
  }

  overdue
}

// Picks one relay for the wanted towers of each group. Their answers are expected by `due`.
pub fn Rotation.assign(
  edit self,
  plan: Plan,
  round: Round,
  due: Duration,
  is_wanted: fn(TowerId) -> Bool,
) -> List<Assignment> {
  var assignments = List<Assignment>()
  for group in plan.groups {
    wanted = group.filter(tower => is_wanted(tower))
    relay = @pick(plan, wanted) else continue
    members = wanted.filter(tower => tower != relay)
    if not members.is_empty() { @expect_answer(relay, round, due) }
    assignments.push(Assignment { relay, members })
  }

  assignments
}

// This is smooth weighted round robin, which spreads a tower's turns evenly. If every candidate is
// silent, they're tried one after another, so a tower that has recovered is found.
fn Rotation.pick(edit self, plan: Plan, candidates: [TowerId]) -> TowerId? {
  var answering = candidates.filter(tower => @standings[tower] is not :silent(_))
  if answering.is_empty() { return candidates.min_by(tower => @last_tried(tower)) }
  if answering.any(tower => not @is_slow[tower]) { answering.retain(tower => not @is_slow[tower]) }

  for tower in answering { @credits[tower] += plan.capacities[tower] }
  relay = try answering.max_by(tower => @credits[tower])
  @credits[relay] -= answering.sum(tower => plan.capacities[tower])
  relay
}

fn Rotation.last_tried(self, tower: TowerId) -> Duration {
  :silent(time) = @standings[tower] else panic("only a silent tower has a last try")
  time
}

fn Rotation.expect_answer(edit self, relay: TowerId, round: Round, due: Duration) {
  match @standings[relay] {
    :trusted => @standings[relay] = :owes_answer(round, due)
    :owes_answer(_, _) => {}  // The earlier deadline stands.
    :silent(_) => @standings[relay] = :silent(due)
  }
}
