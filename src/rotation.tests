import ./samples { plan_without_links, votes }

// Sends a slot's request at as many seconds. Answers are prompt for 200 ms, and due after 500 ms.
fn Rotation.ask(edit self, plan: Plan, slot: Size) -> Assignment {
  (now, assignments) = (slot * 1s, @assign(plan, _ => true))
  attempt = Attempt { round: votes(slot, []).round, prompt_until: now + 200ms, due: now + 500ms }
  @expect_answer(assignments[0].relay, attempt)
  @time_votes(assignments[0], attempt, now)
  assignments[0]
}

fn side_by_side(tower_count: Size) -> List<Distance> { List.filled(tower_count, Distance {}) }

fn one_group(capacities: [Int]) -> Plan {
  plan_without_links(copy capacities, [List.filled_by(capacities.size, at => TowerId(at))])
}

// The relays of rounds that are a second apart, in which only the towers in `up` answer.
fn Rotation.relays(edit self, plan: Plan, rounds: Int, up: [TowerId]) -> List<TowerId> {
  var relays = List<TowerId>()
  for round in 0..rounds {
    _ = @bypass_overdue(round * 1s)
    relay = @ask(plan, round).relay
    if up.has(relay) { @heard_from(votes(round, up), round * 1s) }
    relays.push(relay)
  }

  relays
}

test "equal towers take turns" {
  var rotation = Rotation(side_by_side(3), rest: 0s)
  expect rotation.relays(one_group([5, 5, 5]), 6, up: [0, 1, 2]) == [0, 1, 2, 0, 1, 2]
}

test "turns are in proportion to capacity" {
  var rotation = Rotation(side_by_side(3), rest: 0s)
  relays = rotation.relays(one_group([100, 600, 300]), 100, up: [0, 1, 2])
  expect [0, 1, 2].map(tower => relays.count(relay => relay == tower)) == [10, 60, 30]
}

test "a failed relay is bypassed until it votes promptly" {
  plan = one_group([1000, 1, 1])
  var rotation = Rotation(side_by_side(3), rest: 0s)
  expect rotation.relays(plan, 5, up: [1, 2]) == [0, 1, 2, 1, 2]
  expect rotation.assign(plan, _ => true)[0].members.has(0)
  rotation.heard_from(votes(4, [0]), 4201ms)
  expect rotation.relays(plan, 1, up: [1, 2]) == [2]
  rotation.heard_from(votes(4, [0]), 4200ms)
  expect rotation.relays(plan, 1, up: [0, 1, 2]) == [0]
}

test "a relay that answers late loses its turns, unless its whole group is as slow" {
  plan = one_group([600, 300, 100])
  var rotation = Rotation(side_by_side(3), rest: 0s), relays = List<TowerId>()
  for slot in 0..103 {
    relays.push(rotation.ask(plan, slot).relay)
    rotation.heard_from(votes(slot, [0, 1, 2]), slot * 1s + 300ms)
  }

  expect relays[..3] == [0, 1, 2]
  expect [0, 1, 2].map(tower => relays[3..].count(relay => relay == tower)) == [60, 30, 10]
}

test "a late relay sits out its rest, though it votes promptly as a member" {
  plan = one_group([1000, 1])
  var rotation = Rotation(side_by_side(2), rest: 2.5s), relays = List<TowerId>()
  for slot in 0..6 {
    relays.push(rotation.ask(plan, slot).relay)
    rotation.heard_from(votes(slot, [0, 1]), slot * 1s + if slot == 0 { 201ms } else { 200ms })
  }

  expect relays == [0, 1, 1, 1, 0, 0]
}

test "after a retry the strongest tower relays, and then only those that have voted since" {
  plan = one_group([3, 4, 3, 3])
  var rotation = Rotation(side_by_side(4), rest: 0s)
  rotation.doubt_all()
  expect rotation.relays(plan, 5, up: [1, 3]) == [1, 1, 3, 1, 3]
}

test "a group that's all bypassed is tried in turn, whatever its capacities" {
  var rotation = Rotation(side_by_side(3), rest: 0s)
  expect rotation.relays(one_group([1000, 10, 1]), 6, up: []) == [0, 1, 2, 0, 1, 2]
}

test "a relay is reported overdue once, at its deadline" {
  var rotation = Rotation(side_by_side(2), rest: 0s)
  _ = rotation.ask(one_group([1, 1]), 0)
  expect rotation.bypass_overdue(499ms).is_empty()
  expect rotation.bypass_overdue(500ms) == [0]
  expect rotation.bypass_overdue(1s).is_empty()
}

test "a late vote answers for its own round, and for no other" {
  slot = each(0, 1)
  var rotation = Rotation(side_by_side(2), rest: 0s)
  _ = rotation.ask(one_group([1, 1]), 1)
  rotation.heard_from(votes(slot, [0]), 1.3s)
  expect rotation.bypass_overdue(1.5s).is_empty() == (slot == 1)
}

test "only wanted towers are asked, and with no relays each is asked alone" {
  plan = plan_without_links([1, 1, 2, 1, 1], [[0, 1, 2], [3], [4]])
  var rotation = Rotation(side_by_side(5), rest: 0s)
  expect rotation.assign(plan, tower => tower is 1..=3)
    == [Assignment { relay: 2, members: [1] }, Assignment { relay: 3 }]
  expect rotation.assign(plan.without_relays(), tower => tower is 1..=2)
    == [Assignment { relay: 1 }, Assignment { relay: 2 }]
}

fn with_delays(delays: [Duration]) -> Rotation {
  Rotation(delays.map(delay => Distance { packet_time: delay, delay }), rest: 0s)
}

test "a tower takes turns unless its delay is over 25ms more than 1.25 times the nearest's" {
  (near, limit) = each((0s, 25ms), (8ms, 35ms), (280ms, 375ms))
  var rotation = with_delays([limit + 1us, near, limit])
  expect rotation.relays(one_group([9, 5, 5]), 4, up: [0, 1, 2]) == [1, 2, 1, 2]
  expect rotation.assign(one_group([9, 5, 5]), _ => true)[0].members.has(0)
}

test "distant towers take turns when no nearer one answers" {
  var rotation = with_delays([2ms, 280ms, 290ms])
  expect rotation.relays(one_group([5, 5, 5]), 5, up: [1, 2]) == [0, 1, 2, 1, 2]
}

test "a slow tower relays for a distant one, unless it's over twice as late as that round trip" {
  (late_by, relay) = each((100ms, 0), (1001ms, 1))
  var rotation = with_delays([0s, 250ms])
  _ = rotation.ask(one_group([9, 1]), 0)
  rotation.heard_from(votes(0, [0]), 200ms + late_by)
  expect rotation.assign(one_group([9, 1]), _ => true)[0].relay == relay
}

test "a tower on a narrow link isn't taken to be nearer than one that's quicker to reach" {
  distances = [
    Distance { packet_time: 400ms, delay: 1ms },
    Distance { packet_time: 50ms, delay: 50ms },
  ]
  var rotation = Rotation(distances, rest: 0s)
  expect rotation.relays(one_group([1, 99]), 3, up: [0, 1]) == [1, 1, 1]
}
