import ./samples { ballot }

test "towers campaign in the order in which they're listed" {
  expect [0, 1, 2].map(tower => ElectionTimer(tower, Timing {}, round_time: 0s).deadline)
    == [0s, 4.4s, 4.8s]
}

test "the timeout doubles with each campaign, until something commits" {
  var timer = ElectionTimer(0, Timing {}, round_time: 0s)
  for deadline in [8s, 16s, 32s, 64s, 64s] {
    timer.back_off()
    timer.reset(Timing {}, 0, 0s)
    expect timer.deadline == deadline
  }

  timer.reset(Timing {}, 1, 0s)
  expect timer.deadline == 4s
}

test "the timeout stretches while commits are slow, but only as far as the links call for" {
  var timer = ElectionTimer(0, Timing {}, round_time: 10s)
  expect [4s, 5s, 30s, 1h].map(now => timer.timeout(Timing {}, now)) == [4s, 10s, 60s, 80s]
  expect ElectionTimer(0, Timing {}, round_time: 1ms).timeout(Timing {}, 1h) == 4s
  for (slot, now, wait) in [(1, 20.5s, 40s), (2, 22s, 4s)] {
    timer.reset(Timing {}, slot, now)
    expect timer.deadline == now + wait
  }

  timer.restart(Timing {}, each(0, 2), 1h)
  expect timer.deadline == 1h + 4s
}

test "a long retry stretches the timeout quickly to 16 election times, and then slowly" {
  timing = Timing { retry: 2m }
  timer = ElectionTimer(0, timing, round_time: 0s)
  expect [4s, 5s, 1m, 10m, 1h].map(now => timer.timeout(timing, now)) == [4s, 10s, 64s, 150s, 8m]
}

test "repeats of a request put the election off only for as long again as the wait so far" {
  var timer = ElectionTimer(0, Timing {}, round_time: 0s)
  round = Round { phase: :accept, ballot: ballot(1, 2), slot: 1 }
  for (now, deadline) in [(3s, 7s), (6s, 10s), (7s, 10s)] {
    timer.hear(Timing {}, round, 1, now)
    expect timer.deadline == deadline
  }

  // The ledger has been stuck since 3s.
  for (now, deadline) in [(9s, 13s), (15s, 19s), (16s, 19s)] {
    timer.hear(Timing {}, Round { ..round, ballot: ballot(2, 2) }, 1, now)
    expect timer.deadline == deadline
  }
}

test "a poll and a request that are repeated by turns don't put the election off for good" {
  var timer = ElectionTimer(0, Timing {}, round_time: 0s)
  request = Round { phase: :accept, ballot: ballot(1, 2), slot: 0 }
  for second in 1..20 {
    timer.hear(Timing {}, request, 0, second * 1s)
    timer.hear(Timing {}, Round { ..request, phase: :poll, ballot: ballot(2, 3) }, 0, second * 1s)
  }

  expect timer.deadline == 6s and not timer.hears_leader(Timing {}, 3s)
}
