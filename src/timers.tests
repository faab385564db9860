test "towers campaign in the order in which they're listed" {
  expect [0, 1, 2].map(tower => ElectionTimer(tower, Timing {}).deadline) == [0s, 4.4s, 4.8s]
}

test "the timeout doubles with each campaign, until something commits" {
  var timer = ElectionTimer(0, Timing {})
  for deadline in [8s, 16s, 32s, 64s, 64s] {
    timer.back_off()
    timer.reset(Timing {}, 0, 0s)
    expect timer.deadline == deadline
  }

  timer.reset(Timing {}, 1, 0s)
  expect timer.deadline == 4s
}

test "only a gap that lasts is fetched, and not too often" {
  var catch_up = CatchUp()
  expect not catch_up.should_fetch(Timing {}, 3, 4, 0s)
  expect not catch_up.should_fetch(Timing {}, 5, 5, 100ms)
  expect not catch_up.should_fetch(Timing {}, 5, 7, 1s)
  expect catch_up.should_fetch(Timing {}, 5, 8, 1.5s)
  expect not catch_up.should_fetch(Timing {}, 5, 9, 1.6s)
  expect catch_up.target == 9
}
