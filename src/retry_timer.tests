test "a leader gives up once its patience has run out, on top of the time that the links need" {
  (retry, deadline, gives_up) = each((64s, 77s, false), (64s + 1us, 77s, true), (1h, 77s, true))
  timing = Timing { retry }
  var timer = RetryTimer(timing, 10s)
  timer.begin_try(timing, 10s)
  expect timer.schedule(timing, carrying: 3s, patience: 64s, now: 10s) == 13s + retry
  expect timer.deadline == deadline and timer.gives_up == gives_up

  timer.finish(timing, relays_failed: false, now: 11s)
  expect timer.deadline == 11s + timing.heartbeat and not timer.gives_up
}

test "time that was lost to failed relays doesn't lengthen the next request's wait" {
  (relays_failed, wait) = each((false, 1.8s), (true, 800ms))
  var timer = RetryTimer(Timing {}, 0s)
  for now in [0s, 500ms] { timer.begin_try(Timing {}, now) }
  timer.finish(Timing {}, relays_failed, 900ms)
  expect timer.wait == wait
}
