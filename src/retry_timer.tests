test "a leader retries or gives up only after the time that the links need" {
  timing = Timing { retry: 2m }
  (limit, deadline) = each<(Duration?, Duration)>((none, 133s), (64s, 77s))
  var timer = RetryTimer(timing, 10s)
  timer.begin_try(timing, 10s)
  expect timer.schedule(timing, carrying: 3s, give_up_after: limit, now: 10s) == 133s
  expect timer.deadline == deadline and timer.gives_up == (limit is not none)

  timer.finish(timing, relays_failed: false, now: 11s)
  expect timer.deadline == 11s + timing.heartbeat and not timer.gives_up
}

test "time that was lost to failed relays doesn't lengthen the next request's wait" {
  (relays_failed, wait) = each((false, 1.8s), (true, 800ms))
  var timer = RetryTimer(Timing {}, 0s)
  for now in [0s, 500ms] { timer.begin_try(Timing {}, now) }
  timer.finish(Timing {}, relays_failed, 900ms)
  expect timer.wait == wait
}
