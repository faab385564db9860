import ./network { Link }
import ./samples { plan_over }

test "only a gap that lasts is fetched, and not too often" {
  var catch_up = CatchUp()
  expect not catch_up.should_fetch(Timing {}, 3, 4, 0s)
  expect not catch_up.should_fetch(Timing {}, 5, 5, 100ms)
  expect not catch_up.should_fetch(Timing {}, 5, 7, 1s)
  expect catch_up.should_fetch(Timing {}, 5, 8, 1.5s)
  expect not catch_up.should_fetch(Timing {}, 5, 9, 1.6s)
  expect catch_up.target == 9
}

test "a fetch's wait doubles as far as the route calls for, and follows how long an answer took" {
  var catch_up = CatchUp(), now = 10s
  for wait in [500ms, 500ms, 1s, 2s, 4s, 8s, 8s] {
    catch_up.await_answer(Timing {}, 0, round_time: 500ms, now: now)
    expect catch_up.fetch_at == now + wait
    now += wait
  }

  for (slot, took, wait) in [(8, 3s, 6s), (16, 10ms, 500ms)] {
    catch_up.await_answer(Timing {}, slot, round_time: 500ms, now: now)
    now += took
    catch_up.note_answer(now)
    catch_up.await_answer(Timing {}, slot + 8, round_time: 500ms, now: now)
    expect catch_up.fetch_at == now + wait
  }
}

test "old requests don't put a fetch off" {
  var catch_up = CatchUp()
  expect not catch_up.should_fetch(Timing {}, 3, 5, 0s)
  expect not catch_up.should_fetch(Timing {}, 3, each(0, 3), 400ms)
  expect catch_up.should_fetch(Timing {}, 3, 6, 500ms)
}

// At 8kbit a byte takes 1 ms.
test "a route with over an eighth of the election time queued takes one answer at a time" {
  plan = plan_over(2, [Link { first: 0, second: 1, rate: 8000, delay: 0s }])
  var forecast = Forecast(plan.routes)
  for (now, is_admitted) in [(0s, true), (0s, true), (499ms, false), (500ms, true)] {
    expect admit_answer(edit forecast, plan, 0, 1, 500, now) == is_admitted
  }
}
