fn order(time: Duration, setting: Str) -> Order {
  Order { time, change: Change { subscriber: "ann", setting } }
}

test "changes are handed out in order of time, a batch at a time" {
  orders = [order(3s, "c"), order(1s, "a"), order(1s, "b"), order(4s, "d")]
  office = Office(orders, [], batch_size: 2, end: 9s)
  expect office.batch_after(0, 999ms).is_empty()
  expect office.batch_after(0, 9s).map(change => change.setting) == ["a", "b"]
  expect office.batch_after(2, 3s).map(change => change.setting) == ["c"]
  expect office.batch_after(4, 9s).is_empty()
}

test "a load stops at the end of the run" {
  load = Load { start: 1s, count: 1 << 50, interval: 1s }
  office = Office([order(4s, "late")], [load], batch_size: 9, end: 3s)
  expect office.orders.map(each => each.change.setting) == ["plan-0", "plan-1", "plan-2"]
}

type Few = Int where 0 <= it <= 4

test "each second has its listed changes in turn, and then those of each load" (
  listed: List<Few>,
  streams: List<(Few, Few)>,
  end: Few,
) {
  orders = List.filled_by(listed.size, at => order(listed[at] * 1s, "{at}"))
  loads = streams.map(((start, count)) => Load { start: start * 1s, count, interval: 1s })
  var made = copy orders
  for (start, count) in streams {
    for second in start..min(start + count, end + 1) {
      number = made.size - orders.size
      change = Change { subscriber: "sub-{number % 1000}", setting: "plan-{number}" }
      made.push(Order { time: second * 1s, change })
    }
  }

  var expected = List<Order>()
  for second in 0..=end {
    expected.append(made.filter(each => each.time == second * 1s))
  }

  expect Office(orders, loads, batch_size: 1, end: end * 1s).orders == expected
}

test "a load goes round a thousand subscribers" {
  office = Office([], [Load { start: 0s, count: 1001, interval: 1us }], batch_size: 1, end: 1s)
  expect office.orders[999..].map(each => each.change.subscriber) == ["sub-999", "sub-0"]
}
