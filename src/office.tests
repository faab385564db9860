fn order(time: Duration, setting: Str) -> Order {
  Order { time, change: Change { subscriber: "ann", setting } }
}

test "changes are handed out in order of time, a batch at a time" {
  orders = [order(3s, "c"), order(1s, "a"), order(1s, "b"), order(4s, "d")]
  office = Office(orders, [], batch_size: 2, end: 9s)
  expect office.batch_after(0, 999ms).is_empty()
  expect office.batch_after(0, 9s).map(change => change.setting) == ["a", "b"]
  expect office.batch_after(2, 3s).map(change => change.setting) == ["c"]
  expect office.batch_after(4, 9s).is_empty()
}

test "a load stops at the end of the run" {
  load = Load { start: 1s, count: 1 << 50, interval: 1s }
  office = Office([order(4s, "late")], [load], batch_size: 9, end: 3s)
  expect office.orders.map(each => each.change.setting) == ["plan-0", "plan-1", "plan-2"]
}
