// A slow link from 0 to 2, and a fast way around through 1. Tower 3 has no link.
fn triangle() -> Network {
  links = [
    Link { first: 0, second: 2, rate: 8000, delay: 5ms },
    Link { first: 0, second: 1, rate: 1_000_000, delay: 5ms },
    Link { first: 2, second: 1, rate: 1_000_000, delay: 5ms },
  ]
  Network(4, links, seed: 1)
}

fn Network.next_tower(edit self, from: TowerId, to: TowerId) -> TowerId? {
  @lanes[try @next_lane(from, to)].to
}

test "messages take the quickest route that isn't cut" {
  var network = triangle()
  expect network.next_tower(0, 2) == 1 and network.next_tower(1, 2) == 2
  expect network.next_tower(0, 3) is none
  network.set_cut(2, true)
  expect network.next_tower(0, 2) == 2 and network.next_tower(1, 2) == 0
  network.set_cut(0, true)
  expect network.next_tower(0, 2) is none
  network.set_cut(2, false)
  expect network.next_tower(0, 2) == 1
}

test "each direction has its own queue" {
  var network = triangle()
  expect network.transmit(0, 100, 0s) == 105ms
  expect network.transmit(0, 100, 10ms) == 205ms
  expect network.transmit(1, 100, 10ms) == 115ms
  expect network.transmit(0, 100, 1s) == 1105ms
}

test "cutting or mending any link leaves the queues as they were" {
  var network = triangle()
  expect network.transmit(0, 100, 0s) == 105ms
  network.set_cut(each(0..3), each(true, false))
  expect network.transmit(0, 100, 10ms) == 205ms
}

test "a cut link carries nothing" {
  var network = triangle()
  expect network.arrive(0, 100) == 2
  network.set_cut(0, true)
  expect network.arrive(0, 100) is none
  expect network.lanes[0].bytes == 100 and network.lanes[1].bytes == 0
}

test "a lossy link loses its share, and the lost bytes still count" {
  var network = Network(2, [Link { first: 0, second: 1, rate: 1, delay: 0s, loss: 0.25 }], seed: 1)
  var lost = 0
  for _ in 0..1000 {
    if network.arrive(0, 10) is none { lost += 1 }
  }

  expect 200 < lost < 300 and network.lanes[0].bytes == 10_000
}
