import random
import ./layouts { Layout }

// A slow link from 0 to 2, and a fast way around through 1. Tower 3 has no link.
fn triangle() -> Network {
  links = [
    Link { first: 0, second: 2, rate: 8000, delay: 5ms },
    Link { first: 0, second: 1, rate: 1_000_000, delay: 5ms },
    Link { first: 2, second: 1, rate: 1_000_000, delay: 5ms },
  ]
  Network(4, links, seed: 1)
}

fn Network.next_tower(edit self, from: TowerId, to: TowerId) -> TowerId? {
  @lanes[try @next_lane(from, to)].to
}

test "messages take the quickest route that isn't cut" {
  var network = triangle()
  expect network.next_tower(0, 2) == 1 and network.next_tower(1, 2) == 2
  expect network.next_tower(0, 3) is none
  network.set_cut(2, true)
  expect network.next_tower(0, 2) == 2 and network.next_tower(1, 2) == 0
  network.set_cut(0, true)
  expect network.next_tower(0, 2) is none
  network.set_cut(2, false)
  expect network.next_tower(0, 2) == 1
}

fn Link.crossing_time(self) -> Duration { @delay + (4_000_000_000 / @rate) * 1us }

// The quickest time between each two towers, by the Floyd-Warshall algorithm.
fn quickest_times(tower_count: Size, links: [Link], is_cut: [Bool]) -> List<List<Duration>> {
  var times = List.filled(tower_count, List.filled(tower_count, longest_time))
  for tower in 0..tower_count { times[tower][tower] = 0s }
  for at, link in links {
    if is_cut[at] { continue }
    times[link.first][link.second] = link.crossing_time()
    times[link.second][link.first] = link.crossing_time()
  }

  for via in 0..tower_count {
    for from in 0..tower_count {
      for to in 0..tower_count {
        times[from][to] = min(times[from][to], times[from][via] + times[via][to])
      }
    }
  }

  times
}

test "on any network, routes stay the quickest as links are cut and mended" (
  layout: Layout,
  seed: Int,
) {
  var rng = random.new(seed)
  links = layout.scenario([16_000, 250_000, 1_000_000], edit rng).links
  var network = Network(layout.tower_count, links, seed), is_cut = List.filled(links.size, false)
  for _ in 0..min(links.size, 8) {
    link = rng.below(links.size)
    is_cut[link] = rng.chance(0.7)
    network.set_cut(link, is_cut[link])
    for from, times in quickest_times(layout.tower_count, links, is_cut) {
      for to, time in times { expect network.route_time(from, to, is_cut) == time }
    }
  }
}

fn Network.route_time(edit self, from: TowerId, to: TowerId, is_cut: [Bool]) -> Duration {
  if from == to { return 0s }
  lane = @lanes[@next_lane(from, to) else return longest_time]
  expect lane.from == from and not is_cut[lane.link]
  @links[lane.link].crossing_time() + @route_time(lane.to, to, is_cut)
}

test "each direction has its own queue" {
  var network = triangle()
  expect network.transmit(0, 100, 0s) == 105ms
  expect network.transmit(0, 100, 10ms) == 205ms
  expect network.transmit(1, 100, 10ms) == 115ms
  expect network.transmit(0, 100, 1s) == 1105ms
}

test "cutting or mending any link leaves the queues as they were" {
  var network = triangle()
  expect network.transmit(0, 100, 0s) == 105ms
  network.set_cut(each(0..3), each(true, false))
  expect network.transmit(0, 100, 10ms) == 205ms
}

test "a cut link carries nothing" {
  var network = triangle()
  expect network.arrive(0, 100) == 2
  network.set_cut(0, true)
  expect network.arrive(0, 100) is none
  expect network.lanes[0].bytes == 100 and network.lanes[1].bytes == 0
}

test "a lossy link loses its share, and the lost bytes still count" {
  var network = Network(2, [Link { first: 0, second: 1, rate: 1, delay: 0s, loss: 0.25 }], seed: 1)
  var lost = 0
  for _ in 0..1000 {
    if network.arrive(0, 10) is none { lost += 1 }
  }

  expect 200 < lost < 300 and network.lanes[0].bytes == 10_000
}

test "the routes that towers are given don't follow a cut" {
  var network = triangle()
  routes = network.all_routes()
  network.set_cut(1, true)
  expect routes.between(0, 2) == [2, 5] and network.next_lane(0, 2) == 0
  expect routes.between(0, 3).is_empty()
}

test "whichever links are cut, no route is narrower than its least rate" (
  layout: Layout,
  seed: Int,
) {
  var rng = random.new(seed)
  links = layout.scenario([1000, 8000, 64_000, 1_000_000], edit rng).links
  var network = Network(layout.tower_count, links, seed)
  uncut = network.all_routes()
  for link in 0..links.size { network.set_cut(link, rng.chance(0.3)) }
  routes = network.all_routes()
  for from in 0..layout.tower_count {
    for to in 0..layout.tower_count {
      least = uncut.least_rate(from, to)
      expect routes.between(from, to).all(lane => routes.link_of(lane).rate >= least)
    }
  }
}

test "a narrow link that's in no loop counts only for the routes that cross it" {
  links = triangle().links + [Link { first: 2, second: 3, rate: 1, delay: 5ms }]
  var network = Network(4, links, seed: 1)
  routes = network.all_routes()
  expect routes.least_rate(0, 1) == 8000 and routes.least_rate(0, 3) == 1
}
