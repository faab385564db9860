// Simulated radio links. A message follows the quickest route, and each link on the way sends one
// message at a time in each direction, so a busy link builds a queue.
import random
import ./messages { TowerId }
import ./units { Span }

pub const max_bits_per_second = 1_000_000_000_000

pub type Rate = Int where 1 <= it <= max_bits_per_second

// `loss` is the chance that a message is lost on this link, from 0 to 1.
pub data Link { first: TowerId, second: TowerId, rate: Rate, delay: Span, loss: F64 = 0 }

// One direction of a link. `bytes` counts what has crossed it, including what arrived garbled.
pub data Lane { link: Size, from: TowerId, to: TowerId, busy_until: Duration = 0s, bytes: Int = 0 }

// Routes are chosen by how long a packet of this size takes on idle links.
const typical_bytes = 500

fn Link.packet_time(self) -> Duration { @delay + sending_time(typical_bytes, @rate) }

// For a destination, the lane that each tower sends on. It's large, so its copies share their rows.
type NextLanes = Map<TowerId, Frozen<List<Size?>>>

// A network's routes at one time, which later cuts don't change.
pub type Routes {
  links: List<Link>,
  pub readonly lanes: List<Lane>,
  next_lanes: NextLanes,
  detour_rate: Rate = max_bits_per_second,  // The narrowest link that a cut may move a route onto.
}

// The lanes that a message crosses, in order. It crosses none if there's no route.
pub fn Routes.between(self, from: TowerId, to: TowerId) -> List<Size> {
  next_lanes = @next_lanes[to]
  var route = List<Size>(), at = from
  while next_lanes[at] is some(lane) {
    route.push(lane)
    at = @lanes[lane].to
  }

  route
}

// How long a typical packet takes on an idle route, and how much of that is the links' delay.
pub data Distance { packet_time: Duration = 0s, delay: Duration = 0s }

pub fn Routes.distance(self, from: TowerId, to: TowerId) -> Distance {
  route = @between(from, to)
  if route.is_empty() and from != to {
    return Distance { packet_time: longest_time, delay: longest_time }
  }

  var distance = Distance {}
  for lane in route {
    distance.packet_time += @link_of(lane).packet_time()
    distance.delay += @link_of(lane).delay
  }

  distance
}

// The tower that a message reaches by the narrowest link on its route.
pub fn Routes.beyond_narrowest(self, from: TowerId, to: TowerId) -> TowerId? {
  route = @between(from, to)
  @lanes[try route.min_by(lane => @link_of(lane).rate)].to
}

pub fn Routes.link_of(self, lane: Size) -> Link { @links[@lanes[lane].link] }

// A message between these towers crosses no link that's narrower than this, whichever are cut.
pub fn Routes.least_rate(self, from: TowerId, to: TowerId) -> Rate {
  var least = @detour_rate
  for lane in @between(from, to) { least = min(least, @link_of(lane).rate) }
  least
}

pub fn Routes.narrowest_rate(self) -> Rate {
  @links.min_by(link => link.rate)?.rate else max_bits_per_second
}

// A detour adds only links that are part of a loop. The routes to tower 0 form a tree, and each
// other link closes a loop with the branches that lead to its two ends.
fn Routes.narrowest_in_a_loop(self) -> Rate {
  var least: Rate = max_bits_per_second
  for closing, link in @links {
    first = @between(link.first, 0).map(lane => @lanes[lane].link)
    second = @between(link.second, 0).map(lane => @lanes[lane].link)
    if first.has(closing) or second.has(closing) { continue }

    least = min(least, link.rate)
    for branch in first + second {
      if first.has(branch) != second.has(branch) { least = min(least, @links[branch].rate) }
    }
  }

  least
}

pub type Network {
  pub readonly links: List<Link>,
  pub readonly is_cut: List<Bool>,
  pub readonly lanes: List<Lane>,
  lanes_into: List<List<Size>>,
  next_lanes: NextLanes,
  rng: random.Rng,
}
  claim every lane in @lanes { lane.link < @links.size and lane.busy_until >= 0s }

  // Nothing shortens a queue, or changes a link's capacity.
  claim every method {
    identical(@links, old @links)
      and @lanes.size == old @lanes.size
      and every at, lane in old @lanes {
        @lanes[at].link == lane.link and @lanes[at].busy_until >= lane.busy_until
      }
  }

// Durations stop growing here, which is long after any run has ended.
pub const longest_time = (1 << 60) * 1us

pub spec fn Link.can_carry(self, bytes: Int, time: Duration) -> Bool {
  bytes * 8_000_000 <= time.micros() * @rate
}

pub fn Network.new(tower_count: Size, links: [Link], seed: Int) -> Network {
  claim identical(result.links[..], links)
  claim every lane in result.lanes { lane.bytes == 0 and lane.busy_until == 0s }
  claim every is_cut in result.is_cut { not is_cut }

  var lanes = List<Lane>(), lanes_into = List.filled(tower_count, List<Size>())
  for index, link in links {
    for (from, to) in [(link.first, link.second), (link.second, link.first)] {
      lanes_into[to].push(lanes.size)
      lanes.push(Lane { link: index, from, to })
    }
  }

  is_cut = List.filled(links.size, false)
  Network { links: copy links, is_cut, lanes, lanes_into, next_lanes: Map(), rng: random.new(seed) }
}

pub fn sending_time(bytes: Int, rate: Rate) -> Duration {
  // A link is never faster than its capacity.
  claim if 0 <= bytes <= 1 << 32 { result.micros() * rate >= bytes * 8_000_000 }
  claim result.micros() * rate >= bytes * 8_000_000 or result == longest_time

  (bytes * 8_000_000).ceil_div(rate) * 1us
}

pub fn Network.set_cut(edit self, link: Size, is_cut: Bool) {
  claim @is_cut == (old @is_cut).with_item_at(link, is_cut) and @lanes == old @lanes

  @is_cut[link] = is_cut
  @next_lanes.clear()
}

// Returns none if there's no route.
pub fn Network.next_lane(edit self, from: TowerId, to: TowerId) -> Size? {
  if not @next_lanes.has(to) { @next_lanes[to] = Frozen.of(@next_lanes_to(to)) }
  @next_lanes[to][from]
}

pub fn Network.all_routes(edit self) -> Routes {
  for to in 0..@lanes_into.size { _ = @next_lane(to, to) }
  var routes = Routes { links: @links, lanes: @lanes, next_lanes: @next_lanes }
  routes.detour_rate = routes.narrowest_in_a_loop()
  routes
}

// Queues a message, and returns when it reaches the far end.
pub fn Network.transmit(edit self, lane: Size, bytes: Size, now: Duration) -> Duration {
  claim @has_queued(old self, lane, bytes, now, result)

  link = @links[@lanes[lane].link]
  sent_at = max(now, @lanes[lane].busy_until) + sending_time(bytes, link.rate)
  @lanes[lane].busy_until = sent_at
  sent_at + link.delay
}

// The message has the lane to itself for as long as its bytes take, after those that are ahead of
// it.
pub spec fn Network.has_queued(
  self,
  earlier: Network,
  lane: Size,
  bytes: Size,
  now: Duration,
  arrival: Duration,
) -> Bool {
  if lane >= @lanes.size or lane >= earlier.lanes.size { return false }
  (before, sent_at) = (earlier.lanes[lane], @lanes[lane].busy_until)
  start = max(now, before.busy_until)
  identical(@links, earlier.links)
    and @lanes == earlier.lanes.with_item_at(lane, Lane { ..before, busy_until: sent_at })
    and start <= sent_at <= arrival
    and (arrival == longest_time or @links[before.link].can_carry(bytes, sent_at - start))
}

// Ends a message's trip over a lane. Returns the tower that it reached, or none if it was lost.
pub fn Network.arrive(edit self, lane: Size, bytes: Size) -> TowerId? {
  spec before = old @lanes[lane]
  claim if @is_cut[before.link] {
    result is none and @lanes == old @lanes
  } else {
    @lanes == (old @lanes).with_item_at(lane, Lane { ..before, bytes: before.bytes + bytes })
  }

  link = @lanes[lane].link
  if @is_cut[link] { return none }
  @lanes[lane].bytes += bytes
  if @rng.chance(@links[link].loss) { none } else { @lanes[lane].to }
}

// This is Dijkstra's algorithm, run backward from the destination.
fn Network.next_lanes_to(self, destination: TowerId) -> List<Size?> {
  var next_lanes = List<Size?>(), is_reached = List.filled(@lanes_into.size, false)
  next_lanes.grow_to(@lanes_into.size, none)
  var frontier = Heap<Way>()
  frontier.push(Way { time: 0s, from: destination, lane: none }, is_quicker)
  while frontier.pop(is_quicker) is some(way) {
    if is_reached[way.from] { continue }
    is_reached[way.from] = true
    next_lanes[way.from] = way.lane
    for index in @lanes_into[way.from] {
      lane = @lanes[index]
      if @is_cut[lane.link] or is_reached[lane.from] { continue }
      time = way.time + @links[lane.link].packet_time()
      frontier.push(Way { time, from: lane.from, lane: index }, is_quicker)
    }
  }

  next_lanes
}

data Way { time: Duration, from: TowerId, lane: Size? }

fn is_quicker(a: Way, b: Way) -> Bool { a.time < b.time }
