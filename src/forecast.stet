// How long a leader expects its messages to take, from the routes and from what it has put on them.
// It knows of no other traffic, and no guess made here can affect safety.
import ./messages { Bundle, Message, Request, TowerId }
import ./network { Routes, sending_time }
import ./rotation { Assignment }

// One lane's queue. `share` is how long it takes to carry what's been sent since try number `since`
// began.
data Queue { empty_at: Duration = 0s, since: Int = 0, share: Duration = 0s }

pub type Forecast {
  queues: List<Queue>,
  tries: Int = 0,
  batches_arrive_at: Duration = 0s,  // Those that were last sent to a tower that's catching up.
}

pub fn Forecast.new(routes: Routes) -> Forecast {
  Forecast { queues: List.filled(routes.lanes.size, Queue {}) }
}

// What the links need to take a request to a relay, from there to its last member, and its answer
// back.
pub data Trip { there: Duration, onward: Duration = 0s, back: Duration = 0s }

// Puts one try of a request on its routes, and returns each assignment's trip.
pub fn Forecast.send_try(
  edit self,
  routes: Routes,
  request: Request,
  assignments: [Assignment],
  now: Duration,
) -> List<Trip> {
  @begin_try()
  bytes = request.copy_bytes()
  assignments.map(each => @send_trip(routes, request, bytes, each, now))
}

fn Forecast.begin_try(edit self) { @tries += 1 }

fn Forecast.send_trip(
  edit self,
  routes: Routes,
  request: Request,
  copy_bytes: Size,
  assignment: Assignment,
  now: Duration,
) -> Trip {
  (me, relay, members) = (request.round().ballot.leader, assignment.relay, assignment.members)
  if members.is_empty() {
    return Trip { there: @send(routes, me, relay, copy_bytes, now) }
  }

  there = @send(routes, me, relay, Message.ask(request, members).wire_bytes(), now)

  // The bundle goes first, so that a relay isn't excused for filling its own way back with copies.
  bundle = Bundle { round: request.round(), voters: assignment.towers() }
  back = @send(routes, relay, me, Message.votes(bundle).wire_bytes(), now)
  var onward = 0s
  for member in members {
    onward = max(onward, @send(routes, relay, member, copy_bytes, now))
  }

  Trip { there, onward, back }
}

// The queues on a route drain side by side, so only the longest one counts.
pub fn Forecast.backlog(self, route: [Size], now: Duration) -> Duration {
  var longest = 0s
  for lane in route { longest = max(longest, @queues[lane].empty_at - now) }
  longest
}

// How long a message would take if it were sent now.
pub fn Forecast.time_on(
  self,
  routes: Routes,
  route: [Size],
  bytes: Size,
  now: Duration,
) -> Duration {
  var time = @backlog(route, now)
  for lane in route {
    link = routes.link_of(lane)
    time += sending_time(bytes, link.rate) + link.delay
  }

  time
}

// Puts a message on its route, and returns how long it should take to arrive.
fn Forecast.send(
  edit self,
  routes: Routes,
  from: TowerId,
  to: TowerId,
  bytes: Size,
  now: Duration,
) -> Duration {
  route = routes.between(from, to)
  time = @time_on(routes, route, bytes, now)
  for lane in route {
    sending = sending_time(bytes, routes.link_of(lane).rate)
    edit queue = @queues[lane]
    queue = Queue {
      empty_at: max(queue.empty_at, now) + sending,
      since: @tries,
      share: if queue.since == @tries { queue.share + sending } else { sending },
    }
  }

  time
}

// Puts batches that a tower has missed on their route.
pub fn Forecast.send_batches(
  edit self,
  routes: Routes,
  from: TowerId,
  to: TowerId,
  bytes: Size,
  now: Duration,
) {
  @batches_arrive_at = now + @send(routes, from, to, bytes, now)
}

pub fn Forecast.is_carrying_batches(self, now: Duration) -> Bool { now < @batches_arrive_at }

// The latest try has reached `to`, so nothing older is left on that route. Without this, the
// queues would keep growing by messages that a cut or a loss had kept off them.
pub fn Forecast.confirm(edit self, routes: Routes, from: TowerId, to: TowerId, now: Duration) {
  for lane in routes.between(from, to) {
    edit queue = @queues[lane]
    queue.empty_at = min(queue.empty_at, now + queue.share)
  }
}
