// How long a leader expects its messages to take, from the routes and from what it has put on them.
// It knows of no other traffic, and no guess made here can affect safety.
import ./messages { TowerId }
import ./network { Routes, sending_time }

// One lane's queue. `share` is how long it takes to carry what's been sent since try number `since`
// began.
data Queue { empty_at: Duration = 0s, since: Int = 0, share: Duration = 0s }

pub type Forecast { queues: List<Queue>, tries: Int = 0 }

pub fn Forecast.new(routes: Routes) -> Forecast {
  Forecast { queues: List.filled(routes.lanes.size, Queue {}) }
}

// The leader is about to send a request, or to repeat one.
pub fn Forecast.begin_try(edit self) { @tries += 1 }

// The queues on a route drain side by side, so only the longest one counts.
pub fn Forecast.backlog(self, route: [Size], now: Duration) -> Duration {
  var longest = 0s
  for lane in route { longest = max(longest, @queues[lane].empty_at - now) }
  longest
}

// How long a message would take if it were sent now.
pub fn Forecast.time_on(
  self,
  routes: Routes,
  route: [Size],
  bytes: Size,
  now: Duration,
) -> Duration {
  var time = @backlog(route, now)
  for lane in route {
    link = routes.link_of(lane)
    time += sending_time(bytes, link.rate) + link.delay
  }

  time
}

// Puts a message on its route, and returns how long it should take to arrive.
pub fn Forecast.send(
  edit self,
  routes: Routes,
  from: TowerId,
  to: TowerId,
  bytes: Size,
  now: Duration,
) -> Duration {
  route = routes.between(from, to)
  time = @time_on(routes, route, bytes, now)
  for lane in route {
    sending = sending_time(bytes, routes.link_of(lane).rate)
    edit queue = @queues[lane]
    queue = Queue {
      empty_at: max(queue.empty_at, now) + sending,
      since: @tries,
      share: if queue.since == @tries { queue.share + sending } else { sending },
    }
  }

  time
}

// The latest try has reached `to`, so nothing older is left on that route. Without this, the
// queues would keep growing by messages that a cut or a loss had kept off them.
pub fn Forecast.confirm(edit self, routes: Routes, from: TowerId, to: TowerId, now: Duration) {
  for lane in routes.between(from, to) {
    edit queue = @queues[lane]
    queue.empty_at = min(queue.empty_at, now + queue.share)
  }
}
