// How long a leader expects its messages to take, from the routes and from what it has put on them.
// It knows of no other traffic, and no guess made here can affect safety.
import ./messages { TowerId }
import ./network { Routes, sending_time }

// One lane's queue. `share` is how long it takes to carry what was last sent, at `sent_at`.
data Queue { empty_at: Duration = 0s, sent_at: Duration = 0s, share: Duration = 0s }

pub type Forecast { queues: List<Queue> }

pub fn Forecast.new(routes: Routes) -> Forecast {
  Forecast { queues: List.filled(routes.lanes.size, Queue {}) }
}

// Puts a message on its route, and returns how long it should take to arrive.
pub fn Forecast.send(
  edit self,
  routes: Routes,
  from: TowerId,
  to: TowerId,
  bytes: Size,
  now: Duration,
) -> Duration {
  // The queues on a route drain side by side, so only the longest one counts.
  var queuing = 0s, crossing = 0s
  for lane in routes.between(from, to) {
    link = routes.link_of(lane)
    sending = sending_time(bytes, link.rate)
    edit queue = @queues[lane]
    queuing = max(queuing, queue.empty_at - now)
    crossing += sending + link.delay
    queue = Queue {
      empty_at: max(queue.empty_at, now) + sending,
      sent_at: now,
      share: if queue.sent_at == now { queue.share + sending } else { sending },
    }
  }

  queuing + crossing
}

// How long each of these towers would wait for a message, if the links were idle and all were sent
// one directly. A tower's time includes all that shares its links, even if that's sent after.
pub fn direct_times(
  routes: Routes,
  from: TowerId,
  towers: [TowerId],
  bytes: Size,
) -> List<Duration> {
  var idle = Forecast(routes)
  own_times = towers.map(tower => idle.send(routes, from, tower, bytes, 0s))
  List.filled_by(towers.size, at => max(own_times[at], idle.send(routes, from, towers[at], 0, 0s)))
}

// What was last sent has reached `to`, so nothing older is left on that route. Without this, the
// queues would keep growing by messages that a cut or a loss had kept off them.
pub fn Forecast.confirm(edit self, routes: Routes, from: TowerId, to: TowerId, now: Duration) {
  for lane in routes.between(from, to) {
    edit queue = @queues[lane]
    queue.empty_at = min(queue.empty_at, now + queue.share)
  }
}
