type Seconds = Int where 0 <= it <= 3

test "events come in order of time and then of scheduling, up to and including the end" (
  times: List<Seconds>,
  end: Seconds,
) {
  var agenda = Agenda(), expected = List<(Duration, Event)>(), seen = List<(Duration, Event)>()
  for at, time in times {
    agenda.add(time * 1s, :wake(at))
    if time <= end { expected.push((time * 1s, :wake(at))) }
  }

  while agenda.advance(end * 1s) is some(next) { seen.push((agenda.now, next.event)) }
  expect seen == expected.sorted_by(each => each.0)
}
