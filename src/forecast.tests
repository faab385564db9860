import ./network { Link }
import ./samples { routes_over }

// Towers 0, 1 and 2 are in a line, on which a byte takes 1 ms and then 2 ms. Tower 3 has no link.
fn line() -> Routes {
  links = [
    Link { first: 0, second: 1, rate: 8000, delay: 5ms },
    Link { first: 1, second: 2, rate: 4000, delay: 5ms },
  ]
  routes_over(4, links)
}

test "a message crosses each link in turn, behind those that were sent before it" {
  routes = line()
  var forecast = Forecast(routes)
  expect forecast.send(routes, 0, 2, 100, 0s) == 310ms
  expect forecast.send(routes, 0, 2, 100, 0s) == 510ms
  expect forecast.send(routes, 2, 0, 100, 0s) == 310ms
  expect forecast.send(routes, 0, each(0, 3), 100, 0s) == 0s
}

test "earlier requests count until their links have carried them, or a later one has arrived" {
  routes = line()
  var forecast = Forecast(routes)
  for (now, time) in [(0s, 105ms), (1s, 105ms), (1030ms, 175ms), (1040ms, 265ms)] {
    forecast.begin_try()
    expect forecast.send(routes, 0, 1, 100, now) == time
  }

  _ = forecast.send(routes, 0, 1, 10, 1045ms)
  forecast.confirm(routes, 0, 1, 1050ms)
  expect forecast.send(routes, 0, 1, 100, 1050ms) == 215ms
}

test "asking how long a message would take doesn't send it" {
  routes = line()
  var forecast = Forecast(routes)
  _ = forecast.send(routes, 0, 1, 100, 0s)
  for _ in 0..2 {
    expect forecast.time_on(routes, routes.between(0, 2), 100, 0s) == 410ms
  }
}
