import /demo/forest { Weather }

const slow_site = Site { rate: 2 }

fn delay_found(weather: Weather) -> Duration? {
  air = forest.record(Moment.epoch(), Weather { ..weather, rate: 2 })
  find_delay(air.wind, air.gas, tilt.fit(air.wind), slow_site)
}

test "the delay is found, whether the forest takes gas in or gives it off" {
  weather = Weather { flux: each(-20.0, 5.0), delay: each(500ms, 4s, 9500ms) }
  expect delay_found(weather) == weather.delay
}

test "a delay between two samples is found to the nearer one" {
  expect delay_found(Weather { delay: 4100ms }) == 4s
}

test "a delay just outside the search isn't mistaken for its end" {
  expect delay_found(Weather { delay: each(-1s, 11s) }) is none
}

test "a chance peak isn't taken for the delay" {
  expect delay_found(each(Weather { flux: 0.0 }, Weather { delay: 28s })) is none
}

test "with no gas there's no delay" {
  wind = forest.record(Moment.epoch(), Weather { rate: 2 }).wind
  expect find_delay(wind, [], tilt.fit(wind), slow_site) is none
}

test "the search never has gas arrive before it left" {
  expect delays_to_try(Site { rate: 2, tube_delay: 700ms, delay_margin: 1s })
    == [200ms, 700ms, 1200ms, 1700ms]
}
