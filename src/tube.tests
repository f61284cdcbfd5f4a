import math { tau }
import /demo/forest { Weather }
import ./samples { Speed }

const slow_site = Site { rate: 2 }

fn delay_found(weather: Weather) -> Duration? {
  air = forest.record(Moment.epoch(), Weather { ..weather, rate: 2 })
  find_delay(air.wind, air.gas, tilt.fit(air.wind), slow_site)
}

test "the delay is found, whether the forest takes gas in or gives it off" {
  weather = Weather { flux: each(-20.0, 5.0), delay: each(500ms, 4s, 9500ms) }
  expect delay_found(weather) == weather.delay
}

test "a delay between two samples is found to the nearer one" {
  expect delay_found(Weather { delay: 4100ms }) == 4s
}

test "a delay just outside the search isn't mistaken for its end" {
  expect delay_found(Weather { delay: each(-1s, 11s) }) is none
}

test "a chance peak isn't taken for the delay" {
  expect delay_found(each(Weather { flux: 0.0 }, Weather { delay: 28s })) is none
}

type Rise = Int where -60 <= it <= 60  // µmol/mol in the half hour
type Lift = Int where -30 <= it <= 30  // cm/s that the updrafts rise by meanwhile

test "a steady rise in the gas neither hides a delay nor makes one up" (rise: Rise, lift: Lift) {
  (flux, delay) = each((6.0, some(4s)), (-6.0, some(4s)), (0.0, none))
  var air = forest.record(Moment.epoch(), Weather { flux, correlation: 0.3, rate: 2 })
  for index in 0..3600 {
    progress = F64(index) / 3600.0 - 0.5
    air.gas[index].reading += F64(rise) * progress
    air.wind[index].reading.w += F64(lift) / 100.0 * progress
  }

  expect find_delay(air.wind, air.gas, tilt.fit(air.wind), slow_site) == delay
}

type Delay = Int where 1 <= it <= 19  // half seconds

test "gas that entered the tube in another half hour has no say in the delay" (
  halves: Delay,
  earlier: Co2,
  later: Co2,
) {
  air = forest.record(Moment.epoch(), Weather { delay: 500ms * halves, correlation: 0.3, rate: 2 })
  gas = List.filled_by(3660, index => {
    other = Sample {
      at: Moment.from_ms(500 * index),
      reading: if index < halves { earlier } else { later },
    }

    air.gas.get(index - halves) else other
  })

  expect find_delay(air.wind, gas, tilt.fit(air.wind), slow_site) == 500ms * halves
}

// The gas follows one wave of the updrafts 4 s later, and has another that's unrelated to them. The
// search leaves out 10 s, so there's that much more, and it sees only whole waves.
fn delay_with_correlation(correlation: F64) -> Duration? {
  var wind = List<Sample<Wind>>(), gas = List<Sample<Co2>>()
  for index in 0..3620 {
    (at, t) = (Moment.from_ms(500 * index), F64(index) / 2.0)
    (related, unrelated) = ((tau * t / 20.0).sin(), (tau * t / 12.0).sin())
    co2 = 400.0 + 3.0 * (correlation * related + (1.0 - correlation.powi(2)).sqrt() * unrelated)

    // The sensor leans by 37 degrees, so its own w has only 0.8 of each updraft.
    (u, w) = (Speed(2.4 - 0.6 * related), Speed(1.8 + 0.8 * related))
    wind.push(Sample { at, reading: Wind { u, v: 0.0, w, temperature: 27.0 } })
    gas.push(Sample { at: at + 4s, reading: Co2(co2) })
  }

  find_delay(wind, gas, tilt.fit(wind), slow_site)
}

test "a delay is found only if its correlation is over 0.15" {
  sign = each(-1.0, 1.0)
  expect delay_with_correlation(sign * 0.1501) == 4s
  expect delay_with_correlation(sign * 0.1499) is none
}

// There's just one gust. The gas answers it after 4 s, and `ratio` times as strongly after `rival`.
fn delay_with_rival(rival: Duration, ratio: F64) -> Duration? {
  wind = List.filled_by(3600, index => Sample {
    at: Moment.from_ms(500 * index),
    reading: Wind { u: 3.0, v: 0.0, w: if index == 1800 { 1.0 } else { 0.0 }, temperature: 27.0 },
  })

  // It's well inside the wind's times, so that every delay has as many pairs.
  var gas = wind[300..3300].map(gust => Sample { at: gust.at, reading: Co2(400.0) })
  gas[1508].reading += 1.0
  gas[1500 + rival.ms() / 500].reading += ratio
  find_delay(wind, gas, tilt.fit(wind), slow_site)
}

test "no delay is found if another within 120 s is over 1.1 times as strong, in either direction" {
  (rival, sign) = (each(-120s, -1s, 11s, 63s, 120s), each(-1.0, 1.0))
  expect delay_with_rival(rival, sign * 1.098) == 4s
  expect delay_with_rival(rival, sign * 1.102) is none
}

test "only whole seconds up to 120 are tried as rivals" {
  expect delay_with_rival(each(-121s, 121s, 60_500ms), 3.0) == 4s
}

test "a delay that's exactly at an end of the search isn't used" {
  expect delay_found(Weather { delay: each(0s, 10s) }) is none
}

test "with no gas there's no delay" {
  wind = forest.record(Moment.epoch(), Weather { rate: 2 }).wind
  expect find_delay(wind, [], tilt.fit(wind), slow_site) is none
}

test "the search never has gas arrive before it left" {
  expect delays_to_try(Site { rate: 2, tube_delay: 700ms, delay_margin: 1s })
    == [200ms, 700ms, 1200ms, 1700ms]
}
