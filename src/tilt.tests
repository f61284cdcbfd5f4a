import /demo/forest { Weather }
import ./samples { Speed }

test "the true axes are found, however the sensor leans and wherever the wind is from" {
  weather = Weather { tilt: each(0.0, -7.0, 25.0), direction: each(0.0, 100.0, 250.0), rate: 2 }
  wind = forest.record(Moment.epoch(), weather).wind
  axes = fit(wind)
  expect (axes.tilt - weather.tilt).abs() < 0.05
  expect mean(wind, sample => axes.up.speed(sample.reading)).abs() < 1e-9
  expect mean(wind, sample => axes.across.speed(sample.reading)).abs() < 1e-9
  expect (axes.friction_velocity(wind) - 0.5).abs() < 0.005
}

test "a dead calm has no tilt and no friction" {
  calm = [
    Sample { at: Moment.epoch(), reading: Wind { u: 0.0, v: 0.0, w: 0.0, temperature: 24.0 } },
  ]
  expect fit(calm).tilt == 0.0 and fit(calm).friction_velocity(calm) == 0.0
}

// Gusts of 0.3 m/s along the wind and 0.4 across it go with updrafts of 0.5, and u* is the square
// root of 0.5 × 0.5.
test "friction counts both along the wind and across it" {
  wind = [1.0, -1.0].map(gust => Sample {
    at: Moment.epoch(),
    reading: Wind {
      u: Speed(3.0 - 0.3 * gust),
      v: Speed(0.4 * gust),
      w: Speed(0.5 * gust),
      temperature: 27.0,
    },
  })

  expect (fit(wind).friction_velocity(wind) - 0.5).abs() < 1e-12
  expect (fit(wind).friction_along(wind).powi(2) - 0.3 * 0.5).abs() < 1e-12
}

test "the mean wind leaves out gusts and updrafts" {
  wind = [5.0, -5.0].map(gust => Sample {
    at: Moment.epoch(),
    reading: Wind { u: Speed(gust - 0.75), v: Speed(gust + 1.0), w: 2.0, temperature: 27.0 },
  })

  expect mean_wind(wind) == 1.25
}
