import ./samples { Speed }

// Gusts of 0.3 m/s along the wind and 0.4 across it go with updrafts of 0.5, and u* is the square
// root of 0.5 × 0.5.
test "friction counts both along the wind and across it" {
  wind = [1.0, -1.0].map(gust => Sample {
    at: Moment.epoch(),
    reading: Wind {
      u: Speed(3.0 - 0.3 * gust),
      v: Speed(0.4 * gust),
      w: Speed(0.5 * gust),
      temperature: 27.0,
    },
  })

  expect (friction_velocity(wind, tilt.fit(wind)) - 0.5).abs() < 1e-12
  expect (friction_along(wind, tilt.fit(wind)).powi(2) - 0.3 * 0.5).abs() < 1e-12
}
