import /demo/forest { Weather }
import ./stillness { friction_velocity }

test "the true axes are found, however the sensor leans and wherever the wind is from" {
  weather = Weather { tilt: each(0.0, -7.0, 25.0), direction: each(0.0, 100.0, 250.0), rate: 2 }
  wind = forest.record(Moment.epoch(), weather).wind
  axes = fit(wind)
  expect (axes.tilt - weather.tilt).abs() < 0.05
  expect mean(wind, sample => axes.up.speed(sample.reading)).abs() < 1e-9
  expect mean(wind, sample => axes.across.speed(sample.reading)).abs() < 1e-9
  expect (friction_velocity(wind, axes) - 0.5).abs() < 0.005
}

test "a dead calm has no tilt and no friction" {
  calm = [
    Sample { at: Moment.epoch(), reading: Wind { u: 0.0, v: 0.0, w: 0.0, temperature: 24.0 } },
  ]
  expect fit(calm).tilt == 0.0 and friction_velocity(calm, fit(calm)) == 0.0
}
