import ./history { at, close, measured, still_air }

fn night() -> Moment { at("2027-01-08T06:00:00Z") }

// Each pair is a number of days from the gap, and the flux that was measured then.
fn estimate_from(days: [(Int, Flux)]) -> Estimate? {
  var state = State.new()
  for (day, flux) in days { close(edit state, night() + 24h * day, measured(flux)) }
  estimate(state, Period { start: night() }, :plain)
}

test "the nearest window that has a measurement is used" {
  expect estimate_from([(-7, 4), (1, 5), (7, 9), (8, 50)]) == Estimate { flux: 6, days_used: 3 }
  expect estimate_from([(-8, 4), (14, 5), (15, 50)]) == Estimate { flux: 4.5, days_used: 2 }
  expect estimate_from([(-30, -4), (31, 50)]) == Estimate { flux: -4, days_used: 1 }
  expect estimate_from([(-31, 4), (31, 4)]) is none
}

test "other times of day, rejected half hours and poor ones aren't used" {
  var state = State.new()
  close(edit state, night() - 30m, measured(5))
  close(edit state, night() - 24h, still_air)
  close(edit state, night() - 48h, measured(5, [:unsteady]))
  expect estimate(state, Period { start: night() }, :plain) is none

  close(edit state, night() - 72h, measured(7, [:drifting]))
  expect estimate(state, Period { start: night() }, :plain) == Estimate { flux: 7, days_used: 1 }
}
