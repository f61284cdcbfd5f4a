import ./arrivals { reading_at }
import ./filling { Estimate }
import ./history { at, close, close_mark, levels_a, levels_b, measured, open_mark, with_profile }
import ./outcomes { Flux, Outcome }
import ./samples { Co2 }

fn noon() -> Moment { at("2027-01-08T12:00:00-04:00") }

fn value_at(state: State, now: Moment) -> Value {
  entry_for(state, Period { start: noon() }, now, with_profile()).value
}

test "it's pending while either mark waits out its 5 minutes and the settle time" {
  var state = State.new()
  close(edit state, noon(), measured(-20))
  expect value_at(state, noon() + 37m - 1ms) is :pending
  expect value_at(state, noon() + 37m) is :missing

  // This mark lacks a height, so it stays open for much longer than its row is pending.
  mark = noon() + each(0m, 30m)
  state.receive(reading_at(mark), noon() + 1h, :for_all)
  expect value_at(state, noon() + 62m - 1ms) is :pending
  expect value_at(state, noon() + 62m) is :missing
}

test "it's pending until a mark with every height is closed, and while its flux is" {
  var state = State.new()
  now = noon() + 2h
  close_mark(edit state, noon(), levels_a)
  open_mark(edit state, noon() + 30m, levels_b)
  expect value_at(state, now) is :pending

  history.open(edit state, noon())
  state.close_mark(Mark { at: noon() + 30m }, now, with_profile())
  expect value_at(state, now) is :pending

  close(edit state, noon(), measured(-20))
  expect value_at(state, now) == :measured(-26.61)
}

// Each half hour begins at A, `day` days from noon.
fn add_day(edit state: State, day: Int, outcome: Outcome, end: [Co2]) {
  start = noon() + 24h * day
  close(edit state, start, outcome)
  close_mark(edit state, start, levels_a)
  close_mark(edit state, start + 30m, end)
}

test "an estimate is made only from measured net fluxes, in the nearest window that has any" {
  var state = State.new()
  now = noon() + 24h * 40
  add_day(edit state, -1, measured(-50), levels_b[..3])
  add_day(edit state, 1, measured(-50), [900.0; 4])
  add_day(edit state, 2, measured(-50, [:unsteady]), levels_b)
  add_day(edit state, 3, history.still_air, levels_b)
  add_day(edit state, 31, measured(-50), levels_b)
  expect value_at(state, now) is :missing

  add_day(edit state, -30, measured(-50), levels_b)
  expect value_at(state, now) == :filled(Estimate { flux: -56.61, days_used: 1 })
  add_day(edit state, -8, measured(-20, [:drifting]), levels_b)
  add_day(edit state, 14, measured(-10.01), levels_a)
  expect value_at(state, now) == :filled(Estimate { flux: -18.31, days_used: 2 })
}

test "a storage may be 100 either way as it's shown, whatever the net flux comes to" {
  // Over 40 m, a rise of 111.558 is a storage of 100.004, and 111.56 is 100.006.
  (sign, flux) = each((1.0, Flux(90)), (-1.0, Flux(-90)))
  var within = State.new(), beyond = State.new()
  add_day(edit within, 0, measured(flux), levels_a.map(it => Co2(it + sign * 111.558)))
  add_day(edit beyond, 0, measured(flux), levels_a.map(it => Co2(it + sign * 111.56)))
  expect value_at(within, noon() + 1h) == :measured(if flux > 0 { 190 } else { -190 })
  expect value_at(beyond, noon() + 1h) is :missing
}
