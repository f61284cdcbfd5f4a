// Estimates a half hour that's poor or wasn't measured, from the same time of day on the days
// around it. Estimates are never saved, so one can't be taken for a measurement or feed another.
import ./outcomes { Flux }
import ./periods { Period }
import ./quality
import ./state { State }

// How many days to look on each side. Most nights in a rainforest are still, so a week may have
// nothing to offer.
const windows = [7, 14, 30]

// `days_used` is the number of measured half hours that it's the mean of.
pub data Estimate { flux: Flux, days_used: Size }

pub fn estimate(state: State, period: Period) -> Estimate? {
  spec used = usable_within(state, period, nearest_window(state, period))

  // **Estimates.** One is the mean of the good and fair half hours in the nearest window with any.
  claim (result is none) == (used.size == 0)
  claim if result is some(found) { found.days_used == used.size and is_mean(found.flux, used) }

  for days in windows {
    fluxes = fluxes_around(state, period, days)
    if not fluxes.is_empty() {
      return Estimate { flux: mean(fluxes), days_used: fluxes.size }
    }
  }

  none
}

fn fluxes_around(state: State, period: Period, days: Int) -> List<Flux> {
  proved require 0 <= days <= 30

  claim result == usable_within(state, period, days)

  var fluxes = List<Flux>()
  for day in -days..days + 1 {
    invariant fluxes == range_list(-days, day).filter_map(it => usable_flux(state, period, it))

    outcome = state.closed.get(Period { start: period.start + 24h * day })
    if outcome is some(:measured(measurement)) and measurement.findings.grade() is not :poor {
      fluxes.push(measurement.findings.flux)
    }
  }

  fluxes
}

fn mean(fluxes: [Flux]) -> Flux {
  claim is_mean(result, fluxes)

  fluxes.sum().div(fluxes.size, :half_even)
}

// What was measured at the same time of day, `day` days later, unless it's poor.
spec fn usable_flux(state: State, period: Period, day: Int) -> Flux? {
  if not (-30 <= day <= 30) { return none }
  outcome = state.closed.row(Period { start: period.start + 24h * day })
  some(:measured(measurement)) = outcome else return none
  if quality.has_serious(measurement.findings.concerns) { none } else { measurement.findings.flux }
}

spec fn usable_within(state: State, period: Period, days: Int) -> [Flux] {
  range_list(-days, days + 1).filter_map(day => usable_flux(state, period, day))
}

spec fn nearest_window(state: State, period: Period) -> Int {
  if usable_within(state, period, 7).size > 0 { return 7 }
  if usable_within(state, period, 14).size > 0 { 14 } else { 30 }
}

// It's right to the nearest 0.01.
spec fn is_mean(flux: Flux, fluxes: [Flux]) -> Bool {
  -fluxes.size <= 2 * (flux.units * fluxes.size - fluxes.sum().units) <= fluxes.size
}
