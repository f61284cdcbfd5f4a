// Estimates a half hour that's poor or wasn't measured, from the same time of day on the days
// around it. Estimates are never saved, so one can't be taken for a measurement or feed another.
import ./outcomes { Flux }
import ./periods { Period }
import ./quality
import ./state { State }
import ./storage

// How many days to look on each side. Most nights in a rainforest are still, so a week may have
// nothing to offer.
const windows = [7, 14, 30]

// `days_used` is the number of measured half hours that it's the mean of.
pub data Estimate { flux: Flux, days_used: Size }

// Which flux a report is of. A net flux is estimated only from net fluxes, and a plain one from
// plain ones.
pub type Basis = plain | net

pub fn estimate(state: State, period: Period, basis: Basis) -> Estimate? {
  spec used = usable_within(state, period, basis, nearest_window(state, period, basis))

  // **Estimates.** One is the mean of the good and fair half hours in the nearest window with any.
  claim (result is none) == (used.size == 0)
  claim if result is some(found) { found.days_used == used.size and is_mean(found.flux, used) }
  claim if result is some(found) { found.flux == used.sum().div(used.size, :half_even) }

  for days in windows {
    fluxes = fluxes_around(state, period, basis, days)
    if not fluxes.is_empty() {
      return Estimate { flux: mean(fluxes), days_used: fluxes.size }
    }
  }

  none
}

fn fluxes_around(state: State, period: Period, basis: Basis, days: Int) -> List<Flux> {
  proved require 0 <= days <= 30

  claim result == usable_within(state, period, basis, days)

  var fluxes = List<Flux>()
  for day in -days..days + 1 {
    invariant fluxes
      == range_list(-days, day).filter_map(it => usable_flux(state, period, basis, it))

    if flux_of(state, Period { start: period.start + 24h * day }, basis) is some(flux) {
      fluxes.push(flux)
    }
  }

  fluxes
}

fn flux_of(state: State, period: Period, basis: Basis) -> Flux? {
  claim result == measured_flux(state, period, basis)

  some(:measured(measurement)) = state.closed.get(period) else return none
  if measurement.findings.grade() is :poor { return none }
  match basis {
    :plain => measurement.findings.flux
    :net => storage.net_flux(measurement.findings.flux, storage.of(state, period))
  }
}

fn mean(fluxes: [Flux]) -> Flux {
  claim is_mean(result, fluxes) and result == fluxes.sum().div(fluxes.size, :half_even)

  fluxes.sum().div(fluxes.size, :half_even)
}

pub proof fn marks_are_ignored(a: State, b: State, period: Period) {
  require identical(a.closed, b.closed)

  claim if estimate(a, period, :plain) returns first {
    if estimate(b, period, :plain) returns second { first == second }
  }

  prove usable_within(a, period, :plain, 7) == usable_within(b, period, :plain, 7)
  prove usable_within(a, period, :plain, 14) == usable_within(b, period, :plain, 14)
  prove usable_within(a, period, :plain, 30) == usable_within(b, period, :plain, 30)
}

// What was measured at the same time of day, `day` days later, unless it's poor.
spec fn usable_flux(state: State, period: Period, basis: Basis, day: Int) -> Flux? {
  if not (-30 <= day <= 30) { return none }
  measured_flux(state, Period { start: period.start + 24h * day }, basis)
}

pub spec fn measured_flux(state: State, period: Period, basis: Basis) -> Flux? {
  some(:measured(measurement)) = state.closed.row(period) else return none
  if quality.has_serious(measurement.findings.concerns) { return none }
  if basis is :plain { return measurement.findings.flux }
  stored = try storage.of(state, period)
  if -100 <= stored <= 100 { measurement.findings.flux + stored } else { none }
}

spec fn usable_within(state: State, period: Period, basis: Basis, days: Int) -> [Flux] {
  range_list(-days, days + 1).filter_map(day => usable_flux(state, period, basis, day))
}

spec fn nearest_window(state: State, period: Period, basis: Basis) -> Int {
  if usable_within(state, period, basis, 7).size > 0 { return 7 }
  if usable_within(state, period, basis, 14).size > 0 { 14 } else { 30 }
}

// It's right to the nearest 0.01.
spec fn is_mean(flux: Flux, fluxes: [Flux]) -> Bool {
  -fluxes.size <= 2 * (flux.units * fluxes.size - fluxes.sum().units) <= fluxes.size
}
