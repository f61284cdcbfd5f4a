// Estimates a half hour that wasn't measured, from the same time of day on the days around it.
// Estimates are never saved, so one can't be taken for a measurement or feed another estimate.
import ./outcomes { Flux }
import ./periods { Period }
import ./state { State }

// How many days to look on each side. Most nights in a rainforest are still, so a week may have
// nothing to offer.
const windows = [7, 14, 30]

// `days_used` is the number of measured half hours that it's the mean of.
pub data Estimate { flux: Flux, days_used: Size }

pub fn estimate(state: State, period: Period) -> Estimate? {
  for days in windows {
    fluxes = fluxes_around(state, period, days)
    if not fluxes.is_empty() {
      return Estimate { flux: mean(fluxes), days_used: fluxes.size }
    }
  }

  none
}

fn fluxes_around(state: State, period: Period, days: Int) -> List<Flux> {
  var fluxes = List<Flux>()
  for day in -days..=days {
    outcome = state.closed.get(Period { start: period.start + 24h * day })
    if outcome is some(:measured(measurement)) and measurement.findings.grade() is not :poor {
      fluxes.push(measurement.findings.flux)
    }
  }

  fluxes
}

fn mean(fluxes: [Flux]) -> Flux { fluxes.sum().div(fluxes.size, :half_even) }
