// Turns one half hour's samples into its outcome, by the eddy covariance method.
import ./cleaning
import ./coverage { Coverage }
import ./outcomes { Degrees, Findings, Flux, Outcome, Velocity }
import ./pairing { Pair }
import ./periods { Period }
import ./quality
import ./samples { Co2, Sample, Wind }
import ./site { Site }
import ./statistics
import ./tilt { Axes }
import ./tube

const gas_constant = 8.314462  // J/mol/K
const zero_celsius = 273.15    // K

// Both lists are in order of time. The gas goes on past the half hour, for what was still in the
// tube at its end.
pub fn calculate(
  period: Period,
  raw_wind: [Sample<Wind>],
  raw_gas: [Sample<Co2>],
  site: Site,
) -> Outcome {
  // The site's own threshold is the one that's applied.
  claim if result is :measured(kept) { kept.findings.friction_velocity >= site.still_below }

  // However they're cleaned, paired and counted, each instrument sent 27 minutes' worth of samples.
  claim if result is :measured(_) { min(raw_wind.size, raw_gas.size) >= 27 * 60 * site.rate }

  wind = cleaning.clean_wind(raw_wind)
  gas = cleaning.clean_gas(raw_gas)
  nothing = Outcome.rejected(:too_few_samples(coverage.of([], period.start, site.rate)))
  if wind.is_empty() { return nothing }

  axes = tilt.fit(wind)
  found_delay = tube.find_delay(wind, gas, axes, site)
  delay = found_delay else site.tube_delay
  pairs = pairing.pair(wind, gas, delay, site.reach())
  if pairs.is_empty() { return nothing }

  flux = flux_of(pairs, axes, site)
  all_samples = raw_wind.size + raw_gas.size
  faulty_samples = all_samples - wind.size - gas.size
  evidence = quality.Evidence {
    steadiness: quality.steadiness(pairs, axes),
    faulty_share: F64(faulty_samples) / F64(all_samples),
    tilt: axes.tilt,
    was_delay_found: found_delay is not none,
    flux,
  }

  findings = Findings {
    flux: Flux.from_float(flux, :half_even) else panic("the samples' ranges bound the flux"),
    coverage: coverage_of(period, pairs, gas, delay, site),
    // Rounding up could lift still air over the threshold.
    friction_velocity: Velocity.from_float(axes.friction_velocity(wind), :down)
      else panic("speeds are bounded"),
    delay_ms: delay.ms(),
    tilt: Degrees.from_float(axes.tilt, :half_even) else panic("an angle is bounded"),
    faulty_samples,
    concerns: quality.concerns(evidence),
  }

  outcomes.judge(findings, site.still_below)
}

fn flux_of(pairs: [Pair], axes: Axes, site: Site) -> F64 {
  kelvin = statistics.mean(pairs, pair => pair.wind.reading.temperature) + zero_celsius
  moles_per_cubic_meter = 1000.0 * site.pressure / (gas_constant * kelvin)
  moles_per_cubic_meter * tube.transport(pairs, axes)
}

// One gas sample can be the nearest to two wind samples, so the gas is also counted by itself.
fn coverage_of(
  period: Period,
  pairs: [Pair],
  gas: [Sample<Co2>],
  delay: Duration,
  site: Site,
) -> Coverage {
  claim result.present <= min(pairs.size, gas.size) and result.expected == 1800 * site.rate

  of_pairs = coverage.of(pairs.map(pair => pair.wind.at), period.start, site.rate)
  gas_times = gas.map(sample => sample.at - delay).filter(at => period.start <= at < period.end())
  of_gas = coverage.of(gas_times, period.start, site.rate)
  if of_gas.present < of_pairs.present { of_gas } else { of_pairs }
}
