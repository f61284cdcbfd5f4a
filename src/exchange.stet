// Turns one half hour's samples into its outcome, by the eddy covariance method.
import ./cleaning
import ./coverage { Coverage }
import ./drifts
import ./fluxes { flux_of }
import ./outcomes { Degrees, Findings, Flux, Outcome }
import ./pairing { Pair }
import ./periods { Period }
import ./quality
import ./samples { Co2, Sample, Wind }
import ./site { Site }
import ./stillness
import ./tilt
import ./tube

// Both lists are in order of time. The gas goes on past the half hour, for what was still in the
// tube at its end.
pub fn calculate(
  period: Period,
  raw_wind: [Sample<Wind>],
  raw_gas: [Sample<Co2>],
  site: Site,
) -> Outcome {
  spec sound_wind = cleaning.clean_wind(raw_wind)
  spec sound_gas = cleaning.clean_gas(raw_gas)
  spec removed = raw_wind.size - sound_wind.size + raw_gas.size - sound_gas.size

  // **Faulty samples.** Nothing about those that cleaning removes matters, except how many there
  // were. So all that's claimed of `measure` holds here too.
  claim result == measure(period, sound_wind, sound_gas, removed, site)

  wind = cleaning.clean_wind(raw_wind)
  gas = cleaning.clean_gas(raw_gas)
  measure(period, wind, gas, raw_wind.size + raw_gas.size - wind.size - gas.size, site)
}

// This isn't given the faulty samples, so no step can use one by mistake.
fn measure(
  period: Period,
  wind: [Sample<Wind>],
  gas: [Sample<Co2>],
  faulty_samples: Size,
  site: Site,
) -> Outcome {
  // **Still air.** It's only measured if this wind reaches the site's own threshold.
  claim if result is :measured(kept) {
    stillness.is_stirred(wind, kept.findings.friction_velocity, site.still_below)
  }

  // **Light wind.** Under a mean of 1 m/s it's poor, so it's never reported as measured.
  claim if result is :measured(kept) and not wind.is_empty() and quality.mean_wind(wind) < 1.0 {
    quality.has_serious(kept.findings.concerns)
  }

  // **Enough samples.** The flux and the coverage come from the pairs at the delay that's reported.
  // With the gaps taken off, those cover 27 minutes, so the two instruments' losses add up.
  claim if result is :measured(kept) {
    kept.findings.coverage.present >= 27 * 60 * site.rate
      and any delay: Duration { is_found_at(delay, kept.findings, period, wind, gas, site) }
  }

  // That relies on how samples are paired and gaps are counted, and these two don't. Each
  // instrument has 27 minutes' worth by itself, and extra wind can't make up for a long silence.
  claim if result is :measured(kept) {
    has_enough_of_each(period, wind, gas, kept.findings.delay_ms, site)
  }

  claim if coverage.has_long_silence(wind.map(sample => sample.at), period.start) {
    result is :rejected(_)
  }

  nothing = Outcome.rejected(:too_few_samples(coverage.of([], period.start, site.rate)))
  if wind.is_empty() { return nothing }

  axes = tilt.fit(wind)
  found_delay = tube.find_delay(wind, gas, axes, site)
  delay = found_delay else site.tube_delay
  pairs = pairing.pair(wind, gas, delay, site.reach())
  if pairs.is_empty() { return nothing }
  proof coverage.fewer_are_still_silent(
    pairs.map(pair => pair.wind.at),
    wind.map(sample => sample.at),
    period.start,
  )

  drift = drifts.fit(pairs.map(pair => pair.gas))
  flux = flux_of(pairs, axes, drift, site)
  all_samples = wind.size + gas.size + faulty_samples
  evidence = quality.Evidence {
    steadiness: quality.steadiness(pairs, axes, drift),
    faulty_share: F64(faulty_samples) / F64(all_samples),
    tilt: axes.tilt,
    was_delay_found: found_delay is not none,
    flux,
    mean_wind: quality.mean_wind(wind),
  }

  findings = Findings {
    flux: Flux.from_float(flux, :half_even) else panic("the samples' ranges bound the flux"),
    coverage: coverage_of(period, pairs, gas, delay, site),
    friction_velocity: stillness.ustar_of(wind, axes, site.still_below),
    delay_ms: delay.ms(),
    tilt: Degrees.from_float(axes.tilt, :half_even) else panic("an angle is bounded"),
    faulty_samples,
    concerns: quality.concerns(evidence),
  }

  outcomes.judge(findings, site.still_below)
}

// One gas sample can be the nearest to two wind samples, so the gas is also counted by itself.
fn coverage_of(
  period: Period,
  pairs: [Pair],
  gas: [Sample<Co2>],
  delay: Duration,
  site: Site,
) -> Coverage {
  claim result.present <= min(pairs.size, gas.size) and result.expected == 1800 * site.rate
  claim result.present <= entry_times(period, gas, delay).size
  claim if coverage.has_long_silence(pairs.map(pair => pair.wind.at), period.start) {
    result.present < 27 * 60 * site.rate
  }

  claim result.present == sound_count(period, pairs, gas, delay, site)

  of_pairs = coverage.of(pairs.map(pair => pair.wind.at), period.start, site.rate)
  gas_times = gas.map(sample => sample.at - delay).filter(at => period.start <= at < period.end())
  of_gas = coverage.of(gas_times, period.start, site.rate)
  if of_gas.present < of_pairs.present { of_gas } else { of_pairs }
}

// Wind counts only if it has a pair.
spec fn sound_count(
  period: Period,
  pairs: [Pair],
  gas: [Sample<Co2>],
  delay: Duration,
  site: Site,
) -> Int {
  min(
    coverage.present_in(pairs.map(pair => pair.wind.at), period.start, site.rate),
    coverage.present_in(entry_times(period, gas, delay), period.start, site.rate),
  )
}

spec fn is_found_at(
  delay: Duration,
  findings: Findings,
  period: Period,
  wind: [Sample<Wind>],
  gas: [Sample<Co2>],
  site: Site,
) -> Bool {
  pairs = pairing.pair(wind, gas, delay, site.reach())
  if pairs.size == 0 { return false }
  drift = drifts.fit(pairs.map(pair => pair.gas))
  findings.delay_ms == delay.ms()
    and findings.coverage.present == sound_count(period, pairs, gas, delay, site)
    and Flux.from_float(flux_of(pairs, tilt.fit(wind), drift, site), :half_even) == findings.flux
}

spec fn has_enough_of_each(
  period: Period,
  wind: [Sample<Wind>],
  gas: [Sample<Co2>],
  delay_ms: Int,
  site: Site,
) -> Bool {
  wind.size >= 27 * 60 * site.rate and any delay: Duration {
    delay.ms() == delay_ms and entry_times(period, gas, delay).size >= 27 * 60 * site.rate
  }
}

// When each gas sample entered the tube, if that was during the half hour.
spec fn entry_times(period: Period, gas: [Sample<Co2>], delay: Duration) -> [Moment] {
  gas.map(sample => sample.at - delay).filter(at => period.start <= at < period.start + 30m)
}
