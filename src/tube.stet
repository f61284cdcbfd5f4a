// Finds how long gas takes along the sampling tube, which changes as the pump and filters age.
import ./drifts { Drift }
import ./fluxes { transport }
import ./pairing { Pair }
import ./samples { Co2, Sample, Wind }
import ./site { Site }
import ./statistics
import ./tilt { Axes }

// Unrelated signals reach a weaker correlation than this by chance.
const weakest_correlation = 0.15

// A rival to the best delay is over this much stronger, and within this many seconds of no delay.
const rival_ratio = 1.1
const farthest_rival = 120

// Returns the delay at which updrafts and gas vary together most strongly, in either direction.
// Returns none if that could be chance, or if it's at an end of the search, where it isn't a peak
// but only a slope. The gas's drift is left out, since at night it can dwarf the eddies.
pub fn find_delay(
  wind: [Sample<Wind>],
  all_gas: [Sample<Co2>],
  axes: Axes,
  site: Site,
) -> Duration? {
  require not wind.is_empty()

  delays = delays_to_try(site)

  // Gas outside these times may have entered the tube in another half hour.
  earliest = wind[0].at + delays[delays.size - 1]
  latest = wind[wind.size - 1].at + delays[0]
  gas = all_gas.filter(sample => earliest <= sample.at <= latest)
  if gas.is_empty() { return none }

  drift = drifts.fit(gas)
  strengths =
    delays.map(delay => strength(pairing.pair(wind, gas, delay, site.reach()), axes, drift))
  best = try strengths.find_max_by(it => it)
  if best == 0 or best == delays.size - 1 { return none }

  updraft_deviation = statistics.deviation(wind, sample => axes.up.speed(sample.reading))
  gas_deviation = statistics.deviation(gas, sample => drift.removed_from(sample))
  stands_out = strengths[best] > weakest_correlation * updraft_deviation * gas_deviation
  if not stands_out or has_rival(strengths[best], wind, gas, axes, drift, site) { return none }
  delays[best]
}

// The check for a wrong clock. If an instrument's is out, the true match moves away from the
// search, and leaves only chance in it.
fn has_rival(
  best: F64,
  wind: [Sample<Wind>],
  gas: [Sample<Co2>],
  axes: Axes,
  drift: Drift,
  site: Site,
) -> Bool {
  for seconds in -farthest_rival..=farthest_rival {
    rival = strength(pairing.pair(wind, gas, 1s * seconds, site.reach()), axes, drift)
    if rival > rival_ratio * best { return true }
  }

  false
}

fn strength(pairs: [Pair], axes: Axes, drift: Drift) -> F64 {
  if pairs.is_empty() { 0.0 } else { transport(pairs, axes, drift).abs() }
}

fn delays_to_try(site: Site) -> List<Duration> {
  steps = site.delay_margin.ms() * site.rate / 1000
  List
    .filled_by(2 * steps + 1, index => site.tube_delay + site.interval() * (index - steps))
    .filter(delay => delay >= 0s)
}
