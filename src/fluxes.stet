// Calculates how much gas the eddies carry past the tower.
import ./density
import ./drifts { Drift }
import ./pairing { Pair }
import ./site { Site }
import ./statistics
import ./tilt { Axes }

// In µmol/m²/s.
pub fn flux_of(pairs: [Pair], axes: Axes, drift: Drift, site: Site) -> F64 {
  temperature = statistics.mean(pairs, pair => pair.wind.reading.temperature)
  density.moles_per_cubic_meter(site.pressure, temperature) * transport(pairs, axes, drift)
}

// How updrafts and gas vary together, in m/s times µmol/mol. It's positive if gas is going up. Any
// trend in the updrafts would make the gas's drift look like exchange, so that's left out.
pub fn transport(pairs: [Pair], axes: Axes, drift: Drift) -> F64 {
  require not pairs.is_empty()

  statistics.covariance(
    pairs,
    pair => axes.up.speed(pair.wind.reading),
    pair => drift.removed_from(pair.gas),
  )
}
