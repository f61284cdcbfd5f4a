// Finds how the gas rises or falls over a half hour, apart from its eddies, and takes that out.
import ./samples { Co2, Sample }
import ./statistics

// A steady rise in the gas, in µmol/mol.
pub data Drift { since: Moment, per_second: F64 }

// The straight line in time that fits the gas best, by least squares.
pub fn fit(gas: [Sample<Co2>]) -> Drift {
  require not gas.is_empty()

  since = gas[0].at
  points = gas.map(sample => ((sample.at - since).float_seconds(), sample.reading))
  spread = statistics.covariance(points, point => point.0, point => point.0)
  rise = statistics.covariance(points, point => point.0, point => point.1)
  Drift { since, per_second: if spread > 0.0 { rise / spread } else { 0.0 } }
}

pub fn Drift.removed_from(self, sample: Sample<Co2>) -> F64 {
  sample.reading - @per_second * (sample.at - @since).float_seconds()
}
