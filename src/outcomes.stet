// Decides whether a half hour is saved as measured. Only this module can make a Measurement, and a
// half hour that's rejected keeps no flux that could be shown by mistake. A poor one is saved as
// measured too, but isn't reported that way (see entries.stet).
import server/store
import ./coverage { Coverage }
import ./quality { Concern, Grade }

// In µmol of CO2 for each m² and second. It's positive when the forest gives gas off.
pub type Flux = Decimal(2)

pub type Velocity = Decimal(3)  // m/s
pub type Degrees = Decimal(1)

pub data Findings {
  flux: Flux,
  coverage: Coverage,
  friction_velocity: Velocity,
  delay_ms: Int,
  tilt: Degrees,
  faulty_samples: Size,
  concerns: List<Concern>,
}

pub fn Findings.grade(self) -> Grade { quality.grade(@concerns) }

// `still_below` is the site's setting at the time.
pub type Measurement { pub readonly findings: Findings, pub readonly still_below: Velocity }
  // **Measured.** Nothing that's measured had still air, or lacked over a tenth of its samples.
  claim @findings.friction_velocity >= @still_below
  claim 10 * (@findings.coverage.expected - @findings.coverage.present)
    <= @findings.coverage.expected

pub Measurement is store.Row, Equal

// Why a half hour wasn't measured.
pub type Gap =
  | no_samples
  | too_few_samples(Coverage)
  | still_air(coverage: Coverage, friction_velocity: Velocity)

pub type Outcome = measured(Measurement) | rejected(Gap)

pub fn judge(findings: Findings, still_below: Velocity) -> Outcome {
  spec is_covered = 100 * findings.coverage.present >= 90 * findings.coverage.expected

  claim (result is :measured(_)) == (is_covered and findings.friction_velocity >= still_below)
  claim (result is :rejected(:too_few_samples(_))) == not is_covered
  claim if result is :measured(kept) {
    kept.findings == findings and kept.still_below == still_below
  }

  if findings.coverage.percent() < 90 { return :rejected(:too_few_samples(findings.coverage)) }
  if findings.friction_velocity < still_below {
    return :rejected(:still_air(findings.coverage, findings.friction_velocity))
  }

  :measured(Measurement { findings, still_below })
}
