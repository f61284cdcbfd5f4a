// Helpers that make up a collector's saved history, for the tests of its reports.
import time
import ./coverage { Coverage }
import ./outcomes { Findings, Flux, Outcome }
import ./periods { Period }
import ./quality { Concern }
import ./samples { Sample }
import ./state { State }

const full_coverage = Coverage { present: 18_000, expected: 18_000 }

pub const still_air = Outcome.rejected(:still_air(full_coverage, 0.1))

pub fn measured(flux: Flux, concerns: List<Concern> = []) -> Outcome {
  findings = Findings {
    flux,
    coverage: full_coverage,
    friction_velocity: 0.5,
    delay_ms: 4200,
    tilt: -3.5,
    faulty_samples: 7,
    concerns,
  }

  outcomes.judge(findings, 0.2)
}

pub fn at(stamp: Str) -> Moment { time.parse(stamp) else panic("that isn't a time") }

pub fn open(edit state: State, start: Moment) {
  state.receive(:gas(Sample { at: start + 1m, reading: 400.0 }), start + 1m)
}

pub fn close(edit state: State, start: Moment, outcome: Outcome) {
  open(edit state, start)
  period = Period { start }
  state.close(period, state.open.get(period) else panic("it was closed already"), outcome)
}
