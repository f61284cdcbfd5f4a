// Helpers that make up a collector's saved history, for the tests of its reports.
import time
import ./arrivals { gas_at, reading_at }
import ./coverage { Coverage }
import ./inlets { Inlets }
import ./marks { Mark }
import ./outcomes { Findings, Flux, Outcome }
import ./periods { Period }
import ./quality { Concern }
import ./samples { Co2 }
import ./site { Site }
import ./state { State }

const full_coverage = Coverage { present: 18_000, expected: 18_000 }

pub const still_air = Outcome.rejected(:still_air(full_coverage, 0.1))

pub fn measured(flux: Flux, concerns: List<Concern> = []) -> Outcome {
  findings = Findings {
    flux,
    coverage: full_coverage,
    friction_velocity: 0.5,
    delay_ms: 4200,
    tilt: -3.5,
    faulty_samples: 7,
    concerns,
  }

  outcomes.judge(findings, 0.2)
}

pub fn at(stamp: Str) -> Moment { time.parse(stamp) else panic("that isn't a time") }

pub fn open(edit state: State, start: Moment) {
  state.receive(gas_at(start + 1m), start + 1m, :for_all)
}

pub fn close(edit state: State, start: Moment, outcome: Outcome) {
  open(edit state, start)
  period = Period { start }
  state.close_period(period, state.open.get(period) else panic("it was closed already"), outcome)
}

// These run from the lowest height up.
pub const levels_a: [Co2; 4] = [440.0, 425.0, 412.0, 410.0]
pub const levels_b: [Co2; 4] = [420.0, 415.0, 410.0, 409.0]
pub const levels_c: [Co2; 4] = [500.0, 450.0, 420.0, 412.0]

pub fn with_profile(heights: Str = "2,10,30,40") -> Site {
  Site { profile_heights: Inlets.read(heights) else panic("those aren't heights") }
}

// If there are too few levels, the highest inlets get no reading.
pub fn open_mark(edit state: State, at: Moment, levels: [Co2], site: Site = with_profile()) {
  for index, co2 in levels {
    state.receive(reading_at(at, site.heights()[index], co2), at, :for_all)
  }
}

pub fn close_mark(edit state: State, at: Moment, levels: [Co2], site: Site = with_profile()) {
  open_mark(edit state, at, levels, site)
  state.close_mark(Mark { at }, at + 25h, site)
}
