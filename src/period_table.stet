// The rows of PERIODS, which has one for each half hour.
import csv
import time
import ./columns { Status, Summary, time_of_day }
import ./coverage { Percent }
import ./entries { Entry, Reason, Uptake }
import ./filling { Estimate }
import ./outcomes { Degrees, Findings, Flux, Velocity }
import ./protocol { Days }
import ./quality { Grade }
import ./site { Site }
import ./state { State }

pub data PeriodRow is csv.Csv {
  date: time.Date,
  start: Text,
  status: Status,
  uptake: Uptake? = none,
  flux: Flux? = none,
  grade: Grade? = none,
  notes: Text = "",
  coverage: Percent? = none,
  ustar: Velocity? = none,
  delay_ms: Int? = none,
  tilt: Degrees? = none,
  faulty_samples: Size? = none,
  days_used: Size? = none,
  poor_flux: Flux? = none,
}

pub spec fn PeriodRow.summary(self) -> Summary {
  Summary { status: @status, uptake: @uptake, grade: @grade }
}

pub fn period_rows(state: State, days: Days, now: Moment, site: Site) -> List<PeriodRow> {
  spec all = entries.of_days(state, days, now, site)

  claim result.size == all.size
  claim every index, row in result { shows(row, all[index]) }
  claim every row in result {
    (row.status is :measured) == (row.grade is some(:good | :fair))
  }

  claim every index, row in result { time.days_between(days.first, row.date) == index / 48 }

  dates = days.dates()
  var rows = List<PeriodRow>()
  for index, entry in entries.of_days(state, days, now, site) {
    rows.push(period_row(dates[index / 48], time_of_day(index, ":"), entry))
  }

  rows
}

// Whether a row has its entry's label and numbers.
spec fn shows(row: PeriodRow, entry: Entry) -> Bool {
  match entry {
    :measured(measurement) => row.status is :measured
      and row.flux == measurement.findings.flux
      and row.uptake == entries.uptake_of(measurement.findings.flux)
      and row.grade is some(:good | :fair)
      and row.poor_flux is none
    :filled(reason, estimate) => row.status is :filled
      and row.flux == estimate.flux
      and row.uptake == entries.uptake_of(estimate.flux)
      and shows_reason(row, reason)
    :missing(reason) => row.status is :missing and row.uptake is none and shows_reason(row, reason)
    :pending =>
      row.status is :pending and row.uptake is none and row.grade is none and row.poor_flux is none
  }
}

spec fn shows_reason(row: PeriodRow, reason: Reason) -> Bool {
  match reason {
    :rejected(_) => row.grade is none and row.poor_flux is none
    :poor(measurement) => row.grade is some(:poor) and row.poor_flux == measurement.findings.flux
  }
}

pub fn period_row(date: time.Date, start: Str, entry: Entry) -> PeriodRow {
  // **Labels.** A row has its entry's label and numbers. It has an uptake or a flux only if that
  // label is measured or filled, and a grade only if it's measured or poor.
  claim shows(result, entry) and result.date == date
  claim (result.flux is not none or result.uptake is not none)
    == (result.status is :measured | :filled)
  claim (result.grade is not none) == (entry is :measured(_) or entry.part().is_poor)

  match entry {
    :measured(measurement) => {
      flux = measurement.findings.flux
      uptake = entries.uptake_of(flux)
      graded(PeriodRow { date, start, status: :measured, uptake, flux }, measurement.findings)
    }
    :filled(reason, Estimate { flux, days_used }) => {
      uptake = entries.uptake_of(flux)
      explained(PeriodRow { date, start, status: :filled, uptake, flux, days_used }, reason)
    }
    :missing(reason) => explained(PeriodRow { date, start, status: :missing }, reason)
    :pending => PeriodRow { date, start, status: :pending }
  }
}

// Adds all that was found, apart from the flux.
fn graded(row: PeriodRow, found: Findings) -> PeriodRow {
  PeriodRow {
    ..row,
    grade: found.grade(),
    notes: found.concerns.map(concern => concern.name).join(" "),
    coverage: found.coverage.percent(),
    ustar: found.friction_velocity,
    delay_ms: found.delay_ms,
    tilt: found.tilt,
    faulty_samples: found.faulty_samples,
  }
}

// Adds why the half hour isn't reported as measured.
fn explained(row: PeriodRow, reason: Reason) -> PeriodRow {
  match reason {
    :rejected(:no_samples) => PeriodRow { ..row, notes: "no_samples", coverage: 0 }
    :rejected(:too_few_samples(found)) => PeriodRow {
      ..row,
      notes: "too_few_samples",
      coverage: found.percent(),
    }
    :rejected(:still_air(found, ustar)) => PeriodRow {
      ..row,
      notes: "still_air",
      coverage: found.percent(),
      ustar,
    }
    :poor(measurement) =>
      graded(PeriodRow { ..row, poor_flux: measurement.findings.flux }, measurement.findings)
  }
}
