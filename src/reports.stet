// Answers a request with a table in CSV. A record's fields are its table's columns.
import csv
import time
import ./coverage { Percent }
import ./entries { Entry, Uptake }
import ./filling { Estimate }
import ./outcomes { Degrees, Flux, Gap, Velocity }
import ./periods
import ./protocol { Days, Request }
import ./quality { Grade }
import ./samples { Fate }
import ./site { Site }
import ./state { State }
import ./totals { Total }

pub fn answer(state: State, request: Request, now: Moment, site: Site) -> Text {
  match request {
    :status => table_of(status_rows(state))
    :periods(days) => table_of(period_rows(state, days, now, site))
    :days(days) =>
      table_of(days.dates().map(date => total(state, Days { first: date, last: date }, now, site)))
    :total(days) => table_of([total(state, days, now, site)])
  }
}

fn table_of<T: csv.Csv>(rows: [T]) -> Text {
  var writer = csv.Writer.for_programs(',', line_ending: :lf)
  writer.write_header<T>()
  for row in rows {
    writer.write_record(row) catch _ { panic("every field fits in a cell") }
  }

  "OK {rows.size}\n{writer.take_text()}"
}

// ## STATUS

data StatusRow is csv.Csv { name: Text, count: Int }

fn status_rows(state: State) -> List<StatusRow> {
  var rows =
    Fate.all.map(fate => StatusRow { name: fate.name, count: state.fates.get(fate) else 0 })
  rows.push(StatusRow { name: "open_periods", count: state.open.size() })
  rows.push(StatusRow { name: "closed_periods", count: state.closed.size() })
  rows
}

// ## PERIODS

type Status = measured | filled | missing | pending

data PeriodRow is csv.Csv {
  date: time.Date,
  start: Text,
  status: Status,
  uptake: Uptake? = none,
  flux: Flux? = none,
  grade: Grade? = none,
  notes: Text = "",
  coverage: Percent? = none,
  ustar: Velocity? = none,
  delay_ms: Int? = none,
  tilt: Degrees? = none,
  faulty_samples: Size? = none,
  days_used: Size? = none,
}

fn period_rows(state: State, days: Days, now: Moment, site: Site) -> List<PeriodRow> {
  var rows = List<PeriodRow>()
  for date in days.dates() {
    for index, period in periods.of_day(date, site.utc_offset) {
      start = "{(index / 2).zero_pad(2)}:{(30 * (index % 2)).zero_pad(2)}"
      rows.push(period_row(date, start, entries.entry_for(state, period, now, site)))
    }
  }

  rows
}

fn period_row(date: time.Date, start: Str, entry: Entry) -> PeriodRow {
  // **Labels.** A row has a number only if it's labeled as measured or as filled, as its entry is.
  claim (result.status is :measured) == (entry is :measured(_))
  claim (result.status is :filled) == (entry is :filled(_, _))
  claim (result.flux is not none or result.uptake is not none)
    == (result.status is :measured | :filled)
  claim (result.grade is not none) == (entry is :measured(_))

  match entry {
    :measured(measurement) => {
      found = measurement.findings
      PeriodRow {
        date,
        start,
        status: :measured,
        uptake: entries.uptake_of(found.flux),
        flux: found.flux,
        grade: found.grade(),
        notes: found.concerns.map(concern => concern.name).join(" "),
        coverage: found.coverage.percent(),
        ustar: found.friction_velocity,
        delay_ms: found.delay_ms,
        tilt: found.tilt,
        faulty_samples: found.faulty_samples,
      }
    }
    :filled(gap, Estimate { flux, days_used }) => {
      uptake = entries.uptake_of(flux)
      explained(PeriodRow { date, start, status: :filled, uptake, flux, days_used }, gap)
    }
    :missing(gap) => explained(PeriodRow { date, start, status: :missing }, gap)
    :pending => PeriodRow { date, start, status: :pending }
  }
}

// Adds why the half hour wasn't measured.
fn explained(row: PeriodRow, gap: Gap) -> PeriodRow {
  match gap {
    :no_samples => PeriodRow { ..row, notes: "no_samples", coverage: 0 }
    :too_few_samples(found) => PeriodRow {
      ..row,
      notes: "too_few_samples",
      coverage: found.percent(),
    }
    :still_air(found, ustar) => PeriodRow {
      ..row,
      notes: "still_air",
      coverage: found.percent(),
      ustar,
    }
  }
}

// ## DAYS and TOTAL

fn total(state: State, days: Days, now: Moment, site: Site) -> Total {
  all = days.dates().flat_map(date => periods.of_day(date, site.utc_offset))
  totals.add_up(days, all.map(period => entries.entry_for(state, period, now, site)))
}
