// Answers a request with a table in CSV. A record's fields are its table's columns.
import csv
import time
import ./coverage { Percent }
import ./entries { Entry, Part, Reason, Uptake }
import ./filling { Basis, Estimate }
import ./net_entries { NetEntry }
import ./outcomes { Degrees, Findings, Flux, Velocity }
import ./protocol { Days, Request }
import ./quality { Grade }
import ./samples { Fate }
import ./site { Site }
import ./state { State }
import ./storage { Storage }
import ./totals { Total }

pub fn answer(state: State, request: Request, now: Moment, site: Site) -> Text {
  match request {
    :status => table_of(status_rows(state))
    :periods(:plain, days) => table_of(period_rows(state, days, now, site))
    :periods(:net, days) => table_of(net_rows(state, days, now, site))
    :days(basis, days) => table_of(day_totals(state, days, basis, now, site))
    :total(basis, days) => table_of([total(state, days, basis, now, site)])
    :export(days) => table_of(export_rows(state, days, now, site))
  }
}

fn table_of<T: csv.Csv>(rows: [T]) -> Text {
  var writer = csv.Writer.for_programs(',', line_ending: :lf)
  writer.write_header<T>()
  for row in rows {
    writer.write_record(row) catch _ { panic("every field fits in a cell") }
  }

  "OK {rows.size}\n{writer.take_text()}"
}

// ## STATUS

data StatusRow is csv.Csv { name: Text, count: Int }

fn status_rows(state: State) -> List<StatusRow> {
  var rows = Fate.all.map(fate => StatusRow { name: fate.name, count: state.count(fate) })
  rows.push(StatusRow { name: "open_periods", count: state.open.size() })
  rows.push(StatusRow { name: "closed_periods", count: state.closed.size() })
  rows
}

// ## PERIODS

type Status = measured | filled | missing | pending

data PeriodRow is csv.Csv {
  date: time.Date,
  start: Text,
  status: Status,
  uptake: Uptake? = none,
  flux: Flux? = none,
  grade: Grade? = none,
  notes: Text = "",
  coverage: Percent? = none,
  ustar: Velocity? = none,
  delay_ms: Int? = none,
  tilt: Degrees? = none,
  faulty_samples: Size? = none,
  days_used: Size? = none,
  poor_flux: Flux? = none,
}

spec fn PeriodRow.summary(self) -> Summary {
  Summary { status: @status, uptake: @uptake, grade: @grade }
}

fn period_rows(state: State, days: Days, now: Moment, site: Site) -> List<PeriodRow> {
  spec all = entries.of_days(state, days, now, site)

  claim result.size == all.size
  claim every index, row in result { shows(row, all[index]) }
  claim every row in result {
    (row.status is :measured) == (row.grade is some(:good | :fair))
  }

  claim every index, row in result { time.days_between(days.first, row.date) == index / 48 }

  dates = days.dates()
  var rows = List<PeriodRow>()
  for index, entry in entries.of_days(state, days, now, site) {
    rows.push(period_row(dates[index / 48], time_of_day(index, ":"), entry))
  }

  rows
}

// The hour and the minute at which a half hour begins. `index` counts them from some midnight.
fn time_of_day(index: Size, separator: Str) -> Text {
  "{(index % 48 / 2).zero_pad(2)}{separator}{(30 * (index % 2)).zero_pad(2)}"
}

// Whether a row has its entry's label and numbers.
spec fn shows(row: PeriodRow, entry: Entry) -> Bool {
  match entry {
    :measured(measurement) => row.status is :measured
      and row.flux == measurement.findings.flux
      and row.uptake == entries.uptake_of(measurement.findings.flux)
      and row.grade is some(:good | :fair)
      and row.poor_flux is none
    :filled(reason, estimate) => row.status is :filled
      and row.flux == estimate.flux
      and row.uptake == entries.uptake_of(estimate.flux)
      and shows_reason(row, reason)
    :missing(reason) => row.status is :missing and row.uptake is none and shows_reason(row, reason)
    :pending =>
      row.status is :pending and row.uptake is none and row.grade is none and row.poor_flux is none
  }
}

spec fn shows_reason(row: PeriodRow, reason: Reason) -> Bool {
  match reason {
    :rejected(_) => row.grade is none and row.poor_flux is none
    :poor(measurement) => row.grade is some(:poor) and row.poor_flux == measurement.findings.flux
  }
}

fn period_row(date: time.Date, start: Str, entry: Entry) -> PeriodRow {
  // **Labels.** A row has its entry's label and numbers. It has an uptake or a flux only if that
  // label is measured or filled, and a grade only if it's measured or poor.
  claim shows(result, entry) and result.date == date
  claim (result.flux is not none or result.uptake is not none)
    == (result.status is :measured | :filled)
  claim (result.grade is not none) == (entry is :measured(_) or entry.part().is_poor)

  match entry {
    :measured(measurement) => {
      flux = measurement.findings.flux
      uptake = entries.uptake_of(flux)
      graded(PeriodRow { date, start, status: :measured, uptake, flux }, measurement.findings)
    }
    :filled(reason, Estimate { flux, days_used }) => {
      uptake = entries.uptake_of(flux)
      explained(PeriodRow { date, start, status: :filled, uptake, flux, days_used }, reason)
    }
    :missing(reason) => explained(PeriodRow { date, start, status: :missing }, reason)
    :pending => PeriodRow { date, start, status: :pending }
  }
}

// Adds all that was found, apart from the flux.
fn graded(row: PeriodRow, found: Findings) -> PeriodRow {
  PeriodRow {
    ..row,
    grade: found.grade(),
    notes: found.concerns.map(concern => concern.name).join(" "),
    coverage: found.coverage.percent(),
    ustar: found.friction_velocity,
    delay_ms: found.delay_ms,
    tilt: found.tilt,
    faulty_samples: found.faulty_samples,
  }
}

// Adds why the half hour isn't reported as measured.
fn explained(row: PeriodRow, reason: Reason) -> PeriodRow {
  match reason {
    :rejected(:no_samples) => PeriodRow { ..row, notes: "no_samples", coverage: 0 }
    :rejected(:too_few_samples(found)) => PeriodRow {
      ..row,
      notes: "too_few_samples",
      coverage: found.percent(),
    }
    :rejected(:still_air(found, ustar)) => PeriodRow {
      ..row,
      notes: "still_air",
      coverage: found.percent(),
      ustar,
    }
    :poor(measurement) =>
      graded(PeriodRow { ..row, poor_flux: measurement.findings.flux }, measurement.findings)
  }
}

// ## NET PERIODS

data NetRow is csv.Csv {
  date: time.Date,
  start: Text,
  status: Status,
  uptake: Uptake? = none,
  net_flux: Flux? = none,
  flux: Flux? = none,
  storage: Storage? = none,
  grade: Grade? = none,
  notes: Text = "",
  days_used: Size? = none,
}

spec fn NetRow.summary(self) -> Summary {
  Summary { status: @status, uptake: @uptake, grade: @grade }
}

fn net_rows(state: State, days: Days, now: Moment, site: Site) -> List<NetRow> {
  spec all = net_entries.of_days(state, days, now, site)

  claim result.size == all.size
  claim every index, row in result { shows_net(row, all[index]) }
  claim every index, row in result { time.days_between(days.first, row.date) == index / 48 }

  // **Net flux.** A measured row shows both of its parts, and they add up to it.
  claim every row in result {
    if row.status is :measured {
      row.flux is some(flux) and row.storage is some(stored) and row.net_flux == flux + stored
    }
  }

  dates = days.dates()
  var rows = List<NetRow>()
  for index, entry in net_entries.of_days(state, days, now, site) {
    rows.push(net_row(dates[index / 48], time_of_day(index, ":"), entry))
  }

  rows
}

// Whether a row has its entry's label and numbers.
spec fn shows_net(row: NetRow, entry: NetEntry) -> Bool {
  counts_as(row.summary(), entry.part())
    and row.storage == entry.storage
    and (if entry.plain is :measured(own) {
      row.flux == own.findings.flux
    } else {
      row.flux is none
    })
    and match entry.value {
      :measured(net_flux) => row.net_flux == net_flux
      :filled(estimate) => row.net_flux == estimate.flux
      :missing | :pending => row.net_flux is none
    }
}

fn net_row(date: time.Date, start: Str, entry: NetEntry) -> NetRow {
  claim shows_net(result, entry) and result.date == date

  plain = period_row(date, start, entry.plain)
  row = NetRow {
    date,
    start,
    status: :missing,
    flux: if plain.status is :measured { plain.flux } else { none },
    storage: entry.storage,
    grade: plain.grade,
    notes: with_storage_note(plain.notes, entry.storage),
  }

  match entry.value {
    :measured(net_flux) => NetRow {
      ..row,
      status: :measured,
      uptake: entries.uptake_of(net_flux),
      net_flux,
    }
    :filled(Estimate { flux, days_used }) => NetRow {
      ..row,
      status: :filled,
      uptake: entries.uptake_of(flux),
      net_flux: flux,
      days_used,
    }
    :missing => row
    :pending => NetRow { ..row, status: :pending, notes: "" }
  }
}

fn with_storage_note(notes: Str, found: Storage?) -> Text {
  note = match found {
    none => "no_storage"
    some(stored) if storage.is_extreme(stored) => "extreme_storage"
    some(_) => return notes
  }

  if notes.is_empty() { note } else { "{notes} {note}" }
}

// ## EXPORT

// This is how other flux software writes an absent value.
const absent = "-9999"

data ExportRow {
  timestamp_start: Text,
  timestamp_end: Text,
  fc: Text,
  sc: Text,
  nee: Text,
  ustar: Text,
}

ExportRow is csv.Csv { casing = :upper }

fn export_rows(state: State, days: Days, now: Moment, site: Site) -> List<ExportRow> {
  spec all = days.periods(site.utc_offset)

  // **Export.** Each half hour has one row, made from its own rows in the other two tables.
  claim result.size == all.size
  claim if period_rows(state, days, now, site) returns plain_rows {
    if net_rows(state, days, now, site) returns others {
      every index, row in result {
        row == export_row(days.first, index, plain_rows[index], others[index])
      }
    }
  }

  claim every index in 1..result.size {
    result[index - 1].timestamp_end == result[index].timestamp_start
  }

  // Nothing passes for a measured flux unless its own half hour has one.
  claim every index, row in result {
    if filling.measured_flux(state, all[index], :plain) is none { row.fc == "-9999" }
  }

  claim every index, row in result {
    if filling.measured_flux(state, all[index], :net) is none { row.nee == "-9999" }
  }

  plain = period_rows(state, days, now, site)
  net = net_rows(state, days, now, site)
  List.filled_by(plain.size, index => export_row(days.first, index, plain[index], net[index]))
}

// No column could label an estimate, so one would pass for a measurement. It's left out.
fn export_row(first: time.Date, index: Size, plain: PeriodRow, net: NetRow) -> ExportRow {
  // **Cells.** Each has its number as the other tables write it, or else -9999.
  claim result.fc
    == if plain.status is :measured and plain.flux is some(flux) { "{flux}" } else { "-9999" }
  claim result.sc
    == if net.storage is some(found) and -100 <= found <= 100 { "{found}" } else { "-9999" }
  claim result.nee
    == if net.status is :measured and net.net_flux is some(flux) { "{flux}" } else { "-9999" }
  claim result.ustar == if plain.ustar is some(ustar) { "{ustar}" } else { "-9999" }
  claim every cell in [result.fc, result.sc, result.nee, result.ustar] { not cell.is_empty() }
  claim not result.timestamp_start.is_empty() and not result.timestamp_end.is_empty()

  is_sound = net.storage is some(stored) and not storage.is_extreme(stored)
  ExportRow {
    timestamp_start: stamp_of(first, index),
    timestamp_end: stamp_of(first, index + 1),
    fc: if plain.status is :measured { cell_of(plain.flux) } else { absent },
    sc: if is_sound { cell_of(net.storage) } else { absent },
    nee: if net.status is :measured { cell_of(net.net_flux) } else { absent },
    ustar: cell_of(plain.ustar),
  }
}

fn cell_of<T: Shown>(value: T?) -> Text {
  if value is some(number) { "{number}" } else { absent }
}

// As YYYYMMDDHHMM. `index` counts half hours from the midnight that begins `first`.
fn stamp_of(first: time.Date, index: Size) -> Text {
  // The last half hour of 9999 ends on a day that no Date can hold.
  day = match first.plus_days(index / 48) {
    some(date) => "{date.year.zero_pad(4)}{date.month.zero_pad(2)}{date.day.zero_pad(2)}"
    none => "100000101"
  }

  day + time_of_day(index, "")
}

// ## DAYS and TOTAL, plain and net

fn day_totals(state: State, days: Days, basis: Basis, now: Moment, site: Site) -> List<Total> {
  claim result.size == days.dates().size
  claim every index, date in days.dates() {
    result[index] == total(state, Days { first: date, last: date }, basis, now, site)
  }

  days.dates().map(date => total(state, Days { first: date, last: date }, basis, now, site))
}

fn total(state: State, days: Days, basis: Basis, now: Moment, site: Site) -> Total {
  claim result.first == days.first and result.last == days.last

  // **Totals.** Each column is what a researcher gets by adding up PERIODS, or NET PERIODS, for the
  // same dates.
  claim if basis is :plain and period_rows(state, days, now, site) returns rows {
    is_sum_of(result, rows.map(row => row.summary()))
  }

  claim if basis is :net and net_rows(state, days, now, site) returns rows {
    is_sum_of(result, rows.map(row => row.summary()))
  }

  all = match basis {
    :plain => entries.of_days(state, days, now, site).map(entry => entry.part())
    :net => net_entries.of_days(state, days, now, site).map(entry => entry.part())
  }

  proof if basis is :plain and period_rows(state, days, now, site) returns rows {
    rows_add_up_as_parts(rows.map(row => row.summary()), all)
  }

  proof if basis is :net and net_rows(state, days, now, site) returns rows {
    rows_add_up_as_parts(rows.map(row => row.summary()), all)
  }

  totals.add_up(days, all)
}

spec fn is_sum_of(sum: Total, rows: [Summary]) -> Bool {
  sum.measured == rows.count(row => row.status is :measured)
    and sum.poor == rows.count(row => row.grade is some(:poor))
    and sum.filled == rows.count(row => row.status is :filled)
    and sum.missing == rows.count(row => row.status is :missing)
    and sum.pending == rows.count(row => row.status is :pending)
    and sum.measured_uptake == rows.sum(row => uptake_if(row, :measured))
    and sum.filled_uptake == rows.sum(row => uptake_if(row, :filled))
    and (sum.label is :measured) == (every row in rows { row.status is :measured })
    and (sum.uptake is none) == (any row in rows { row.uptake is none })
    and if sum.uptake is some(uptake) { uptake == rows.sum(row => row.uptake else 0) }
}

// The cells that a researcher adds up, in either PERIODS or NET PERIODS.
spec data Summary { status: Status, uptake: Uptake?, grade: Grade? }

spec fn uptake_if(row: Summary, wanted: Status) -> Uptake {
  if row.status == wanted { row.uptake else 0 } else { 0 }
}

// Whether a row is what a total takes it for.
spec fn counts_as(row: Summary, part: Part) -> Bool {
  (row.grade is some(:poor)) == part.is_poor and match part.value {
    :measured(flux) => row.status is :measured and row.uptake == entries.uptake_of(flux)
    :filled(estimate) => row.status is :filled and row.uptake == entries.uptake_of(estimate.flux)
    :missing => row.status is :missing and row.uptake is none
    :pending => row.status is :pending and row.uptake is none
  }
}

proof fn rows_add_up_as_parts(rows: [Summary], all: [Part]) {
  spec measured = rows.sum(row => uptake_if(row, :measured))
  spec filled = rows.sum(row => uptake_if(row, :filled))

  require rows.size == all.size
  require every index, row in rows { counts_as(row, all[index]) }

  claim rows.count(row => row.status is :measured) == all.count(part => part.value is :measured(_))
  claim rows.count(row => row.grade is some(:poor)) == all.count(part => part.is_poor)
  claim rows.count(row => row.status is :filled) == all.count(part => part.value is :filled(_))
  claim rows.count(row => row.status is :missing) == all.count(part => part.value is :missing)
  claim rows.count(row => row.status is :pending) == all.count(part => part.value is :pending)
  claim measured == all.sum(part => totals.measured_part(part))
  claim filled == all.sum(part => totals.filled_part(part))
  claim rows.sum(row => row.uptake else 0) == measured + filled

  if rows.size > 0 {
    rows_add_up_as_parts(rows[..rows.size - 1], all[..all.size - 1])
  }
}
