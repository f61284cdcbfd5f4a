// The rows of EXPORT, which joins PERIODS and NET PERIODS for other flux software.
import csv
import time
import ./columns { time_of_day }
import ./filling
import ./net_table { NetRow, net_rows }
import ./period_table { PeriodRow, period_rows }
import ./protocol { Days }
import ./site { Site }
import ./state { State }
import ./storage

// This is how other flux software writes an absent value.
const absent = "-9999"

pub data ExportRow {
  timestamp_start: Text,
  timestamp_end: Text,
  fc: Text,
  sc: Text,
  nee: Text,
  ustar: Text,
}

pub ExportRow is csv.Csv { casing = :upper }

pub fn export_rows(state: State, days: Days, now: Moment, site: Site) -> List<ExportRow> {
  spec all = days.periods(site.utc_offset)

  // **Export.** Each half hour has one row, made from its own rows in the other two tables.
  claim result.size == all.size
  claim if period_rows(state, days, now, site) returns plain_rows {
    if net_rows(state, days, now, site) returns others {
      every index, row in result {
        row == export_row(days.first, index, plain_rows[index], others[index])
      }
    }
  }

  claim every index in 1..result.size {
    result[index - 1].timestamp_end == result[index].timestamp_start
  }

  // Nothing passes for a measured flux unless its own half hour has one.
  claim every index, row in result {
    if filling.measured_flux(state, all[index], :plain) is none { row.fc == "-9999" }
  }

  claim every index, row in result {
    if filling.measured_flux(state, all[index], :net) is none { row.nee == "-9999" }
  }

  plain = period_rows(state, days, now, site)
  net = net_rows(state, days, now, site)
  List.filled_by(plain.size, index => export_row(days.first, index, plain[index], net[index]))
}

// No column could label an estimate, so one would pass for a measurement. It's left out.
fn export_row(first: time.Date, index: Size, plain: PeriodRow, net: NetRow) -> ExportRow {
  // **Cells.** Each has its number as the other tables write it, or else -9999.
  claim result.fc
    == if plain.status is :measured and plain.flux is some(flux) { "{flux}" } else { "-9999" }
  claim result.sc
    == if net.storage is some(found) and -100 <= found <= 100 { "{found}" } else { "-9999" }
  claim result.nee
    == if net.status is :measured and net.net_flux is some(flux) { "{flux}" } else { "-9999" }
  claim result.ustar == if plain.ustar is some(ustar) { "{ustar}" } else { "-9999" }
  claim every cell in [result.fc, result.sc, result.nee, result.ustar] { not cell.is_empty() }
  claim not result.timestamp_start.is_empty() and not result.timestamp_end.is_empty()

  is_sound = net.storage is some(stored) and not storage.is_extreme(stored)
  ExportRow {
    timestamp_start: stamp_of(first, index),
    timestamp_end: stamp_of(first, index + 1),
    fc: if plain.status is :measured { cell_of(plain.flux) } else { absent },
    sc: if is_sound { cell_of(net.storage) } else { absent },
    nee: if net.status is :measured { cell_of(net.net_flux) } else { absent },
    ustar: cell_of(plain.ustar),
  }
}

fn cell_of<T: Shown>(value: T?) -> Text {
  if value is some(number) { "{number}" } else { absent }
}

// As YYYYMMDDHHMM. `index` counts half hours from the midnight that begins `first`.
fn stamp_of(first: time.Date, index: Size) -> Text {
  // The last half hour of 9999 ends on a day that no Date can hold.
  day = match first.plus_days(index / 48) {
    some(date) => "{date.year.zero_pad(4)}{date.month.zero_pad(2)}{date.day.zero_pad(2)}"
    none => "100000101"
  }

  day + time_of_day(index, "")
}
