// The rows of NET PERIODS, which has one for each half hour.
import csv
import time
import ./columns { Status, Summary, counts_as, time_of_day }
import ./entries { Uptake }
import ./filling { Estimate }
import ./net_entries { NetEntry }
import ./outcomes { Flux }
import ./period_table { period_row }
import ./protocol { Days }
import ./quality { Grade }
import ./site { Site }
import ./state { State }
import ./storage { Storage }

pub data NetRow is csv.Csv {
  date: time.Date,
  start: Text,
  status: Status,
  uptake: Uptake? = none,
  net_flux: Flux? = none,
  flux: Flux? = none,
  storage: Storage? = none,
  grade: Grade? = none,
  notes: Text = "",
  days_used: Size? = none,
}

pub spec fn NetRow.summary(self) -> Summary {
  Summary { status: @status, uptake: @uptake, grade: @grade }
}

pub fn net_rows(state: State, days: Days, now: Moment, site: Site) -> List<NetRow> {
  spec all = net_entries.of_days(state, days, now, site)

  claim result.size == all.size
  claim every index, row in result { shows_net(row, all[index]) }
  claim every index, row in result { time.days_between(days.first, row.date) == index / 48 }

  // **Net flux.** A measured row shows both of its parts, and they add up to it.
  claim every row in result {
    if row.status is :measured {
      row.flux is some(flux) and row.storage is some(stored) and row.net_flux == flux + stored
    }
  }

  dates = days.dates()
  var rows = List<NetRow>()
  for index, entry in net_entries.of_days(state, days, now, site) {
    rows.push(net_row(dates[index / 48], time_of_day(index, ":"), entry))
  }

  rows
}

// Whether a row has its entry's label and numbers.
spec fn shows_net(row: NetRow, entry: NetEntry) -> Bool {
  counts_as(row.summary(), entry.part())
    and row.storage == entry.storage
    and (if entry.plain is :measured(own) {
      row.flux == own.findings.flux
    } else {
      row.flux is none
    })
    and match entry.value {
      :measured(net_flux) => row.net_flux == net_flux
      :filled(estimate) => row.net_flux == estimate.flux
      :missing | :pending => row.net_flux is none
    }
}

fn net_row(date: time.Date, start: Str, entry: NetEntry) -> NetRow {
  claim shows_net(result, entry) and result.date == date

  plain = period_row(date, start, entry.plain)
  row = NetRow {
    date,
    start,
    status: :missing,
    flux: if plain.status is :measured { plain.flux } else { none },
    storage: entry.storage,
    grade: plain.grade,
    notes: with_storage_note(plain.notes, entry.storage),
  }

  match entry.value {
    :measured(net_flux) => NetRow {
      ..row,
      status: :measured,
      uptake: entries.uptake_of(net_flux),
      net_flux,
    }
    :filled(Estimate { flux, days_used }) => NetRow {
      ..row,
      status: :filled,
      uptake: entries.uptake_of(flux),
      net_flux: flux,
      days_used,
    }
    :missing => row
    :pending => NetRow { ..row, status: :pending, notes: "" }
  }
}

fn with_storage_note(notes: Str, found: Storage?) -> Text {
  note = match found {
    none => "no_storage"
    some(stored) if storage.is_extreme(stored) => "extreme_storage"
    some(_) => return notes
  }

  if notes.is_empty() { note } else { "{notes} {note}" }
}
