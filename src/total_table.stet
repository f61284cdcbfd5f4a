// The rows of DAYS and TOTAL, plain and net.
part proofs/total_table

import ./columns { Status, Summary, counts_as }
import ./entries { Part, Uptake }
import ./filling { Basis }
import ./net_entries
import ./net_table { net_rows }
import ./period_table { period_rows }
import ./protocol { Days }
import ./site { Site }
import ./state { State }
import ./totals { Total }

pub fn day_totals(state: State, days: Days, basis: Basis, now: Moment, site: Site) -> List<Total> {
  claim result.size == days.dates().size
  claim every index, date in days.dates() {
    result[index] == total(state, Days { first: date, last: date }, basis, now, site)
  }

  days.dates().map(date => total(state, Days { first: date, last: date }, basis, now, site))
}

pub fn total(state: State, days: Days, basis: Basis, now: Moment, site: Site) -> Total {
  claim result.first == days.first and result.last == days.last

  // **Totals.** Each column is what a researcher gets by adding up PERIODS, or NET PERIODS, for the
  // same dates.
  claim if basis is :plain and period_rows(state, days, now, site) returns rows {
    is_sum_of(result, rows.map(row => row.summary()))
  }

  claim if basis is :net and net_rows(state, days, now, site) returns rows {
    is_sum_of(result, rows.map(row => row.summary()))
  }

  all = match basis {
    :plain => entries.of_days(state, days, now, site).map(entry => entry.part())
    :net => net_entries.of_days(state, days, now, site).map(entry => entry.part())
  }

  proof if basis is :plain and period_rows(state, days, now, site) returns rows {
    rows_add_up_as_parts(rows.map(row => row.summary()), all)
  }

  proof if basis is :net and net_rows(state, days, now, site) returns rows {
    rows_add_up_as_parts(rows.map(row => row.summary()), all)
  }

  totals.add_up(days, all)
}

spec fn is_sum_of(sum: Total, rows: [Summary]) -> Bool {
  sum.measured == rows.count(row => row.status is :measured)
    and sum.poor == rows.count(row => row.grade is some(:poor))
    and sum.filled == rows.count(row => row.status is :filled)
    and sum.missing == rows.count(row => row.status is :missing)
    and sum.pending == rows.count(row => row.status is :pending)
    and sum.measured_uptake == rows.sum(row => uptake_if(row, :measured))
    and sum.filled_uptake == rows.sum(row => uptake_if(row, :filled))
    and (sum.label is :measured) == (every row in rows { row.status is :measured })
    and (sum.uptake is none) == (any row in rows { row.uptake is none })
    and if sum.uptake is some(uptake) { uptake == rows.sum(row => row.uptake else 0) }
}

spec fn uptake_if(row: Summary, wanted: Status) -> Uptake {
  if row.status == wanted { row.uptake else 0 } else { 0 }
}
