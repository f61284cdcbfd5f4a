// Answers a request with a table in CSV. A record's fields are its table's columns.
import csv
import ./export_table { export_rows }
import ./net_table { net_rows }
import ./period_table { period_rows }
import ./protocol { Request }
import ./samples { Fate }
import ./site { Site }
import ./state { State }
import ./total_table { day_totals, total }

pub fn answer(state: State, request: Request, now: Moment, site: Site) -> Text {
  match request {
    :status => table_of(status_rows(state))
    :periods(:plain, days) => table_of(period_rows(state, days, now, site))
    :periods(:net, days) => table_of(net_rows(state, days, now, site))
    :days(basis, days) => table_of(day_totals(state, days, basis, now, site))
    :total(basis, days) => table_of([total(state, days, basis, now, site)])
    :export(days) => table_of(export_rows(state, days, now, site))
  }
}

fn table_of<T: csv.Csv>(rows: [T]) -> Text {
  var writer = csv.Writer.for_programs(',', line_ending: :lf)
  writer.write_header<T>()
  for row in rows {
    writer.write_record(row) catch _ { panic("every field fits in a cell") }
  }

  "OK {rows.size}\n{writer.take_text()}"
}

data StatusRow is csv.Csv { name: Text, count: Int }

fn status_rows(state: State) -> List<StatusRow> {
  var rows = Fate.all.map(fate => StatusRow { name: fate.name, count: state.count(fate) })
  rows.push(StatusRow { name: "open_periods", count: state.open.size() })
  rows.push(StatusRow { name: "closed_periods", count: state.closed.size() })
  rows
}
