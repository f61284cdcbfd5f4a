// Helpers that play a researcher: they ask for a table, and read its rows.
import time
import server/scenarios { write_bytes }

// Returns the reply's lines. The connection stays open.
pub fn ask(connection: Str, request: Str) -> List<Text> {
  write_bytes(connection, "{request}\n", 10s).bytes().utf8_lossy().lines().map(line => "{line}")
}

// Each of `counts` is a row of STATUS, such as "kept,1".
pub fn expect_counts(counts: [Str]) {
  status = ask("reader", "STATUS")
  for count in counts { expect status.has(count) }
}

pub data Row { columns: List<Text>, cells: List<Text> }

pub fn Row.cell(self, column: Str) -> Text {
  @cells[@columns.find_where(name => name == column) else panic("there's no such column")]
}

// The first two cells of any report's row have its dates and times. These are the rest.
pub fn Row.values(self) -> Text { @cells[2..].join(",") }

pub fn rows_of(request: Str, connection: Str = "reader") -> List<Row> {
  lines = ask(connection, request).map(line => line.split(',').map(cell => "{cell}"))
  lines[2..].map(cells => Row { columns: lines[1], cells })
}

// The row for the half hour from `start`, in PERIODS, NET PERIODS or EXPORT. For a total, it's the
// row for that half hour's day. The site has to be in the default time zone.
pub fn row_in(report: Str, start: Moment, connection: Str = "reader") -> Row {
  local = start - 4h
  date = time.date(local)
  rows = rows_of("{report} {date}", connection)
  row = rows[if rows.size == 1 { 0 } else { (local - date.start_of_day()).seconds() / 1800 }]
  match row.columns[0] {
    "date" => expect row.cells[..2] == ["{date}", time.format_ms(local)[11..16]]
    "first" => expect row.cells[..2] == ["{date}", "{date}"]
    else => {}
  }

  row
}
