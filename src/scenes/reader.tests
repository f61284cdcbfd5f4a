// Helpers that play a researcher: they ask for a table, and read its rows.
import time
import server/scenarios { write_bytes }
import ./tower { past_day }

// Returns the reply's lines. The connection stays open.
pub fn ask(connection: Str, request: Str) -> List<Text> {
  write_bytes(connection, "{request}\n", 10s).bytes().utf8_lossy().lines().map(line => "{line}")
}

// The cells of the row for the half hour from noon.
pub fn noon_row(connection: Str = "reader") -> List<Text> {
  ask(connection, "PERIODS {past_day()}")[26].split(',').map(cell => "{cell}")
}

// The rows of PERIODS for noon and of DAYS, each without its dates.
pub fn noon_and_total(date: time.Date) -> List<Text> {
  [
    ask("reader", "PERIODS {date}")[26].trim_prefix("{date},12:00,"),
    ask("reader", "DAYS {date}")[2].trim_prefix("{date},{date},"),
  ]
}

// The row of NET PERIODS for the half hour from `start`, from its status on.
pub fn net_row(start: Moment, connection: Str = "reader") -> Text {
  local = time.format_ms(start - 4h)
  prefix = "{local[..10]},{local[11..16]},"
  rows = ask(connection, "NET PERIODS {local[..10]}").filter(row => row.starts_with(prefix))
  rows[0].trim_prefix(prefix)
}

// The first row of a reply, from its label on.
pub fn total_for(request: Str) -> Text {
  ask("reader", request)[2].split(',').list()[2..].join(",")
}

// The row of EXPORT for the half hour from noon, after its stamps.
pub fn exported(connection: Str = "reader") -> Text {
  ask(connection, "EXPORT {past_day()}")[26].split(',').list()[2..].join(",")
}

pub fn count_in(status: [Text], name: Str) -> Int {
  row = status.first_where(row => row.starts_with("{name},")) else panic("there's no such row")
  row.trim_prefix("{name},").to_int() else panic("that isn't a count")
}
