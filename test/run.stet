// Runs the built collector at its largest: the fastest instruments, the widest search for the
// delay, two full marks with 12 heights, and a year's report for several readers at once. It's
// killed partway through the half hour.
//
// This starts in an empty folder, with the program's path in PROGRAM and a free port in PORT.
import exec
import net
import settings
import tasks
import time
import /demo/forest { Weather }
import ./collector { ask, becomes_true }

const options = "--rate 50 --tube-delay 15s --delay-margin 15s --settle 10s"
  + " --profile-heights 1,2,3,4,5,6,7,8,9,10,11,12"

// A busy machine may drop datagrams, so each batch is sent until all of it has been kept.
fn send(port: net.Port, lines: [Text], kept_before: Int) {
  :ok(socket) = Udp.connect("127.0.0.1", port) else panic("there's no socket")
  var kept = kept_before
  for batch in lines.chunks(10_000) {
    kept += batch.size
    var tries = 0
    loop {
      for chunk in batch.chunks(500) {
        if Udp.write(socket, chunk.join("")) is not :sent { panic("a datagram wasn't sent") }
        _ = tasks.sleep(2ms)
      }

      if becomes_true(2s, () => ask(port, "STATUS").has("kept,{kept}")) { break }
      tries += 1
      if tries == 10 { panic("the samples weren't kept") }
    }
  }
}

// These take all 100 places in each of the mark's 600 seconds.
fn full_mark(at: Moment, level: Int) -> List<Text> {
  List.filled_by(60_000, index => {
    "profile {time.format_ms(at - 5m + 10ms * index)} {index % 12 + 1} {level + index % 7 - 3}\n"
  })
}

fn main() {
  port = settings.port("PORT") else panic("PORT isn't set")
  day = time.date(Clock.now() - 48h)
  lines = forest.record(day.start_of_day(), Weather { rate: 50, delay: 27s }).lines()

  first_run = collector.start(port, options)
  send(port, lines[..100_000], 0)
  _ = exec.stop(first_run, :kill, 10s)
  server = collector.start(port, options)
  send(port, lines[100_000..], 100_000)
  send(port, full_mark(day.start_of_day(), 400), lines.size)
  send(port, full_mark(day.start_of_day() + 30m, 420), lines.size + 60_000)

  if not becomes_true(3m, () => ask(port, "NET PERIODS {day}")[2].contains(",measured,")) {
    panic("the half hour wasn't measured")
  }

  row = ask(port, "PERIODS {day}")[2]
  [_, _, _, _, flux, "good", "", "100.0", _, "27000", ..] =
    row.split(',').list() else panic("wrong row: {row}")
  if not (flux.to_float() is some(it) and (it + 20.0).abs() < 0.1) { panic("wrong flux: {row}") }

  net_row = ask(port, "NET PERIODS {day}")[2]
  if not net_row.ends_with(",{flux},5.38,good,,") { panic("wrong storage: {net_row}") }

  exported = ask(port, "EXPORT {day}")[2]
  if not exported.contains("0030,{flux},5.38,") { panic("wrong export: {exported}") }

  year = "{time.date(day.start_of_day() - 24h * 365)} {day}"
  requests = ["PERIODS", "DAYS", "TOTAL", "NET PERIODS", "NET DAYS", "NET TOTAL", "EXPORT"]
  sizes = tasks.map(requests, request => ask(port, "{request} {year}").size - 2)
  if sizes != [366 * 48, 366, 1, 366 * 48, 366, 1, 366 * 48] {
    panic("wrong numbers of rows: {sizes}")
  }

  collector.stop(server)
}
