// Sends the built collector two days' backlog, which is more than its 128 MB can hold. It has to
// keep answering, and after a restart to close the half hours that it has.
import settings
import time
import ./backlogs { Backlog }
import ./collector { ask }

fn main() {
  port = settings.port("PORT") else panic("PORT isn't set")
  backlog = Backlog { port, start: backlogs.six_days_back(), half_hours: 96 }
  first_run = backlog.start_collector(settle: "1h")
  backlog.send(1ms, air => air)
  if backlog.dropped() == 0 or backlog.counts().pending == 0 { panic("memory isn't full") }

  year = "{time.date(backlog.start - 24h * 365)} {time.date(backlog.start)}"
  if ask(port, "EXPORT {year}")[0] != "OK 17568" { panic("a year's export wasn't answered") }
  collector.stop(first_run)

  server = backlog.start_collector(settle: "2s")
  if backlog.settle() == 0 { panic("no half hour was measured") }
  collector.stop(server)
}
