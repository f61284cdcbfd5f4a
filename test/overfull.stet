// An older release let a backlog fill three quarters of 128 MB, which is as far as the runtime lets
// requests and closing go. A collector with more memory makes such a folder here. With 128 MB
// again, it has to answer, count what it drops, and close half hours.
import settings
import ./backlogs { Backlog }
import ./collector { becomes_true }

fn main() {
  port = settings.port("PORT") else panic("PORT isn't set")
  backlog = Backlog { port, start: backlogs.six_days_back(), half_hours: 90 }
  first_run = backlog.start_collector(settle: "1h", memory: "184M")
  backlog.send(1ms, air => air)
  dropped = backlog.dropped()
  if dropped == 0 { panic("memory isn't full") }
  collector.stop(first_run)

  second_run = backlog.start_collector(settle: "1h")
  Backlog { ..backlog, start: backlog.start + 48h, half_hours: 1 }.send(1ms, air => air)
  if backlog.dropped() == dropped or backlog.counts().pending == 0 { panic("nothing was dropped") }
  collector.stop(second_run)

  server = backlog.start_collector(settle: "2s")
  if not becomes_true(1m, () => backlog.counts().measured >= 5) { panic("nothing was measured") }
  collector.stop(server)
}
