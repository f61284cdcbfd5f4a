// Sends backlogs of several shapes to a collector with 128 MB, again and again until none of one is
// dropped. Each has to end with every half hour measured. This takes about ten minutes:
//
//     stet build && stet build slow/backlog.stet -o tmp/backlog
//     cd "$(mktemp -d)" && PROGRAM="$OLDPWD/tmp/main" PORT=7000 "$OLDPWD/tmp/backlog"
import io
import settings
import /demo/forest { Recording }
import /test/backlogs { Backlog }
import /test/collector

// That's about 75,000 lines a second.
const pause = 4ms

type Order = together | wind_first | gas_first

fn send(backlog: Backlog, order: Order) {
  if order is :wind_first { backlog.send(pause, air => Recording { ..air, gas: [] }) }
  if order is :gas_first { backlog.send(pause, air => Recording { ..air, wind: [] }) }
  backlog.send(pause, air => air)
}

fn send_until_measured(backlog: Backlog, order: Order) {
  // Nothing closes during the first round, so that it fills the memory.
  first_run = backlog.start_collector(settle: "1h")
  send(backlog, order)
  var dropped = backlog.dropped()
  if dropped == 0 or backlog.counts().pending == 0 { panic("memory isn't full") }
  collector.stop(first_run)

  server = backlog.start_collector(settle: "10s")
  var measured = 0
  loop {
    (measured_before, dropped_before) = (measured, dropped)
    measured = backlog.settle()
    Console.line("{order} at {backlog.rate} a second: {measured} measured, {dropped} dropped")
    if measured == measured_before { panic("no more half hours were measured") }
    send(backlog, :together)
    dropped = backlog.dropped()
    if dropped == dropped_before { break }
  }

  if backlog.settle() != backlog.half_hours { panic("some half hours weren't measured") }
  collector.stop(server)
  io.remove_tree("data")
}

fn main() {
  port = settings.port("PORT") else panic("PORT isn't set")
  three_days = Backlog { port, start: backlogs.six_days_back(), half_hours: 144 }
  for order in Order.all { send_until_measured(three_days, order) }

  // These are the fullest half hours that it takes, so closing one needs the most memory.
  send_until_measured(Backlog { ..three_days, half_hours: 10, rate: 100 }, :together)
}
