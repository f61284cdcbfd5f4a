// What the scripts need to send a backlog to a collector that has only 128 MB of memory.
import exec
import net
import tasks
import time
import /demo/forest { Recording, Weather }
import ./collector { ask, becomes_true }

pub data Backlog { port: net.Port, start: Moment, half_hours: Int, rate: Int = 10 }

// The counts in a reply to TOTAL.
pub data Counts { measured: Int, pending: Int }

pub fn six_days_back() -> Moment { time.date(Clock.now() - 24h * 6).start_of_day() }

pub fn Backlog.start_collector(self, settle: Str, memory: Setting = "128M") -> exec.Child {
  limit = exec.EnvVar { name: "STET_MEMORY", value: memory }
  collector.start(@port, "--rate {min(@rate, 50)} --settle {settle}", [limit])
}

// Sends the `part` of each half hour in turn, in datagrams of 400 lines with a `pause` after each.
pub fn Backlog.send(self, pause: Duration, part: fn(Recording) -> Recording) {
  :ok(socket) = Udp.connect("127.0.0.1", @port) else panic("there's no socket")
  for index in 0..@half_hours {
    air = forest.record(@start + 30m * index, Weather { rate: @rate })
    for chunk in part(air).lines().chunks(400) {
      if Udp.write(socket, chunk.join("")) is not :sent { panic("the collector has ended") }
      _ = tasks.sleep(pause)
    }
  }

  _ = tasks.sleep(2s)
}

pub fn Backlog.counts(self) -> Counts {
  reply = ask(@port, "TOTAL {time.date(@start)} {time.date(@start + 30m * (@half_hours - 1))}")
  ["OK 1", _, row] = reply else panic("TOTAL wasn't answered: {reply}")
  cells = row.split(',').map(cell => cell.to_int())
  [.., some(measured), _, _, _, some(pending)] = cells else panic("wrong total: {row}")
  Counts { measured, pending }
}

// Returns how many half hours are measured, once none is pending.
pub fn Backlog.settle(self) -> Int {
  if not becomes_true(5m, () => @counts().pending == 0) { panic("half hours aren't closing") }
  @counts().measured
}

pub fn Backlog.dropped(self) -> Int {
  counts = ask(@port, "STATUS").filter_map(row => row.strip_prefix("dropped,")?.to_int())
  counts.first() else panic("STATUS wasn't answered")
}
