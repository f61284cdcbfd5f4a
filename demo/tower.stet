// tower --to HOST:PORT
//
// Stands in for a real tower, so that the collector can be tried without waiting for the weather.
import cli
import math { pi }
import net
import random
import settings
import tasks
import time
import ./forest { Weather }

const utc_offset = -4h

// UDP doesn't say when the collector is behind, so this sends at a pace that it can keep up with.
const lines_per_datagram = 100
const pause = 2ms

// Sends the last two whole days over a made-up forest, with some still air, spikes and lost
// packets. Its profile needs --profile-heights 2,10,30,40.
data Options is cli.Cli {
  to: settings.Peer,  // the collector's --samples address
}

type SendFailed {}

SendFailed is Shown {
  fn text(self) -> LogLine { "the collector isn't listening there" }
}

fn main() {
  Options { to } = cli.read<Options>("tower")
  :ok(socket) = Udp.connect(to.host, to.port) else fail SendFailed {}
  today = time.date(Clock.now() + utc_offset).start_of_day()
  var rng = random.new(1)
  var stored = 0.0  // mmol/m²
  send(socket, forest.profile_lines(today - 48h - utc_offset, stored), edit rng)
  for day, midnight in [today - 48h, today - 24h] {
    for index in 0..48 {
      start = midnight - utc_offset + 30m * index
      send(socket, half_hour(start, day, index, edit rng), edit rng)
      stored += 1.8 * storage(day, index)
      send(socket, forest.profile_lines(start + 30m, stored), edit rng)
    }

    Console.line("sent {time.date(midnight)}")
  }
}

fn send(socket: net.Socket, lines: [Text], edit rng: random.Rng) {
  for chunk in lines.chunks(lines_per_datagram) {
    if rng.chance(0.005) { continue }
    if Udp.write(socket, chunk.join("")) is not :sent { fail SendFailed {} }
    _ = tasks.sleep(pause)
  }
}

// In µmol/m²/s. Gas builds up during the calm night, and the morning's wind flushes it out.
table storage(day: Int, index: Int) -> F64 {
  1 | 0..=7   => 6.0
  1 | 15..=22 => -6.0
  _ | _       => 0.0
}

// `index` counts half hours from midnight. The second day has a calm night and an outage.
fn half_hour(start: Moment, day: Int, index: Int, edit rng: random.Rng) -> List<Text> {
  sun = max((pi * (F64(index) - 11.5) / 24.0).sin(), 0.0) * (0.6 + 0.4 * rng.float())
  weather = Weather {
    flux: 7.0 + rng.float() - 40.0 * sun / (sun + 0.6) - storage(day, index),
    friction_velocity: if day == 1 and index < 8 { 0.1 } else { 0.25 + 0.4 * sun },
    direction: 90.0 + 60.0 * rng.float(),
    delay: 4s + 100ms * rng.below(5),
  }

  var air = forest.record(start, weather)
  for edit sample in air.gas {
    if rng.chance(0.0005) { sample.reading += 80.0 }
  }

  if day == 1 and index == 28 { air.gas.truncate(air.gas.size / 2) }
  air.lines()
}
