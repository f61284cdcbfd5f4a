// Helpers that play the tower: they make up its lines, and send them.
import time
import server/scenarios { wait, write_bytes }
import /demo/forest { Weather }
import ../history { levels_a, levels_b }
import ../samples { Co2 }
import ../waves

// A day that's over, and recent enough to send samples for.
pub fn past_day() -> time.Date { time.date(Clock.now() - 72h) }

// That day's noon, in the default time zone.
pub fn noon() -> Moment { past_day().start_of_day() + 16h }

pub fn gas_line(at: Moment) -> Text { "gas {time.format_ms(at)} 400\n" }

// The made-up forest's half hour, at one sample a second.
pub fn recorded_lines(start: Moment, weather: Weather = Weather {}) -> List<Text> {
  forest.record(start, Weather { ..weather, rate: 1 }).lines()
}

pub fn breeze(start: Moment, rate: Int = 10) -> List<Text> {
  waves.record(start, waves.breeze, rate).lines()
}

pub fn reading(at: Moment, height: Str, co2: F64) -> Text {
  "profile {time.format_ms(at)} {height} {co2}\n"
}

pub fn profile(at: Moment, levels: [Co2], heights: [Str] = ["2", "10", "30", "40"]) -> List<Text> {
  List.filled_by(heights.size, index => reading(at, heights[index], levels[index]))
}

pub fn breeze_from_a_to_b() -> List<Text> {
  breeze(noon()) + profile(noon(), levels_a) + profile(noon() + 30m, levels_b)
}

// These are the net rows for levels that go from A to B, with a breeze and with no samples.
pub const breeze_row = "measured,0.5926,-27.41,-20.80,-6.61,good,,"
pub const storage_row = "missing,,,,-6.61,,no_samples,"

pub fn send_datagram(text: Str, sender: Str = "tower") {
  expect write_bytes(sender, text, 1ms).bytes().is_empty()
}

pub fn send_lines(lines: [Text], sender: Str = "tower") {
  for chunk in lines.chunks(600) { send_datagram(chunk.join(""), sender) }
}

pub fn send_and_settle(lines: [Text]) {
  send_lines(lines)
  wait(10s)
}
