// Reads a datagram, which has one sample on each line:
//
//     wind TIME U V W TEMPERATURE
//     gas TIME CO2
//     profile TIME HEIGHT CO2
import time
import ./inlets { Height }
import ./samples { Arrival, Celsius, Co2, Level, Sample, Speed, Wind }

// A bad value loses only its own sample. A line that isn't a sample loses the whole datagram, which
// may be another protocol's, with text in it that a stranger chose. `heights` are the site's.
pub fn parse(bytes: [u8], heights: [Height] = []) -> List<Arrival> {
  parse_lines(bytes, heights) else [:refused(:unreadable)]
}

fn parse_lines(bytes: [u8], heights: [Height]) -> List<Arrival>? {
  var arrivals = List<Arrival>()
  for line in (try bytes.utf8()).lines() {
    if not line.is_blank() { arrivals.push(try parse_line(line, heights)) }
  }

  if arrivals.is_empty() { none } else { arrivals }
}

fn parse_line(line: Str, heights: [Height]) -> Arrival? {
  match line.words().list() {
    ["wind", stamp, u, v, w, temperature] => {
      at = try parse_time(stamp)
      reading = parse_wind(u, v, w, temperature) else return :refused(:implausible)
      :wind(Sample { at, reading })
    }
    ["gas", stamp, co2] => {
      at = try parse_time(stamp)
      reading = parse_co2(co2) else return :refused(:implausible)
      :gas(Sample { at, reading })
    }
    ["profile", stamp, height, co2] => {
      at = try parse_time(stamp)
      reading = parse_level(height, co2, heights) else return :refused(:implausible)
      :profile(Sample { at, reading })
    }
    else => none
  }
}

// Digits past the millisecond are dropped.
fn parse_time(stamp: Str) -> Moment? { time.parse(stamp)?.round_down(1ms) }

fn parse_wind(u: Str, v: Str, w: Str, temperature: Str) -> Wind? {
  Wind {
    u: try Speed.of(try u.to_float()),
    v: try Speed.of(try v.to_float()),
    w: try Speed.of(try w.to_float()),
    temperature: try Celsius.of(try temperature.to_float()),
  }
}

fn parse_co2(text: Str) -> Co2? { Co2.of(try text.to_float()) }

fn parse_level(height: Str, co2: Str, heights: [Height]) -> Level? {
  level = Level { height: try inlets.parse_height(height), co2: try parse_co2(co2) }
  if heights.has(level.height) { level } else { none }
}
