// Reads a datagram, which has one sample on each line:
//
//     wind TIME U V W TEMPERATURE
//     gas TIME CO2
import time
import ./samples { Arrival, Celsius, Co2, Sample, Speed, Wind }

// A bad value loses only its own sample. A line that isn't a sample loses the whole datagram, which
// may be another protocol's, with text in it that a stranger chose.
pub fn parse(bytes: [u8]) -> List<Arrival> { parse_lines(bytes) else [:refused(:unreadable)] }

fn parse_lines(bytes: [u8]) -> List<Arrival>? {
  var arrivals = List<Arrival>()
  for line in (try bytes.utf8()).lines() {
    if not line.is_blank() { arrivals.push(try parse_line(line)) }
  }

  if arrivals.is_empty() { none } else { arrivals }
}

fn parse_line(line: Str) -> Arrival? {
  match line.words().list() {
    ["wind", stamp, u, v, w, temperature] => {
      at = try parse_time(stamp)
      reading = parse_wind(u, v, w, temperature) else return :refused(:implausible)
      :wind(Sample { at, reading })
    }
    ["gas", stamp, co2] => {
      at = try parse_time(stamp)
      reading = parse_co2(co2) else return :refused(:implausible)
      :gas(Sample { at, reading })
    }
    else => none
  }
}

// Digits past the millisecond are dropped.
fn parse_time(stamp: Str) -> Moment? { time.parse(stamp)?.round_down(1ms) }

fn parse_wind(u: Str, v: Str, w: Str, temperature: Str) -> Wind? {
  Wind {
    u: try Speed.of(try u.to_float()),
    v: try Speed.of(try v.to_float()),
    w: try Speed.of(try w.to_float()),
    temperature: try Celsius.of(try temperature.to_float()),
  }
}

fn parse_co2(text: Str) -> Co2? { Co2.of(try text.to_float()) }
