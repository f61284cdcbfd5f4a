// Makes up what a tower would record over a forest whose exchange is known. The tests and the demo
// use it. It shares no calculation with the collector.
import random
import time
import /src/samples { Celsius, Co2, Sample, Speed, Wind }

// A mole of air at 100 kPa and 27 °C fills 24.96 liters.
const moles_per_cubic_meter = 1000.0 / 24.96

const updraft_deviation = 0.6  // m/s

pub data Weather {
  flux: F64 = -20.0,             // µmol/m²/s, upward
  friction_velocity: F64 = 0.5,  // m/s
  tilt: F64 = 4.0,               // degrees that the sensor leans into the wind
  direction: F64 = 120.0,        // degrees from the sensor's u axis to the wind
  delay: Duration = 4s,
  rate: Int = 10,  // samples a second
}

pub data Recording { wind: List<Sample<Wind>>, gas: List<Sample<Co2>> }

// Records the half hour that begins at `start`.
pub fn record(start: Moment, weather: Weather) -> Recording {
  var rng = random.new(start.ms()), wind = List<Sample<Wind>>(), gas = List<Sample<Co2>>()
  drag = weather.friction_velocity.powi(2) / updraft_deviation
  co2_swing = weather.flux / moles_per_cubic_meter / updraft_deviation
  for index, eddy in eddies(edit rng, 1800 * weather.rate, weather.rate) {
    at = start + Duration.from_ms(1000 * index / weather.rate)
    along = 3.0 - drag * eddy + 0.1 * rng.normal()
    across = 0.3 * rng.normal()
    temperature = 27.0 + 0.2 * eddy
    reading = as_sensed(weather, along, across, updraft_deviation * eddy, temperature)
    wind.push(Sample { at, reading })
    co2 = Co2(410.0 + co2_swing * eddy + 0.05 * rng.normal())
    gas.push(Sample { at: at + weather.delay, reading: co2 })
  }

  Recording { wind, gas }
}

// Updrafts and downdrafts that last a second or two, with a mean of 0 and a variance of 1.
fn eddies(edit rng: random.Rng, count: Int, rate: Int) -> List<F64> {
  memory = (-1.0 / (1.5 * F64(rate))).exp()
  var levels = List<F64>(), level = 0.0
  for _ in 0..count {
    level = memory * level + rng.normal()
    levels.push(level)
  }

  mean = levels.sum() / F64(count)
  deviation = (levels.sum(it => (it - mean).powi(2)) / F64(count)).sqrt()
  levels.map(it => (it - mean) / deviation)
}

fn as_sensed(weather: Weather, along: F64, across: F64, up: F64, temperature: F64) -> Wind {
  (tilt, direction) = (weather.tilt.to_radians(), weather.direction.to_radians())
  level = along * tilt.cos() - up * tilt.sin()
  Wind {
    u: Speed(level * direction.cos() - across * direction.sin()),
    v: Speed(level * direction.sin() + across * direction.cos()),
    w: Speed(along * tilt.sin() + up * tilt.cos()),
    temperature: Celsius(temperature),
  }
}

// The lines that a logger would send.
pub fn Recording.lines(self) -> List<Text> {
  @wind.map(sample => {
    Wind { u, v, w, temperature } = sample.reading
    values = [u, v, w, temperature].map(value => value.to_fixed(3))
    "wind {time.format_ms(sample.at)} {values.join(" ")}\n"
  }) + @gas.map(sample => "gas {time.format_ms(sample.at)} {sample.reading.to_fixed(3)}\n")
}
