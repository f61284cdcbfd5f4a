// Makes up what a tower would record over a forest whose exchange is known. The tests and the demo
// use it. It shares no calculation with the collector.
import random
import time
import /src/samples { Celsius, Co2, Sample, Speed, Wind }

// A mole of air at 100 kPa and 27 °C fills 24.96 liters.
const moles_per_cubic_meter = 1000.0 / 24.96

const updraft_deviation = 0.6  // m/s

pub data Weather {
  flux: F64 = -20.0,             // µmol/m²/s, upward
  friction_velocity: F64 = 0.5,  // m/s
  tilt: F64 = 4.0,               // degrees that the sensor leans into the wind
  direction: F64 = 120.0,        // degrees from the sensor's u axis to the wind
  delay: Duration = 4s,
  rate: Int = 10,  // samples a second

  // With these defaults the forest is kinder than a real one. They don't change its exchange.
  correlation: F64 = 1.0,  // of updrafts with the gas, apart from its drift, and with the gusts
  drift: F64 = 0.0,        // µmol/mol that the gas rises by over the half hour
  jitter: Duration = 0s,   // how far a stamp may be from when its sample was read
  eddy_life: F64 = 1.5,    // seconds that an updraft or a downdraft lasts
}

pub data Recording { wind: List<Sample<Wind>>, gas: List<Sample<Co2>> }

// Records the half hour that begins at `start`.
pub fn record(start: Moment, weather: Weather) -> Recording {
  var rng = random.new(start.ms()), wind = List<Sample<Wind>>(), gas = List<Sample<Co2>>()
  drag = weather.friction_velocity.powi(2) / updraft_deviation
  co2_swing = weather.flux / moles_per_cubic_meter / updraft_deviation
  count = 1800 * weather.rate

  // The updrafts have no trend, so the gas's drift adds nothing to the exchange.
  ramp = List.filled_by(count, index => F64(index) / F64(count) - 0.5)
  updrafts = standardized(unrelated_to(standardized(ramp), eddies(edit rng, count, weather)))

  // These have their own numbers, so that they leave the rest of a recording as it is.
  var rough = random.new(start.ms() + 1)
  stray_share = (weather.correlation.powi(-2) - 1.0).sqrt()
  stray_gusts = unrelated_to(updrafts, eddies(edit rough, count, weather))
  stray_gas = unrelated_to(updrafts, eddies(edit rough, count, weather))

  for index, eddy in updrafts {
    at = start + Duration.from_ms(1000 * index / weather.rate)
    along = 3.0 - drag * (eddy + stray_share * stray_gusts[index]) + 0.1 * rng.normal()
    across = 0.3 * rng.normal()
    temperature = 27.0 + 0.2 * eddy
    reading = as_sensed(weather, along, across, updraft_deviation * eddy, temperature)
    wind.push(Sample { at: jittered(edit rough, at, weather.jitter), reading })

    level = 410.0 + weather.drift * ramp[index]
    co2 = Co2(level + co2_swing * (eddy + stray_share * stray_gas[index]) + 0.05 * rng.normal())
    gas.push(Sample { at: jittered(edit rough, at + weather.delay, weather.jitter), reading: co2 })
  }

  Recording { wind, gas }
}

// Updrafts and downdrafts, with a mean of 0 and a variance of 1.
fn eddies(edit rng: random.Rng, count: Int, weather: Weather) -> List<F64> {
  memory = (-1.0 / (weather.eddy_life * F64(weather.rate))).exp()
  var levels = List<F64>(), level = 0.0
  for _ in 0..count {
    level = memory * level + rng.normal()
    levels.push(level)
  }

  standardized(levels)
}

fn standardized(levels: [F64]) -> List<F64> {
  mean = levels.sum() / F64(levels.size)
  deviation = (levels.sum(it => (it - mean).powi(2)) / F64(levels.size)).sqrt()
  levels.map(it => (it - mean) / deviation)
}

// Takes out whatever goes with `others` by chance. Those have a mean of 0 and a variance of 1.
fn unrelated_to(others: [F64], levels: [F64]) -> List<F64> {
  count = levels.size
  share = List.filled_by(count, index => levels[index] * others[index]).sum() / F64(count)
  List.filled_by(count, index => levels[index] - share * others[index])
}

fn jittered(edit rng: random.Rng, at: Moment, jitter: Duration) -> Moment {
  at - jitter + 1ms * rng.below(2 * jitter.ms() + 1)
}

pub fn as_sensed(weather: Weather, along: F64, across: F64, up: F64, temperature: F64) -> Wind {
  (tilt, direction) = (weather.tilt.to_radians(), weather.direction.to_radians())
  level = along * tilt.cos() - up * tilt.sin()
  Wind {
    u: Speed(level * direction.cos() - across * direction.sin()),
    v: Speed(level * direction.sin() + across * direction.cos()),
    w: Speed(along * tilt.sin() + up * tilt.cos()),
    temperature: Celsius(temperature),
  }
}

// The lines that a logger would send.
pub fn Recording.lines(self) -> List<Text> {
  @wind.map(sample => {
    Wind { u, v, w, temperature } = sample.reading
    values = [u, v, w, temperature].map(value => value.to_fixed(3))
    "wind {time.format_ms(sample.at)} {values.join(" ")}\n"
  }) + @gas.map(sample => "gas {time.format_ms(sample.at)} {sample.reading.to_fixed(3)}\n")
}

// Each inlet's height, and how much the gas there rises for each mmol/m² under the canopy. Most of
// it stays near the ground. By their layers' depths these shares come to 1 mmol/m², at 25 °C.
const inlets = [(2, 2.0), (10, 0.7), (30, 0.17), (40, 0.088)]

// The lines that a profile's logger would send in the ten minutes around a mark, from one inlet
// after another. `stored` is the gas that has built up by then, in mmol/m².
pub fn profile_lines(mark: Moment, stored: F64) -> List<Text> {
  var rng = random.new(mark.ms())
  List.filled_by(600, second => {
    (height, share) = inlets[second % inlets.size]
    co2 = 410.0 + share * stored + 0.05 * rng.normal()
    "profile {time.format_ms(mark - 5m + 1s * second)} {height} {co2.to_fixed(3)}\n"
  })
}
