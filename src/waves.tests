// Helpers that make up a half hour from two sine waves, with no noise, so that its row is exact.
import math { tau }
import /demo/forest { Recording }
import ./samples { Celsius, Co2, Sample, Speed, Wind }

// `a` is a wave of 20 s, which the gas follows 4 s later, and `b` is one of 12 s.
pub fn breeze(a: F64, b: F64) -> Wind { wind_of(3.0 - a / 2.0 + b, b / 2.0, 0.25 + a) }

pub fn calm(a: F64, b: F64) -> Wind { wind_of(0.8 - a / 10.0, b / 10.0, a / 10.0) }

// The air goes to and fro, and its slight updrafts have nothing to do with that.
pub fn wandering(a: F64, b: F64) -> Wind { wind_of(0.05 + b / 2.0, b / 10.0, 0.03 + a / 20.0) }

pub fn wind_of(u: F64, v: F64, w: F64) -> Wind {
  Wind { u: Speed(u), v: Speed(v), w: Speed(w), temperature: Celsius(27.0) }
}

// What a sensor sends if it leans across its u axis.
pub fn leaning_sideways(wind: Wind, degrees: F64) -> Wind {
  (cos, sin) = (degrees.to_radians().cos(), degrees.to_radians().sin())
  wind_of(wind.u, wind.v * cos - wind.w * sin, wind.v * sin + wind.w * cos)
}

pub fn record(start: Moment, wind: fn(F64, F64) -> Wind, rate: Int = 10) -> Recording {
  record_with_gas(start, wind, (a, _) => 410.0 - a, rate)
}

pub fn record_with_gas(
  start: Moment,
  wind: fn(F64, F64) -> Wind,
  gas: fn(F64, F64) -> F64,
  rate: Int = 10,
) -> Recording {
  var air = Recording { wind: [], gas: [] }
  for index in 0..1800 * rate {
    at = start + 1s * index / rate
    t = F64(index) / F64(rate)
    (a, b) = ((tau * t / 20.0).sin(), (tau * t / 12.0).sin())
    air.wind.push(Sample { at, reading: wind(a, b) })
    air.gas.push(Sample { at: at + 4s, reading: Co2(gas(a, b)) })
  }

  air
}
