// Helpers that make up one sample or reading, as it would arrive.
import ./inlets { Height }
import ./samples { Arrival, Co2, Level, Sample, Wind }

pub fn wind_at(at: Moment) -> Arrival {
  :wind(Sample { at, reading: Wind { u: 3.0, v: 0.0, w: 0.0, temperature: 27.0 } })
}

pub fn gas_at(at: Moment, reading: Co2 = 400.0) -> Arrival { :gas(Sample { at, reading }) }

pub fn reading_at(at: Moment, height: Height = 2, co2: Co2 = 400.0) -> Arrival {
  :profile(Sample { at, reading: Level { height, co2 } })
}
