// What the instruments measure. The ranges are wider than any weather, so a value outside them is
// an instrument's error code or a fault.
import ./inlets { Height }

pub type Speed = F64 where -100.0 <= it <= 100.0  // m/s
pub type Celsius = F64 where -60.0 <= it <= 70.0
pub type Co2 = F64 where 100.0 <= it <= 5000.0  // µmol per mole of dry air

// The speeds are along the sensor's own axes, of which `w` points roughly up.
pub data Wind { u: Speed, v: Speed, w: Speed, temperature: Celsius }

// The gas at one of the profile's inlets.
pub data Level { height: Height, co2: Co2 }

// `at` is by the instrument's clock. When a packet arrives says nothing about when it was measured.
pub data Sample<T> { at: Moment, reading: T }

pub spec fn is_in_order<T: Plain>(all: [Sample<T>]) -> Bool {
  every j in 0..all.size {
    every i in 0..j { all[i].at < all[j].at }
  }
}

// What became of a sample, or of a whole datagram.
pub type Fate =
  | kept
  | repeated     // There's already a sample from this instrument at this time and height.
  | implausible  // A value is out of range, or isn't a number.
  | crowded      // Its second already has more samples than any instrument sends.
  | late         // Its half hour or its mark is already closed.
  | too_old
  | in_future
  | unreadable     // The datagram has a line that isn't a sample.
  | unsigned       // The datagram wasn't signed with the tower's key.
  | between_marks  // It's a profile reading that no mark can use.
  | dropped        // There was no room for it.

pub type Refusal = Fate where it is not :kept

pub type Arrival = wind(Sample<Wind>) | gas(Sample<Co2>) | profile(Sample<Level>) | refused(Refusal)
