// Corrects for a tilted wind sensor, by the usual double rotation. Over half an hour the air goes
// neither up nor down, so any mean updraft is really the sensor leaning into the wind.
import ./samples { Sample, Wind }
import ./statistics { covariance, deviation, mean }

// A direction of length 1, in the sensor's own axes.
pub type Axis { u: F64, v: F64, w: F64 }

// `along` follows the mean wind, and `tilt` is in degrees.
pub data Axes { along: Axis, across: Axis, up: Axis, tilt: F64 }

pub fn Axis.speed(self, wind: Wind) -> F64 { @u * wind.u + @v * wind.v + @w * wind.w }

pub fn fit(wind: [Sample<Wind>]) -> Axes {
  require not wind.is_empty()

  u = mean(wind, sample => sample.reading.u)
  v = mean(wind, sample => sample.reading.v)
  w = mean(wind, sample => sample.reading.w)
  yaw = v.atan2(u)
  pitch = w.atan2(u.hypot(v))
  Axes {
    along: Axis { u: yaw.cos() * pitch.cos(), v: yaw.sin() * pitch.cos(), w: pitch.sin() },
    across: Axis { u: -yaw.sin(), v: yaw.cos(), w: 0.0 },
    up: Axis { u: -yaw.cos() * pitch.sin(), v: -yaw.sin() * pitch.sin(), w: pitch.cos() },
    tilt: pitch.to_degrees(),
  }
}

// The length of the mean (u, v), in m/s. Gusts that go back and forth add nothing to it.
pub fn mean_wind(wind: [Sample<Wind>]) -> F64 {
  require not wind.is_empty()

  mean(wind, sample => sample.reading.u).hypot(mean(wind, sample => sample.reading.v))
}

// Returns u*, in m/s, which says how strongly gusts stir the air down into the canopy.
pub fn Axes.friction_velocity(self, wind: [Sample<Wind>]) -> F64 {
  require not wind.is_empty()

  along = covariance(wind, it => @along.speed(it.reading), it => @up.speed(it.reading))
  across = covariance(wind, it => @across.speed(it.reading), it => @up.speed(it.reading))
  along.hypot(across).sqrt()
}

// The same along the mean wind alone. A sensor that leans across the wind takes sideways gusts for
// updrafts, and the friction that those seem to have is left out here.
pub fn Axes.friction_along(self, wind: [Sample<Wind>]) -> F64 {
  require not wind.is_empty()

  covariance(wind, it => @along.speed(it.reading), it => @up.speed(it.reading)).abs().sqrt()
}

// The standard deviation of the sensor's own w, in m/s, with no correction for its tilt.
pub fn felt_updrafts(wind: [Sample<Wind>]) -> F64 {
  require not wind.is_empty()

  deviation(wind, sample => sample.reading.w)
}
