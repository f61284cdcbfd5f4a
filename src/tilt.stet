// Corrects for a tilted wind sensor, by the usual double rotation. Over half an hour the air goes
// neither up nor down, so any mean updraft is really the sensor leaning into the wind.
import ./samples { Sample, Wind }
import ./statistics { mean }

// A direction of length 1, in the sensor's own axes.
pub type Axis { u: F64, v: F64, w: F64 }

// `along` follows the mean wind, and `tilt` is in degrees.
pub data Axes { along: Axis, across: Axis, up: Axis, tilt: F64 }

pub fn Axis.speed(self, wind: Wind) -> F64 { @u * wind.u + @v * wind.v + @w * wind.w }

pub fn fit(wind: [Sample<Wind>]) -> Axes {
  require not wind.is_empty()

  u = mean(wind, sample => sample.reading.u)
  v = mean(wind, sample => sample.reading.v)
  w = mean(wind, sample => sample.reading.w)
  yaw = v.atan2(u)
  pitch = w.atan2(u.hypot(v))
  Axes {
    along: Axis { u: yaw.cos() * pitch.cos(), v: yaw.sin() * pitch.cos(), w: pitch.sin() },
    across: Axis { u: -yaw.sin(), v: yaw.cos(), w: 0.0 },
    up: Axis { u: -yaw.cos() * pitch.sin(), v: -yaw.sin() * pitch.sin(), w: pitch.cos() },
    tilt: pitch.to_degrees(),
  }
}
