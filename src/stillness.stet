// Measures how well the air is stirred, in three ways. It's still if any of them is too little.
import ./outcomes { Velocity }
import ./samples { Sample, Wind }
import ./statistics { covariance, deviation }
import ./tilt { Axes }

// Returns the `ustar` that a half hour is judged by, which is under `still_below` if its air is
// still.
//
// With almost no mean wind the tilt can come out as anything, and correcting for it then turns
// level gusts into updrafts. Real friction is no more than the updrafts' deviation, so if the
// sensor hardly felt any, that's its limit. A sideways lean adds friction across the wind, so air
// is also still if it has too little along it.
pub fn ustar_of(wind: [Sample<Wind>], axes: Axes, still_below: Velocity) -> Velocity {
  require not wind.is_empty()

  least = min(rounded_down(friction_along(wind, axes)), rounded_down(felt_updrafts(wind)))
  if least < still_below { least } else { rounded_down(friction_velocity(wind, axes)) }
}

// Rounding up could lift still air over the threshold.
fn rounded_down(speed: F64) -> Velocity {
  Velocity.from_float(speed, :down) else panic("speeds are bounded")
}

// Returns u*, in m/s, which says how strongly gusts stir the air down into the canopy.
pub fn friction_velocity(wind: [Sample<Wind>], axes: Axes) -> F64 {
  require not wind.is_empty()

  along = covariance(wind, it => axes.along.speed(it.reading), it => axes.up.speed(it.reading))
  across = covariance(wind, it => axes.across.speed(it.reading), it => axes.up.speed(it.reading))
  along.hypot(across).sqrt()
}

// The same along the mean wind alone. A sensor that leans across the wind takes sideways gusts for
// updrafts, and the friction that those seem to have is left out here.
pub fn friction_along(wind: [Sample<Wind>], axes: Axes) -> F64 {
  require not wind.is_empty()

  covariance(wind, it => axes.along.speed(it.reading), it => axes.up.speed(it.reading)).abs().sqrt()
}

// The standard deviation of the sensor's own w, in m/s, with no correction for its tilt.
pub fn felt_updrafts(wind: [Sample<Wind>]) -> F64 {
  require not wind.is_empty()

  deviation(wind, sample => sample.reading.w)
}

// Whether `ustar` is this wind's own friction velocity, and it and the other two measures all reach
// the threshold.
pub spec fn is_stirred(wind: [Sample<Wind>], ustar: Velocity, threshold: Velocity) -> Bool {
  if wind.size == 0 { return false }
  axes = tilt.fit(wind)
  Velocity.from_float(friction_velocity(wind, axes), :down) == ustar
    and ustar >= threshold
    and reaches(friction_along(wind, axes), threshold)
    and reaches(felt_updrafts(wind), threshold)
}

spec fn reaches(speed: F64, threshold: Velocity) -> Bool {
  Velocity.from_float(speed, :down) is some(rounded) and rounded >= threshold
}
