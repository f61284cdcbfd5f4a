// Grades a measured half hour, by what there is to doubt about it.
import ./drifts { Drift }
import ./fluxes { transport }
import ./pairing { Pair }
import ./samples { Sample, Wind }
import ./statistics { mean }
import ./tilt { Axes }

pub type Grade = good | fair | poor

pub table Concern | grade: Grade {
  drifting        | :fair  // Its five-minute parts disagree with the whole by over 30%.
  unsteady        | :poor  // They disagree by over 100%.
  spiky           | :fair  // Over 1% of the samples were stuck, wild or spikes.
  steep           | :fair  // The wind met the sensor at over 15 degrees.
  delay_assumed   | :poor  // No delay stood out, so the site's usual one was used.
  extreme         | :poor  // No forest exchanges over 100 µmol/m²/s.
  light_wind      | :poor  // The mean wind was under 1 m/s, which is too little to show the tilt.
}

pub data Evidence {
  steadiness: Concern?,
  faulty_share: F64,
  tilt: F64,
  was_delay_found: Bool,
  flux: F64,
  mean_wind: F64,
}

pub fn concerns(evidence: Evidence) -> List<Concern> {
  var found = List<Concern>()
  if evidence.steadiness is some(concern) { found.push(concern) }
  if evidence.faulty_share > 0.01 { found.push(:spiky) }
  if evidence.tilt.abs() > 15.0 { found.push(:steep) }
  if not evidence.was_delay_found { found.push(:delay_assumed) }
  if evidence.flux.abs() > 100.0 { found.push(:extreme) }
  if evidence.mean_wind < 1.0 { found.push(:light_wind) }
  found
}

// The worst concern decides.
pub fn grade(found: [Concern]) -> Grade {
  claim (result is :good) == found.is_empty()
  claim (result is :poor) == has_serious(found)

  if found.is_empty() { return :good }
  if found.any(concern => concern.grade is :poor) { :poor } else { :fair }
}

// These are named again, apart from the table, so that a slip in one of its rows is noticed.
pub spec fn has_serious(found: [Concern]) -> Bool {
  any concern in found {
    concern is :unsteady | :delay_assumed | :extreme | :light_wind
  }
}

// Foken and Wichura's test. If the weather held, short parts of the half hour carry as much gas on
// average as the whole does. `drift` is the whole's, and the parts don't get lines of their own.
pub fn steadiness(pairs: [Pair], axes: Axes, drift: Drift) -> Concern? {
  require not pairs.is_empty()

  whole = transport(pairs, axes, drift)
  parts = pairs.chunks_by(pair => pair.wind.at.round_down(5m))
  average = parts.sum(part => transport(part, axes, drift) * F64(part.size)) / F64(pairs.size)
  difference = (average - whole).abs()
  if difference > whole.abs() { return :unsteady }
  if difference > 0.3 * whole.abs() { :drifting } else { none }
}

// The length of the mean (u, v), in m/s. Gusts that go back and forth add nothing to it.
pub fn mean_wind(wind: [Sample<Wind>]) -> F64 {
  require not wind.is_empty()

  mean(wind, sample => sample.reading.u).hypot(mean(wind, sample => sample.reading.v))
}
