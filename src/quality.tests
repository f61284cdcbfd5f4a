import ./samples { Co2, Sample, Speed, Wind }

const sound = Evidence {
  steadiness: none,
  faulty_share: 0.01,
  tilt: -15.0,
  was_delay_found: true,
  flux: -100.0,
}

expect concerns(sound).is_empty()
expect concerns(Evidence { ..sound, faulty_share: 0.011, tilt: -15.1 }) == [:spiky, :steep]
expect concerns(Evidence { ..sound, was_delay_found: false }) == [:delay_assumed]
expect concerns(Evidence { ..sound, steadiness: :drifting, flux: -101.0 }) == [:drifting, :extreme]

expect grade([]) == :good
expect grade([:drifting, :spiky, :steep]) == :fair
expect grade([:spiky, :unsteady]) == :poor and grade([:extreme]) == :poor

// Eddies carry 1 unit of gas, and a change of weather halfway through seems to carry `slow` more.
fn steadiness_with(slow: F64) -> Concern? {
  pairs = List.filled_by(1800, second => {
    at = Moment.from_ms(1000 * second)
    eddy = if second % 2 == 0 { 1.0 } else { -1.0 }
    half = if second < 900 { 1.0 } else { -1.0 }
    wind = Wind { u: 3.0, v: 0.0, w: Speed(eddy + half), temperature: 27.0 }
    co2 = Co2(400.0 + eddy + slow * half)
    Pair { wind: Sample { at, reading: wind }, gas: Sample { at, reading: co2 } }
  })

  steadiness(pairs, tilt.fit(pairs.map(pair => pair.wind)))
}

expect steadiness_with(0.42) is none and steadiness_with(0.44) == :drifting
expect steadiness_with(-0.49) == :drifting and steadiness_with(-0.51) == :unsteady
