import ./samples { Co2, Speed }

const sound = Evidence {
  steadiness: none,
  faulty_share: 0.01,
  tilt: -15.0,
  was_delay_found: true,
  flux: -100.0,
  mean_wind: 1.0,
}

expect concerns(sound).is_empty()
expect concerns(Evidence { ..sound, faulty_share: 0.010001, tilt: -15.001 }) == [:spiky, :steep]
expect concerns(Evidence { ..sound, was_delay_found: false }) == [:delay_assumed]

expect concerns(Evidence { ..sound, steadiness: :drifting, flux: -100.001 })
  == [:drifting, :extreme]

expect concerns(Evidence { ..sound, tilt: 15.0, flux: 100.0 }).is_empty()
expect concerns(Evidence { ..sound, tilt: 15.001, flux: 100.001 }) == [:steep, :extreme]
expect concerns(Evidence { ..sound, flux: 100.001, mean_wind: 0.999 }) == [:extreme, :light_wind]

expect grade([]) == :good
expect grade([:drifting, :spiky, :steep]) == :fair
expect grade([:spiky, :unsteady]) == :poor and grade([:extreme]) == :poor
expect grade([:steep, :light_wind]) == :poor

// Eddies carry 1 unit of gas, and weather that changes every `spell` seconds seems to carry `slow`
// more.
fn pairs_with(slow: F64, spell: Int) -> List<Pair> {
  List.filled_by(1800, second => {
    at = Moment.from_ms(1000 * second)
    eddy = if second % 2 == 0 { 1.0 } else { -1.0 }
    weather = if second / spell % 2 == 0 { 1.0 } else { -1.0 }
    wind = Wind { u: 3.0, v: 0.0, w: Speed(eddy + weather), temperature: 27.0 }
    co2 = Co2(400.0 + eddy + slow * weather)
    Pair { wind: Sample { at, reading: wind }, gas: Sample { at, reading: co2 } }
  })
}

fn steadiness_of(pairs: [Pair]) -> Concern? {
  no_drift = Drift { since: Moment.epoch(), per_second: 0.0 }
  steadiness(pairs, tilt.fit(pairs.map(pair => pair.wind)), no_drift)
}

test "parts that disagree with the whole by over 30% are drifting, and by over 100% unsteady" {
  spell = each(300, 900)
  expect steadiness_of(pairs_with(0.428, spell)) is none
  expect steadiness_of(pairs_with(0.429, spell)) == :drifting
  expect steadiness_of(pairs_with(-0.499, spell)) == :drifting
  expect steadiness_of(pairs_with(-0.501, spell)) == :unsteady
}

test "weather that evens out within each five minutes is steady" {
  expect steadiness_of(pairs_with(5.0, 150)) is none
}

test "the parts go by the clock, and each counts by its number of pairs" {
  var pairs = copy pairs_with(0.429, 300)[150..1650]
  expect steadiness_of(pairs) == :drifting

  // Ten seconds whose eddies carry ten times as much hardly move the parts' average.
  pairs = copy pairs_with(0.0, 1800)[290..]
  for edit pair in pairs[..10] { pair.gas.reading = 400.0 + 10.0 * (pair.gas.reading - 400.0) }
  expect steadiness_of(pairs) is none
}

test "the mean wind leaves out gusts and updrafts" {
  wind = [5.0, -5.0].map(gust => Sample {
    at: Moment.epoch(),
    reading: Wind { u: Speed(gust - 0.75), v: Speed(gust + 1.0), w: 2.0, temperature: 27.0 },
  })

  expect mean_wind(wind) == 1.25
}
