import ./site { Site }

const breeze = Wind { u: 2.0, v: 0.0, w: 0.1, temperature: 28.0 }

// Takes and returns times in ms, for a delay of 300 ms.
fn paired_times(wind: [Int], gas: [Int]) -> List<(Int, Int)> {
  pairs = pair(
    wind.map(ms => Sample { at: Moment.from_ms(ms), reading: breeze }),
    gas.map(ms => Sample { at: Moment.from_ms(ms), reading: Co2(400.0) }),
    300ms,
    60ms,
  )
  pairs.map(found => (found.wind.at.ms(), found.gas.at.ms()))
}

test "a lost packet loses only its own pair" {
  expect paired_times([0, 100, 200], [300, 400, 500]) == [(0, 300), (100, 400), (200, 500)]
  expect paired_times([0, 200], [300, 400, 500]) == [(0, 300), (200, 500)]
  expect paired_times([0, 100, 200], [300, 500]) == [(0, 300), (200, 500)]
  expect paired_times([0, 100], []).is_empty()
}

test "instruments that are half a beat apart, with some jitter, lose no pairs" {
  expect paired_times([0, 100, 200], [248, 352, 448, 552]).size == 3
  expect paired_times([0], [250, 350]) == [(0, 250)]
}

test "a pair's corrected times may differ by 0.6 of the time between samples" {
  expect Site { rate: 10 }.reach() == 60ms and Site { rate: 1 }.reach() == 600ms
  expect paired_times([0], [each(240, 360)]).size == 1
  expect paired_times([0], [each(239, 361)]).is_empty()
}
