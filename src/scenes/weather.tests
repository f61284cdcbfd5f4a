// The row that a half hour gets, for each kind of air and each fault of an instrument.
import math { tau }
import random
import server/scenarios { wait }
import /demo/forest { Weather }
import ../samples { Co2, Sample, Wind }
import ../waves
import ./collector { default_site, with_server }
import ./reader { row_in }
import ./tower { breeze, noon, recorded_lines, send_lines }

with scenarios

// Sends the half hour from noon to a collector with the default settings, and checks its row.
fn expect_row(lines: [Text], expected: Str) {
  with_server(default_site, () => {
    send_lines(lines)
    wait(130s)
    expect row_in("PERIODS", noon()).values() == expected
  })
}

// ## Sound air

test "a half hour is measured from datagrams that came out of order and twice" {
  with_server(() => {
    lines = recorded_lines(noon())
    send_lines(lines.reversed() + lines[..600])
    wait(1s)  // Readers see only what's saved.
    expect row_in("PERIODS", noon()).cell("status") == "pending"
    wait(10s)
    row = row_in("PERIODS", noon())
    expect row.cell("status") == "measured" and row.cell("grade") == "good"
    expect row.cell("coverage") == "100.0" and row.cell("delay_ms") == "4000"
    expect row.cell("flux").to_float() is some(flux) and (flux + 20.0).abs() < 0.1
  })
}

test "a half hour that's stamped in microseconds is measured as if it weren't" {
  lines = breeze(noon())
  finer = List.filled_by(lines.size, i => lines[i].replace("Z", "{(i * 37 % 1000).zero_pad(3)}Z"))
  expect_row(each(lines, finer), "measured,0.4497,-20.80,good,,100.0,0.507,4000,4.8,0,,")
}

test "a rough forest is measured with the default settings, from datagrams in any order" {
  with_server(default_site, () => {
    weather = Weather { correlation: 0.3, drift: 8.0, jitter: 20ms, delay: 4300ms }
    var lines = forest.record(noon(), weather).lines(), rng = random.new(5)
    rng.shuffle(edit lines)
    send_lines(lines)
    wait(130s)
    row = row_in("PERIODS", noon())
    expect row.cell("status") == "measured" and row.cell("grade") == "good"
    expect row.cell("delay_ms") == "4300" and row.cell("faulty_samples") == "0"
    expect row.cell("flux").to_float() is some(flux) and (flux + 20.0).abs() < 0.1
  })
}

test "a wind that really picks up isn't taken for garbage" {
  var air = waves.record(noon(), waves.breeze)
  for edit sample in air.wind[9000..] { sample.reading.u += 10.0 }
  expect_row(air.lines(), "measured,0.4391,-20.31,good,,100.0,1.016,4000,1.8,0,,")
}

// ## Delay and drift

test "the delay is found on a night when the gas builds up" {
  with_server(default_site, () => {
    send_lines(forest.record(noon(), Weather { flux: 6.0, correlation: 0.3, drift: 10.0 }).lines())
    wait(130s)
    row = row_in("PERIODS", noon())
    expect row.cell("status") == "measured" and row.cell("delay_ms") == "4000"
    expect row.cell("flux").to_float() is some(flux) and (flux - 6.0).abs() < 0.1
  })
}

test "gas that builds up or falls steadily isn't taken for exchange, though the air swells" {
  per_second = each(0.0, 1.0 / 300.0, 1.0 / 60.0, -1.0 / 60.0)
  var air = waves.record(noon(), waves.breeze)
  for index in 0..18_000 {
    t = F64(index) / 10.0
    air.wind[index].reading.w += 0.1 * (tau * t / 1800.0).sin()
    air.gas[index].reading += per_second * t
  }

  expect_row(air.lines(), "measured,0.4493,-20.78,good,,100.0,0.507,4000,4.8,0,,")
}

test "a puff of gas in the next half hour doesn't change this one" {
  var air = waves.record(noon(), waves.breeze)
  for index in 150..250 {
    air.gas.push(Sample { at: noon() + 30m + 100ms * index, reading: Co2(450.0 + F64(index)) })
  }

  expect_row(air.lines(), "measured,0.4497,-20.80,good,,100.0,0.507,4000,4.8,0,,")
}

test "one delay serves a whole half hour, even if the gas clock steps in the middle" {
  var air = waves.record(noon(), waves.breeze)
  for edit sample in air.gas[9000..] { sample.at += 5s }
  expect_row(air.lines(), "measured,0.3191,-14.76,good,,99.7,0.507,6500,4.8,0,,")
}

test "gas with no delay isn't measured" {
  var air = waves.record(noon(), waves.breeze)
  for edit sample in air.gas { sample.at -= 4s }
  expect_row(air.lines(), "missing,,,poor,delay_assumed,99.7,0.507,5000,4.8,0,,-0.03")
}

// ## Faulty samples

test "a second of garbage doesn't make still air measured" {
  var air = waves.record(noon(), waves.calm)
  for edit sample in air.wind[6050..6060] {
    sample.reading = Wind { ..sample.reading, u: 20.0, w: 9.0 }
  }

  expect_row(air.lines(), "missing,,,,still_air,99.9,0.070,,,,,")
}

test "four samples of 99.99 don't make still air measured" {
  var air = waves.record(noon(), waves.calm)
  for edit sample in air.wind[6050..6054] {
    sample.reading = Wind { ..sample.reading, u: 99.99, v: 99.99, w: 99.99 }
  }

  expect_row(air.lines(), "missing,,,,still_air,99.9,0.070,,,,,")
}

test "five seconds of garbage are left out of a breezy half hour" {
  var air = waves.record(noon(), waves.breeze)
  for edit sample in air.wind[6050..6100] {
    sample.reading = Wind { ..sample.reading, u: 40.0, w: -20.0 }
  }

  expect_row(air.lines(), "measured,0.4495,-20.79,good,,99.7,0.507,4000,4.7,50,,")
}

test "a half hour whose vertical wind is frozen isn't measured" {
  var air = waves.record(noon(), waves.breeze)
  for edit sample in air.wind { sample.reading.w = 0.25 }
  expect_row(air.lines(), "missing,,,,too_few_samples,0.0,,,,,,")
}

test "a minute of frozen vertical wind is left out, and lowers the grade" {
  var air = waves.record(noon(), waves.breeze)
  for edit sample in air.wind[6000..6600] { sample.reading.w = 2.0 }
  expect_row(air.lines(), "measured,0.4497,-20.80,fair,spiky,96.6,0.507,4000,4.8,600,,")
}

test "ten minutes of frozen vertical wind aren't measured, though there's a spike every 8 s" {
  var air = waves.record(noon(), waves.breeze)
  for index in 6000..12_000 {
    air.wind[index].reading.w = if index % 80 == 40 { 9.0 } else { 0.5 }
  }

  expect_row(air.lines(), "missing,,,,too_few_samples,66.6,,,,,,")
}

test "a logger that replays one second's values isn't found to be stuck" {
  var air = waves.record(noon(), waves.breeze)
  for index in 6010..18_000 {
    air.wind[index].reading = air.wind[index - 10].reading
    air.gas[index].reading = air.gas[index - 10].reading
  }

  expect_row(air.lines(), "measured,0.1567,-7.25,good,,100.0,0.275,4000,6.3,0,,")
}

test "two spikes in the gas are removed, though there's only one sample between them" {
  var air = waves.record(noon(), waves.breeze)
  level = each(425.0, 900.0)
  for index in [6050, 6051, 6053, 6054] { air.gas[index].reading = level }
  expect_row(air.lines(), "measured,0.4495,-20.79,good,,99.9,0.507,4000,4.8,4,,")
}

test "a burst of gas is left out, however long it lasts, but a smaller puff stays in" {
  (added, first, end, row) = each(
    (60.0, 6040, 6060, "measured,0.4493,-20.78,good,,99.8,0.507,4000,4.8,20,,"),
    (15.0, 6040, 6060, "measured,0.4356,-20.15,good,,100.0,0.507,4000,4.8,0,,"),
    (90.0, 6050, 7250, "measured,0.4497,-20.80,fair,spiky,93.3,0.507,4000,4.8,1200,,"),
  )
  var air = waves.record(noon(), waves.breeze)
  for edit sample in air.gas[first..end] { sample.reading += added }
  expect_row(air.lines(), row)
}

test "a poor half hour is missing, and is filled in once there's an estimate" {
  var air = waves.record(noon(), waves.calm)
  for index in 6000..7600 {
    b = (tau * F64(index) / 120.0).sin()
    air.wind[index].reading = Wind { ..air.wind[index].reading, u: 20.0 + b, w: 9.0 + b }
  }

  with_server(default_site, () => {
    send_lines(air.lines())
    wait(130s)
    expect row_in("PERIODS", noon()).values()
      == "missing,,,poor,steep delay_assumed,99.9,2.168,5000,17.7,0,,-2.20"
    expect row_in("DAYS", noon()).values() == "incomplete,,0.0000,0.0000,0,1,0,48,0"

    send_lines(breeze(noon() - 24h))
    wait(130s)
    expect row_in("PERIODS", noon()).values()
      == "filled,0.4497,-20.80,poor,steep delay_assumed,99.9,2.168,5000,17.7,0,1,-2.20"
    expect row_in("DAYS", noon()).values() == "incomplete,,0.0000,0.4497,0,1,1,47,0"
  })
}

// ## Still air and light wind

test "calm air that wanders isn't measured, though the sensor's zero is 3 cm/s out" {
  air = waves.record(noon(), waves.wandering)
  expect_row(air.lines(), "missing,,,,still_air,99.9,0.035,,,,,")
}

test "gusts that go back and forth in light wind aren't measured, totaled or exported" {
  air = waves.record(noon(), (a, b) => waves.wind_of(0.05 - a / 2.0 + b, b / 2.0, a - 0.15))
  with_server(default_site, () => {
    send_lines(air.lines())
    wait(130s)
    expect row_in("PERIODS", noon()).values()
      == "missing,,,poor,steep light_wind,99.9,0.579,4100,-71.6,0,,3.17"
    expect row_in("DAYS", noon()).values() == "incomplete,,0.0000,0.0000,0,1,0,48,0"
    expect row_in("EXPORT", noon()).values() == "-9999,-9999,-9999,0.579"
  })
}

test "still air in light wind isn't measured, though the sensor's zero makes it seem stirred" {
  air = waves.record_with_gas(
    noon(),
    (a, b) => waves.wind_of(0.2 - 0.15 * a + 0.8 * b, b / 10.0, 0.03 + 0.3 * a),
    (a, _) => 410.0 + a,
  )
  expect_row(air.lines(), "missing,,,poor,light_wind,100.0,0.252,4000,8.5,0,,6.39")
}

test "wind is light if its mean is under 1 m/s, whichever way it blows" {
  (u, v, row) = each(
    (0.99, 0.0, "missing,,,poor,light_wind,100.0,0.500,4000,0.0,0,,-20.04"),
    (1.01, 0.0, "measured,0.4333,-20.04,good,,100.0,0.500,4000,0.0,0,,"),
    (0.8, 0.8, "measured,0.4333,-20.04,good,,100.0,0.500,4000,0.0,0,,"),
  )
  air = waves.record(noon(), (a, b) => waves.wind_of(u - a / 2.0 + b, v + b / 2.0, a))
  expect_row(air.lines(), row)
}

test "still air isn't measured, though the sensor leans across the wind" {
  (lean, ustar) = each((0.0, "0.149"), (5.0, "0.149"), (20.0, "0.145"))
  air = waves.record_with_gas(
    noon(),
    (a, b) => waves.leaning_sideways(waves.wind_of(2.0 - 0.15 * a, b, 0.3 * a), lean),
    (a, _) => 410.0 + a,
  )
  expect_row(air.lines(), "missing,,,,still_air,100.0,{ustar},,,,,")
}

test "a lean across the wind isn't corrected in air that's stirred" {
  (lean, row) = each(
    (0.0, "measured,0.2599,-12.02,good,,100.0,0.387,4000,0.0,0,,"),
    (5.0, "measured,0.3721,-17.21,good,,100.0,0.412,4000,0.0,0,,"),
  )
  air = waves.record_with_gas(
    noon(),
    (a, b) => waves.leaning_sideways(waves.wind_of(3.0 - a / 2.0, 1.5 * b, 0.6 * a), lean),
    (a, b) => 410.0 - a - 2.0 * b,
  )
  expect_row(air.lines(), row)
}
