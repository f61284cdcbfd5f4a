import random

fn at_10_hertz<T: Plain>(readings: [T]) -> List<Sample<T>> {
  List.filled_by(readings.size, i => Sample { at: Moment.from_ms(100 * i), reading: readings[i] })
}

fn noisy_gas(count: Size) -> List<Sample<Co2>> {
  var rng = random.new(1)
  at_10_hertz(List.filled_by(count, _ => Co2(400.0 + rng.normal())))
}

test "ordinary turbulence is left alone" {
  gas = noisy_gas(each(0, 1, 2, 18_000))
  expect clean_gas(gas) == gas
}

test "a spike of up to three samples is removed, wherever it is, and the rest keep their times" {
  var gas = noisy_gas(600)
  length = each(1..=3)
  first = each(0, 250, 600 - length)
  for index in first..first + length { gas[index].reading = 450.0 }
  expect clean_gas(gas) == gas[..first] + gas[first + length..]
}

test "a longer puff of gas is real" {
  var gas = noisy_gas(600)
  for index in 250..254 { gas[index].reading += 50.0 }
  expect clean_gas(gas) == gas
}

test "a spike in any of the wind's values removes that sample" {
  var rng = random.new(2)
  var wind = at_10_hertz(List.filled_by(600, _ => Wind {
    u: 2.0 + rng.float(),
    v: rng.float(),
    w: rng.float(),
    temperature: 28.0 + rng.float(),
  }))

  was = wind[99].reading
  wind[99].reading = each(
    Wind { ..was, u: -20.0 },
    Wind { ..was, v: 20.0 },
    Wind { ..was, w: 20.0 },
    Wind { ..was, temperature: 50.0 },
  )
  expect clean_wind(wind) == wind[..99] + wind[100..]
}

test "a reading that's stuck for ten seconds is removed" {
  var gas = noisy_gas(600)
  for index in 200..300 { gas[index].reading = 400.0 }
  expect clean_gas(gas) == gas
  gas[300].reading = 400.0
  expect clean_gas(gas) == gas[..200] + gas[301..]
}

// ## A plain model of the rules for wind

type Component = u | v | w

fn Component.of(self, wind: Wind) -> F64 {
  match self {
    :u => wind.u
    :v => wind.v
    :w => wind.w
  }
}

fn Component.set(self, edit wind: Wind, speed: F64) {
  match self {
    :u => wind.u = speed
    :v => wind.v = speed
    :w => wind.w = speed
  }
}

fn middle(values: [F64]) -> F64 { values.sorted_by(value => value)[values.size / 2] }

fn is_stuck(index: Size, all: [Sample<Wind>]) -> Bool {
  Component.all.any(component => {
    speed = component.of(all[index].reading)
    var first = index, last = index
    while first > 0 and component.of(all[first - 1].reading) == speed { first -= 1 }
    while last + 1 < all.size and component.of(all[last + 1].reading) == speed { last += 1 }
    all[last].at - all[first].at >= 10s
  })
}

fn is_wild(sample: Sample<Wind>, all: [Sample<Wind>]) -> Bool {
  five_minutes = all.filter(other => other.at.ms() / 300_000 == sample.at.ms() / 300_000)
  Component.all.any(component => {
    values = five_minutes.map(other => component.of(other.reading))
    median = middle(values)
    distance = (component.of(sample.reading) - median).abs()
    distance > 2.0 and distance > 7.0 * (1.4826 * middle(values.map(it => (it - median).abs())))
  })
}

type Position = Size where it < 90
type Shift = Int where -80 <= it <= 80  // tenths of a m/s

data Fault {
  component: Component,
  first: Position,
  length: Position,
  shift: Shift,
  is_frozen: Bool,
}

type Faults = List<Fault> where it.size <= 8

// There's a sample every 2 s, on both sides of a five minutes' end. Light air is held to the limit
// of 2 m/s, and gusty air to that of 7 deviations. The temperature never changes.
fn wind_with(faults: Faults, is_gusty: Bool) -> List<Sample<Wind>> {
  var rng = random.new(4)
  spread = if is_gusty { 0.5 } else { 0.1 }
  var wind = List.filled_by(90, i => Sample {
    at: Moment.from_seconds(240 + 2 * i),
    reading: Wind {
      u: 3.0 + spread * rng.normal(),
      v: spread * rng.normal(),
      w: spread * rng.normal(),
      temperature: 27.0,
    },
  })

  for Fault { component, first, length, shift, is_frozen } in faults {
    for edit sample in wind[first..min(first + length, wind.size)] {
      base = if is_frozen { 0.0 } else { component.of(sample.reading) }
      component.set(edit sample.reading, base + F64(shift) / 10.0)
    }
  }

  wind
}

test "stuck samples are removed, then wild ones, and then spikes" (faults: Faults, is_gusty: Bool) {
  wind = wind_with(faults, is_gusty)
  var moving = List<Sample<Wind>>()
  for index, sample in wind {
    if not is_stuck(index, wind) { moving.push(sample) }
  }

  var expected = moving.filter(sample => not is_wild(sample, moving))
  for component in Component.all {
    expected = without_spikes(expected, 0.5, it => component.of(it))
  }

  expect clean_wind(wind) == expected
}

test "each speed is stuck by its own run, even where another's covers most of it" {
  var wind = wind_with([], false)
  (first, second) = each((Component.u, Component.v), (:v, :w), (:w, :u), (:v, :u))
  for edit sample in wind[40..46] { first.set(edit sample.reading, 1.5) }
  for edit sample in wind[42..48] { second.set(edit sample.reading, 1.5) }
  expect clean_wind(wind) == wind[..40] + wind[48..]
}

test "a speed that's frozen at zero is stuck, whichever sign it's written with" {
  var wind = wind_with([], false)
  for index in 40..46 {
    wind[index].reading.w = if index % 2 == 0 { 0.0 } else { -0.0 }
  }

  expect clean_wind(wind) == wind[..40] + wind[46..]
}
