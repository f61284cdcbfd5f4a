import random
import ./components { Component }
import ./samples { Celsius, Speed }

fn at_10_hertz<T: Plain>(readings: [T]) -> List<Sample<T>> {
  List.filled_by(readings.size, i => Sample { at: Moment.from_ms(100 * i), reading: readings[i] })
}

fn noisy_gas(count: Size) -> List<Sample<Co2>> {
  var rng = random.new(1)
  at_10_hertz(List.filled_by(count, _ => Co2(400.0 + rng.normal())))
}

test "ordinary turbulence is left alone" {
  gas = noisy_gas(each(0, 1, 2, 18_000))
  expect clean_gas(gas) == gas
}

test "a spike of up to three samples is removed, wherever it is, and the rest keep their times" {
  var gas = noisy_gas(600)
  length = each(1..=3)
  first = each(0, 250, 600 - length)
  level = each(415.0, 450.0)
  for index in first..first + length { gas[index].reading = level }
  expect clean_gas(gas) == gas[..first] + gas[first + length..]
}

type SpikeLength = Size where 1 <= it <= 3
type Lull = Size where 1 <= it <= 6                                  // sound samples after a spike
type Jump = Int where -200 <= it <= 200 and (it <= -30 or it >= 30)  // µmol/mol
type Cluster = List<(SpikeLength, Jump, Lull)> where it.size <= 10
type Place = Size where 2900 <= it <= 3010  // A new five minutes begins at 3000.

test "spikes are removed however close they are, and nothing else is" (
  cluster: Cluster,
  at: Place,
) {
  var gas = noisy_gas(3600), first: Size = at
  for (length, jump, lull) in cluster {
    for edit sample in gas[first..first + length] { sample.reading += F64(jump) }
    first += length + lull
  }

  sound = gas.filter(sample => (sample.reading - 400.0).abs() < 10.0)
  expect clean_gas(gas) == sound

  // These are large enough to be wild too, so the rule for spikes is also tried by itself.
  expect without_spikes(gas, gas_jump, co2 => co2) == sound
}

test "a longer puff of gas is real, unless it's wild" {
  var gas = noisy_gas(600)
  for index in 250..254 { gas[index].reading += 15.0 }
  expect clean_gas(gas) == gas
}

test "the tip of a puff that builds up is real, however brief it is" {
  var gas = noisy_gas(600)
  for index, level in [402.0, 404.0, 406.0, 409.0, 406.0, 404.0, 402.0] {
    gas[250 + index].reading = level
  }

  expect clean_gas(gas) == gas
}

test "a spike in any of the wind's values removes that sample" {
  var rng = random.new(2)
  var wind = at_10_hertz(List.filled_by(600, _ => Wind {
    u: 2.0 + rng.float(),
    v: rng.float(),
    w: rng.float(),
    temperature: 28.0 + rng.float(),
  }))

  was = wind[99].reading
  wind[99].reading = each(
    Wind { ..was, u: -20.0 },
    Wind { ..was, v: 20.0 },
    Wind { ..was, w: 20.0 },
    Wind { ..was, temperature: 50.0 },
  )
  expect clean_wind(wind) == wind[..99] + wind[100..]
}

test "a reading that's stuck for ten seconds is removed" {
  var gas = noisy_gas(600)
  for index in 200..300 { gas[index].reading = 400.0 }
  expect clean_gas(gas) == gas
  gas[300].reading = 400.0
  expect clean_gas(gas) == gas[..200] + gas[301..]
}

type Spell = Size where 34 <= it <= 200  // frozen samples between spikes
type SpikeCount = Size where 2 <= it <= 12

test "frozen gas is removed, with any spikes that break it up" (
  spell: Spell,
  length: SpikeLength,
  spikes: SpikeCount,
) {
  var gas = noisy_gas(6000)
  (first, end) = (2500, 2500 + spikes * (spell + length) + spell)
  for index in first..end {
    gas[index].reading = if (index - first) % (spell + length) < spell { 401.0 } else { 900.0 }
  }

  expect clean_gas(gas) == gas[..first] + gas[end..]
}

// ## A plain model of the rules

fn middle(values: [F64]) -> F64 { values.sorted_by(value => value)[values.size / 2] }

// Leaves out each jump from a value that's soon back to it.
fn uninterrupted<T: Plain>(all: [Sample<T>], least: F64, value: fn(T) -> F64) -> List<Sample<T>> {
  level = value((all.first() else return []).reading)
  end = all.find_where(it => value(it.reading) != level) else return copy all
  rest = all[end..]
  jump = rest.find_where(it => (value(it.reading) - level).abs() <= least) else rest.size
  resumed = rest[jump..].find_where(it => value(it.reading) != level) else (rest.size - jump)
  is_brief = resumed > 0 and jump < end + resumed and rest[jump].at - all[end - 1].at < 10s
  all[..end] + uninterrupted(if is_brief { rest[jump..] } else { rest }, least, value)
}

// Whether the same value is all that `among` has for 10 s or more around `at`.
fn is_frozen_at<T: Plain>(at: Moment, among: [Sample<T>], value: fn(T) -> F64) -> Bool {
  var first = among.find_last_where(sample => sample.at <= at) else return false
  var last = among.find_where(sample => sample.at >= at) else return false
  level = value(among[first].reading)
  if value(among[last].reading) != level { return false }
  while first > 0 and value(among[first - 1].reading) == level { first -= 1 }
  while last + 1 < among.size and value(among[last + 1].reading) == level { last += 1 }
  among[last].at - among[first].at >= 10s
}

fn five_minutes_around<T: Plain>(sample: Sample<T>, all: [Sample<T>]) -> List<Sample<T>> {
  all.filter(other => other.at.ms() / 300_000 == sample.at.ms() / 300_000)
}

fn seven_deviations(values: [F64]) -> F64 {
  median = middle(values)
  7.0 * (1.4826 * middle(values.map(it => (it - median).abs())))
}

fn is_wild(sample: Sample<Wind>, all: [Sample<Wind>]) -> Bool {
  Component.all.any(component => {
    values = five_minutes_around(sample, all).map(other => component.of(other.reading))
    distance = (component.of(sample.reading) - middle(values)).abs()
    distance > 2.0 and distance > seven_deviations(values)
  })
}

// Whether it's in a run of up to three that's far from the median, and is far from the run's
// neighbors too.
fn stands_out(place: Size, values: [F64], limit: F64) -> Bool {
  median = middle(values)
  near = List.filled_by(values.size, i => i).filter(i => (values[i] - median).abs() <= limit)
  before = near.last_where(i => i <= place) else -1
  after = near.first_where(i => i >= place) else values.size
  1 <= after - before - 1 <= 3
    and [before, after].filter_map(i => values.get(i)).all(it => (values[place] - it).abs() > limit)
}

// A sample is compared with the seven that are nearest to it in line, including itself.
fn is_outvoted(place: Size, values: [F64], limit: F64) -> Bool {
  nearest = List.filled_by(values.size, i => i).sorted_by(i => (i - place).abs())
  (values[place] - middle(nearest.first_items(7).map(i => values[i]))).abs() > limit
}

fn despiked<T: Plain>(all: [Sample<T>], least: F64, value: fn(T) -> F64) -> List<Sample<T>> {
  var kept = copy all
  for is_first_look in [true, false] {
    kept = kept.filter(sample => {
      spread = seven_deviations(five_minutes_around(sample, all).map(it => value(it.reading)))
      block = five_minutes_around(sample, kept)
      (values, limit) = (block.map(other => value(other.reading)), max(spread, least))
      place = block.count(other => other.at < sample.at)
      not if is_first_look {
        stands_out(place, values, limit)
      } else {
        is_outvoted(place, values, limit)
      }
    })
  }

  kept
}

type Position = Size where it < 90
type Shift = Int where -80 <= it <= 80  // tenths of a m/s

data Fault {
  component: Component,
  first: Position,
  length: Position,
  shift: Shift,
  is_frozen: Bool,
}

type Faults = List<Fault> where it.size <= 8

// There's a sample every 2 s, on both sides of a five minutes' end. Light air is held to the limit
// of 2 m/s, and gusty air to that of 7 deviations. The temperature never changes.
fn wind_with(faults: Faults, is_gusty: Bool) -> List<Sample<Wind>> {
  var rng = random.new(4)
  spread = if is_gusty { 0.5 } else { 0.1 }
  var wind = List.filled_by(90, i => Sample {
    at: Moment.from_seconds(240 + 2 * i),
    reading: Wind {
      u: 3.0 + spread * rng.normal(),
      v: spread * rng.normal(),
      w: spread * rng.normal(),
      temperature: 27.0,
    },
  })

  for Fault { component, first, length, shift, is_frozen } in faults {
    for edit sample in wind[first..min(first + length, wind.size)] {
      base = if is_frozen { 0.0 } else { component.of(sample.reading) }
      component.set(edit sample.reading, base + F64(shift) / 10.0)
    }
  }

  wind
}

test "stuck samples are removed, then wild ones, and then spikes" (faults: Faults, is_gusty: Bool) {
  wind = wind_with(faults, is_gusty)
  var moving = copy wind
  for component in Component.all {
    for among in [wind, uninterrupted(wind, 0.5, it => component.of(it))] {
      moving.retain(sample => not is_frozen_at(sample.at, among, it => component.of(it)))
    }
  }

  var expected = moving.filter(sample => not is_wild(sample, moving))
  for component in Component.all { expected = despiked(expected, 0.5, it => component.of(it)) }
  expect clean_wind(wind) == expected
}

fn is_wild_gas(sample: Sample<Co2>, all: [Sample<Co2>]) -> Bool {
  values = five_minutes_around(sample, all).map(other => F64(other.reading))
  distance = (sample.reading - middle(values)).abs()
  distance > 20.0 and distance > seven_deviations(values)
}

test "stuck gas is removed, then wild gas, and then spikes" (faults: Faults, is_gusty: Bool) {
  // The limit for wild gas is ten times the wind's.
  scale = each(1.0, 10.0)
  gas = wind_with(faults.map(fault => Fault { ..fault, component: :v }), is_gusty)
    .map(sample => Sample { at: sample.at, reading: Co2(1000.0 + scale * sample.reading.v) })
  var moving = copy gas
  for among in [gas, uninterrupted(gas, 1.0, co2 => co2)] {
    moving.retain(sample => not is_frozen_at(sample.at, among, co2 => co2))
  }

  tame = moving.filter(sample => not is_wild_gas(sample, moving))
  expect clean_gas(gas) == despiked(tame, 1.0, co2 => co2)
}

test "a median is the middle of the sorted values, or the larger of two" (first: i8, rest: [i8]) {
  values = [F64(first)] + rest.map(value => F64(value))
  expect statistics.median(values) == middle(values)
}

test "each speed is stuck by its own run, even where another's covers most of it" {
  var wind = wind_with([], false)
  (first, second) = each((Component.u, Component.v), (:v, :w), (:w, :u), (:v, :u))
  for edit sample in wind[40..46] { first.set(edit sample.reading, 1.5) }
  for edit sample in wind[42..48] { second.set(edit sample.reading, 1.5) }
  expect clean_wind(wind) == wind[..40] + wind[48..]
}

test "a speed that's frozen at zero is stuck, whichever sign it's written with" {
  var wind = wind_with([], false)
  for index in 40..46 {
    wind[index].reading.w = if index % 2 == 0 { 0.0 } else { -0.0 }
  }

  expect clean_wind(wind) == wind[..40] + wind[46..]
}

// ## The limits, at their edges

// Goes down, level and up in turn. So near any level sample the median is 0, and the robust
// deviation is 1.4826 times `size`.
fn ripple(index: Int, size: F64) -> F64 { size * F64(index % 3 - 1) }

const level_index = 301
const slight = 1.0 / 64.0  // Seven deviations of this are under all of the fixed limits.

fn rippling_wind(size: F64) -> List<Sample<Wind>> {
  at_10_hertz(List.filled_by(600, index => {
    speed = Speed(ripple(index, size))
    Wind { u: speed, v: speed, w: speed, temperature: Celsius(speed) }
  }))
}

test "a gas spike is over 7 deviations and over 1 µmol/mol" {
  (size, kept, removed) = each((slight, 1.0, 1.001), (1.0, 10.378, 10.379))
  sign = each(-1.0, 1.0)
  var gas = at_10_hertz(List.filled_by(600, index => Co2(400.0 + ripple(index, size))))
  gas[level_index].reading = 400.0 + sign * kept
  expect clean_gas(gas) == gas
  gas[level_index].reading = 400.0 + sign * removed
  expect clean_gas(gas) == gas[..level_index] + gas[level_index + 1..]
}

test "a spike in a speed is over 7 deviations and over 0.5 m/s" {
  (size, limit) = each((slight, 0.5), (0.125, 7.0 * 1.4826 / 8.0))
  (component, sign) = (each(Component.all), each(-1.0, 1.0))
  var wind = rippling_wind(size)
  component.set(edit wind[level_index].reading, sign * limit)
  expect clean_wind(wind) == wind
  component.set(edit wind[level_index].reading, sign * (limit + 0.001))
  expect clean_wind(wind) == wind[..level_index] + wind[level_index + 1..]
}

test "a spike in the temperature is over 7 deviations and over 1 °C" {
  (size, limit) = each((slight, 1.0), (1.0, 7.0 * 1.4826))
  var wind = rippling_wind(size)
  wind[level_index].reading.temperature = limit
  expect clean_wind(wind) == wind
  wind[level_index].reading.temperature = limit + 0.001
  expect clean_wind(wind) == wind[..level_index] + wind[level_index + 1..]
}

test "a wild speed is over 7 deviations and over 2 m/s" {
  (size, limit) = each((slight, 2.0), (1.0, 7.0 * 1.4826))
  (component, sign) = (each(Component.all), each(-1.0, 1.0))
  var wind = rippling_wind(size)

  // Four samples are too many for a spike.
  for edit sample in wind[300..304] { component.set(edit sample.reading, sign * limit) }
  expect clean_wind(wind) == wind
  for edit sample in wind[300..304] { component.set(edit sample.reading, sign * (limit + 0.001)) }
  expect clean_wind(wind) == wind[..300] + wind[304..]
}

test "wild gas is over 7 deviations and over 20 µmol/mol" {
  (size, kept, removed) = each((slight, 20.0, 20.001), (4.0, 41.512, 41.513))
  sign = each(-1.0, 1.0)
  var gas = at_10_hertz(List.filled_by(600, index => Co2(400.0 + ripple(index, size))))

  // Four samples are too many for a spike.
  for edit sample in gas[300..304] { sample.reading = 400.0 + sign * kept }
  expect clean_gas(gas) == gas
  for edit sample in gas[300..304] { sample.reading = 400.0 + sign * removed }
  expect clean_gas(gas) == gas[..300] + gas[304..]
}

test "a value is stuck after exactly ten seconds, even if the samples between were lost" {
  (span, left) = each((9999ms, 2), (10s, 0))
  times = [Moment.epoch(), Moment.epoch() + span]
  expect clean_gas(times.map(at => Sample { at, reading: Co2(400.0) })).size == left

  var wind = copy rippling_wind(slight)[..2]
  wind[1].at = times[1]
  each(Component.all).set(edit wind[1].reading, -slight)
  expect clean_wind(wind).size == left
}

test "a freeze goes on through a jump of over 1 µmol/mol, that's shorter than what's around it" {
  (jump, length, is_stuck) = each((1.001, 79, true), (1.0, 79, false), (1.001, 80, false))
  var gas = noisy_gas(600)
  end = 280 + length
  for index in 200..end {
    gas[index].reading = if 240 <= index < end - 40 { 400.0 + jump } else { 400.0 }
  }

  expect clean_gas(gas) == if is_stuck { gas[..200] + gas[end..] } else { gas }
}

test "a spike is judged by its own five minutes, which go by the clock" {
  // The gas is rough until 00:05, and then smooth until 00:10.
  var gas = List.filled_by(660, index => {
    second = 240 + index
    size = if 300 <= second < 600 { slight } else { 1.0 }
    Sample { at: Moment.from_seconds(second), reading: Co2(400.0 + ripple(index, size)) }
  })

  for index in [59, 60, 359, 360] { gas[index].reading = 405.0 }
  expect clean_gas(gas) == gas[..60] + gas[61..359] + gas[360..]
}
