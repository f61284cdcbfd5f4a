import random
import /demo/forest { Recording, Weather }
import ./components { Component }
import ./outcomes { Velocity }
import ./samples { Speed }
import ./statistics
import ./tilt { Axes }
import ./waves

const period = Period { start: Moment.epoch() }

// Two samples a second, and a narrow search, keep these tests quick.
const slow_site = Site { rate: 2, tube_delay: 3s, delay_margin: 2s }

const no_drift = drifts.Drift { since: period.start, per_second: 0.0 }

fn record(weather: Weather = Weather {}) -> Recording {
  forest.record(period.start, Weather { ..weather, rate: 2 })
}

fn outcome_of(air: Recording) -> Outcome { calculate(period, air.wind, air.gas, slow_site) }

fn findings_of(air: Recording) -> Findings {
  :measured(measurement) = outcome_of(air) else panic("it wasn't measured")
  measurement.findings
}

test "the forest's true exchange is recovered, through a tube and a tilted sensor" {
  flux = each(-20, 6)
  found = findings_of(record(Weather { flux: F64(flux), tilt: each(0.0, 12.0) }))
  expect (found.flux - Flux.units(100 * flux)).abs() <= 0.1
  expect found.delay_ms == 4000 and found.coverage.percent() == 100 and found.faulty_samples == 0
  expect found.grade() == :good
}

// Updrafts of 1 m/s carry 1 µmol/mol more than the mean, and a m³ of this air is 40.07 moles.
test "a case that can be worked out by hand" {
  var air = Recording { wind: [], gas: [] }
  for index in 0..3600 {
    w = if index % 2 == 0 { 1.0 } else { -1.0 }
    at = period.start + 500ms * index
    air.wind.push(Sample { at, reading: Wind { u: 3.0 - w / 4.0, v: 0.0, w, temperature: 27.0 } })
    air.gas.push(Sample { at: at + 3s, reading: Co2(400.0 + w) })
  }

  pairs = pairing.pair(air.wind, air.gas, 3s, 0s)
  expect flux_of(pairs, tilt.fit(air.wind), no_drift, Site {}).to_fixed(2) == "40.07"
  expect flux_of(pairs, tilt.fit(air.wind), no_drift, Site { pressure: 50.0 }).to_fixed(2)
    == "20.04"

  for edit sample in air.wind { sample.reading.temperature = 0.0 }
  cold_pairs = pairing.pair(air.wind, air.gas, 3s, 0s)
  expect flux_of(cold_pairs, tilt.fit(air.wind), no_drift, Site {}).to_fixed(3) == "44.032"
}

test "spikes that line up with updrafts don't change the exchange" {
  var air = record()
  for index in 0..3600 by 200 {
    air.wind[index].reading.w = 15.0
    air.gas[index].reading = 900.0
  }

  found = findings_of(air)
  expect (found.flux + 20).abs() <= 0.2 and found.faulty_samples == 36
}

test "scattered losses shift nothing" {
  var air = record(), rng = random.new(3)
  air.wind.retain(_ => rng.chance(0.97))
  air.gas.retain(_ => rng.chance(0.97))
  found = findings_of(air)
  expect (found.flux + 20).abs() <= 0.3 and found.delay_ms == 4000
  expect 93 < found.coverage.percent() < 95
}

test "a doubtful half hour is measured, and its grade says why it's doubtful" {
  expect findings_of(record(Weather { tilt: 20.0 })).concerns == [:steep]
  expect findings_of(record(Weather { flux: 150.0 })).concerns == [:extreme]

  var spiky = record()
  for index in 0..3600 by 40 { spiky.gas[index].reading = 900.0 }
  expect findings_of(spiky).concerns == [:spiky]

  blocked_tube = findings_of(record(Weather { delay: 25s }))
  expect blocked_tube.concerns.has(:delay_assumed) and blocked_tube.grade() == :poor
  expect blocked_tube.delay_ms == 3000
}

test "it's the half hour's own tilt and flux that are held to their limits" {
  expect findings_of(record(Weather { tilt: 14.9, flux: 99.5 })).concerns.is_empty()
  expect findings_of(record(Weather { tilt: -15.1, flux: -100.5 })).concerns == [:steep, :extreme]
}

test "a change of weather halfway through lowers the grade" {
  // The eddies carry -0.5. The change seems to carry 0.4 times its size, but three quarters of that
  // goes with the drift.
  (change, note) = each((0.8, ""), (-4.0, "drifting"), (3.6, "unsteady"))
  var air = record(Weather { tilt: 0.0 })
  for index in 0..3600 {
    half = if index < 1800 { 1.0 } else { -1.0 }
    air.wind[index].reading.w += 0.4 * half
    air.gas[index].reading += change * half
  }

  expect (findings_of(air).concerns.first()?.name else "") == note
}

test "a faster wind sensor's extra samples don't make up for lost gas" {
  var air = forest.record(period.start, Weather { rate: 4 })
  air.gas.retain(sample => sample.at.ms() % 500 == 0)
  expect findings_of(air).coverage.present == 3600
  air.gas.retain(sample => sample.at.ms() % 4000 != 1000)
  expect outcome_of(air) == :rejected(:too_few_samples(Coverage { present: 3150, expected: 3600 }))
}

test "still air isn't measured" {
  expect outcome_of(record(Weather { friction_velocity: 0.15 })) is :rejected(:still_air(_, _))
}

test "air is still under 0.2 m/s, however little under" {
  (friction, shown) = each((0.19999, Velocity.units(199)), (0.20001, Velocity.units(200)))
  air = waves.record(period.start, (a, _) => {
    Wind {
      u: Speed(3.0 - 2.0 * friction.powi(2) * a),
      v: Speed(a / 1e6),
      w: Speed(a),
      temperature: 27.0,
    }
  }, rate: 2)

  match outcome_of(air) {
    :measured(kept) => expect shown == 0.2 and kept.findings.friction_velocity == shown
    :rejected(gap) => expect shown == 0.199 and gap is :still_air(_, found) and found == shown
  }
}

type LightWind = Int where 0 <= it <= 10    // It's squared, and then in cm/s.
type ZeroError = Int where -10 <= it <= 10  // cm/s
type Lean = Int where -10 <= it <= 10       // degrees
type Wander = Int where 1 <= it <= 60       // cm/s. With none, the sensor would look stuck.

data LightAir { mean: LightWind, zero_error: ZeroError, lean: Lean, wander: Wander, direction: u8 }

// Updrafts have the deviation `updrafts`, and gusts that go with them give the air its `friction`.
fn LightAir.record(self, updrafts: F64, friction: F64) -> Recording {
  weather = Weather { tilt: F64(@lean), direction: F64(@direction) }
  waves.record(period.start, (a, b) => {
    (eddy, wander) = (a * 2.0.sqrt(), F64(@wander) / 100.0 * b * 2.0.sqrt())
    along = F64(@mean * @mean) / 100.0 + wander - friction.powi(2) / updrafts * eddy
    wind = forest.as_sensed(weather, along, b / 100.0, updrafts * eddy, 27.0)
    Wind { ..wind, w: Speed(wind.w + F64(@zero_error) / 100.0) }
  }, rate: 2)
}

test "still air isn't measured, however it wanders and the sensor is set" (air: LightAir) {
  outcome = outcome_of(air.record(updrafts: 0.1, friction: each(0.0, 0.08)))
  expect outcome is :rejected(:still_air(_, shown)) and shown < 0.2
}

test "still air with no mean wind isn't measured" {
  air = LightAir { mean: 0, zero_error: 0, lean: 0, wander: 30, direction: 0 }
  expect outcome_of(air.record(updrafts: 0.1, friction: 0.0)) is :rejected(:still_air(_, _))
}

test "however much friction there seems to be, the sensor has to feel updrafts of 0.2 m/s" {
  air = LightAir { mean: 10, zero_error: 0, lean: 0, wander: 30, direction: 0 }
  expect outcome_of(air.record(updrafts: 0.1999, friction: 0.25)) is :rejected(:still_air(_, shown))
    and shown == 0.199
  expect findings_of(air.record(updrafts: 0.2001, friction: 0.2505)).friction_velocity == 0.25
}

test "air that's barely stirred enough is measured, however the sensor leans" (
  mean: LightWind,
  lean: Lean,
  wander: Wander,
) {
  air = LightAir { mean: max(mean, 1), zero_error: 0, lean, wander, direction: 30 }
  expect (findings_of(air.record(updrafts: 0.26, friction: 0.21)).friction_velocity - 0.21).abs()
    <= 0.001
}

type MeanSpeed = Int where -12 <= it <= 12  // It's cubed, and then in mm/s.

test "whatever the mean wind and the sensor's zero, a flux that's reported is near the truth" (
  u: MeanSpeed,
  v: MeanSpeed,
  zero_error: ZeroError,
) {
  (mean_u, mean_v) = (F64(u.pow(3)) / 1000.0, F64(v.pow(3)) / 1000.0)
  air = waves.record(period.start, (a, b) => {
    gust = b - a / 2.0
    waves.wind_of(mean_u + gust, mean_v + gust, a + F64(zero_error) / 100.0)
  }, rate: 2)

  if outcome_of(air) is :measured(kept) and kept.findings.grade() is not :poor {
    expect (kept.findings.flux + 20.04).abs() <= 2
  }
}

test "friction across the wind counts in ustar, but only if there's enough along it" {
  (along, shown) = each((0.1999, Velocity.units(199)), (0.2001, Velocity.units(501)))
  air = waves.record(period.start, (a, _) => {
    waves.wind_of(3.0 - 2.0 * along.powi(2) * a, 0.497 * a, a)
  }, rate: 2)

  match outcome_of(air) {
    :measured(kept) => expect shown == 0.501 and kept.findings.friction_velocity == shown
    :rejected(gap) => expect shown == 0.199 and gap is :still_air(_, found) and found == shown
  }
}

type SidewaysLean = Int where -30 <= it <= 30  // degrees
type Sway = Int where 1 <= it <= 20            // tenths of a m/s, across the wind

test "air is still by its own friction, whichever way the sensor leans" (
  lean: Lean,
  sideways: SidewaysLean,
  sway: Sway,
  direction: u8,
) {
  (friction, is_still) = each((0.05, true), (0.19, true), (0.22, false))
  weather = Weather { tilt: F64(lean), direction: F64(direction) }
  air = waves.record(period.start, (a, b) => {
    level = waves.wind_of(2.0 - 4.0 * friction.powi(2) * a, F64(sway) / 10.0 * b, a / 2.0)
    Wind { u, v, w, .. } = waves.leaning_sideways(level, F64(sideways))
    forest.as_sensed(weather, u, v, w, 27.0)
  }, rate: 2)

  expect (outcome_of(air) is :rejected(:still_air(_, _))) == is_still
}

test "losses that are small in each instrument can be too many together" {
  air = record()
  outcome = outcome_of(Recording { wind: air.wind[216..], gas: air.gas[..3384] })
  expect outcome == :rejected(:too_few_samples(Coverage { present: 3168, expected: 3600 }))
}

test "a gas sample that's near two wind samples counts once" {
  var air = record(Weather { delay: 4250ms })
  air.gas.retain(sample => sample.at.ms() % 1000 == 250)
  expect outcome_of(air) is :rejected(:too_few_samples(found)) and found.present <= 1800
}

test "a spike in the gas counts as missing, even if its gust is paired with the next sample" {
  var air = record(Weather { delay: 4200ms })
  spikes = each(360, 361)
  for index in 0..spikes { air.gas[5 + 9 * index].reading = 900.0 }
  outcome = outcome_of(air)
  if spikes == 360 {
    expect outcome is :measured(kept) and kept.findings.coverage.present == 3240
  } else {
    expect outcome == :rejected(:too_few_samples(Coverage { present: 3239, expected: 3600 }))
  }
}

test "gas that entered the tube in another half hour doesn't make up for any in this one" {
  var air = record(Weather { delay: 4200ms })
  air.gas.retain(sample => sample.at.ms() % 4500 != 200)
  next = forest.record(period.end(), Weather { rate: 2, delay: 4200ms }).gas[..50]
  expect outcome_of(air) is :rejected(:too_few_samples(found)) and found.present == 3200
  expect outcome_of(Recording { ..air, gas: air.gas + next }) == outcome_of(air)
}

test "an instrument that's silent or stuck isn't measured" {
  air = record()
  stuck = air.gas.map(sample => Sample { at: sample.at, reading: Co2(400.0) })
  broken = each(
    Recording { ..air, wind: [] },
    Recording { ..air, gas: [] },
    Recording { ..air, gas: stuck },
  )
  expect outcome_of(broken) == :rejected(:too_few_samples(Coverage { present: 0, expected: 3600 }))
}

test "a few samples of any values are too few" (readings: List<(u8, Wind, Co2)>) {
  var air = Recording { wind: [], gas: [] }, at = period.start
  for (gap, wind, co2) in readings {
    at += 10ms * (Int(gap) + 1)
    air.wind.push(Sample { at, reading: wind })
    air.gas.push(Sample { at: at + 3s, reading: co2 })
  }

  expect outcome_of(air) is :rejected(:too_few_samples(_))
}

type Position = Size where it < 3600
type Length = Size where 1 <= it <= 200  // up to a third of five minutes
type Garbage = Int where -99 <= it <= 99 and (it <= -20 or it >= 20)  // m/s

// What's reported, apart from the count of faulty samples and the note that it leads to.
fn apart_from_faults(outcome: Outcome) -> Outcome {
  :measured(measurement) = outcome else return outcome
  concerns = measurement.findings.concerns.filter(concern => concern is not :spiky)
  findings = Findings { ..measurement.findings, faulty_samples: 0, concerns }
  outcomes.judge(findings, measurement.still_below)
}

// Puts `value(index)` in one component of some samples, and expects the same half hour as if they
// had never arrived.
fn expect_as_if_lost(
  is_still: Bool,
  component: Component,
  first: Size,
  end: Size,
  value: fn(Size) -> Speed,
) {
  var air = record(Weather { friction_velocity: if is_still { 0.15 } else { 0.5 } })
  lost = outcome_of(Recording { ..air, wind: air.wind[..first] + air.wind[end..] })
  for index in first..end { component.set(edit air.wind[index].reading, value(index)) }

  outcome = outcome_of(air)
  if is_still { expect outcome is :rejected(_) }
  expect apart_from_faults(outcome) == apart_from_faults(lost)
  if outcome is :measured(kept) {
    expect kept.findings.faulty_samples == end - first
    expect kept.findings.concerns.has(:spiky) == (end - first > 72)
  }
}

test "a burst of garbage has no part in a half hour" (
  is_still: Bool,
  component: Component,
  first: Position,
  length: Length,
  garbage: Garbage,
) {
  end = min(first + length, 3600)
  expect_as_if_lost(is_still, component, first, end, index => F64(garbage) + F64(index).sin())
}

type GasPosition = Size where it < 3592  // The rest are past the half hour's end.
type GasGarbage = Int where -300 <= it <= 4000 and (it <= -25 or it >= 25)  // µmol/mol

test "a burst of wild gas has no part in a half hour" (
  first: GasPosition,
  length: Length,
  garbage: GasGarbage,
) {
  var air = record()
  end = min(first + length, 3592)
  lost = outcome_of(Recording { ..air, gas: air.gas[..first] + air.gas[end..] })
  for edit sample in air.gas[first..end] { sample.reading += F64(garbage) }

  expect apart_from_faults(outcome_of(air)) == apart_from_faults(lost)
  found = findings_of(air)
  expect found.faulty_samples == end - first and found.concerns.has(:spiky) == (end - first > 72)
}

test "the gas past a half hour's end is wild only by its own median" {
  var air = record()
  air.gas.append(forest.record(period.end(), Weather { rate: 2 }).gas[..52])
  (length, faulty) = each((20, 20), (60, 0))
  for edit sample in air.gas[3592..3592 + length] { sample.reading += 90.0 }
  expect findings_of(air).faulty_samples == faulty
}

test "a half hour is spiky once over 1% of both instruments' samples are faulty" {
  expect_as_if_lost(false, :u, 100, 100 + each(72, 73), index => 50.0 + F64(index).sin())
}

type FrozenLength = Size where 21 <= it <= 3600  // from 10 s to the whole half hour
type Ordinary = Int where -30 <= it <= 30        // tenths of a m/s

test "a frozen speed has no part in a half hour" (
  is_still: Bool,
  component: Component,
  start: Position,
  length: FrozenLength,
  speed: Ordinary,
) {
  first = min(start, 3600 - length)
  expect_as_if_lost(is_still, component, first, first + length, _ => F64(speed) / 10.0)
}

type Spell = Size where 8 <= it <= 40  // frozen samples between bursts
type Burst = Size where 1 <= it <= 6
type Bursts = Size where 2 <= it <= 60

test "a frozen speed has no part in a half hour, however it's broken up by garbage" (
  is_still: Bool,
  component: Component,
  start: Position,
  spell: Spell,
  burst: Burst,
  bursts: Bursts,
  speed: Ordinary,
  garbage: Garbage,
) {
  length = bursts * (spell + burst) + spell
  first = min(start, 3600 - length)
  expect_as_if_lost(is_still, component, first, first + length, index => {
    if (index - first) % (spell + burst) < spell { F64(speed) / 10.0 } else { F64(garbage) }
  })
}

test "a broken freeze is found even if it's long enough to make its garbage look ordinary" {
  expect_as_if_lost(false, :v, 0, 305, index => if index % 11 < 8 { 0.0 } else { 20.0 })
}

// ## A forest that's as rough as a real one

type Correlation = Int where 30 <= it <= 40  // hundredths
type Jitter = Int where 0 <= it <= 100       // ms, which is up to a fifth of an interval
type Drift = Int where -20 <= it <= 20       // µmol/mol

data Roughness { correlation: Correlation, jitter: Jitter, drift: Drift, which: u16 }

// Each half hour has different eddies.
fn Roughness.period(self) -> Period { Period { start: period.start + 30m * Int(@which) } }

fn Roughness.record(self, weather: Weather) -> Recording {
  (correlation, drift, jitter) = (F64(@correlation) / 100.0, F64(@drift), 1ms * @jitter)
  forest.record(@period().start, Weather { ..weather, rate: 2, correlation, drift, jitter })
}

fn Roughness.outcome_of(self, air: Recording) -> Outcome {
  calculate(@period(), air.wind, air.gas, slow_site)
}

// The gas after a half hour's end begins a new five minutes, so it has its own deviation. That
// comes from just a few seconds, and may be so small that an eddy is taken for a spike.
fn Roughness.spikes_past_end(self, air: Recording) -> Int {
  past_end = air.gas.filter(sample => sample.at >= @period().end())
  past_end.size - cleaning.clean_gas(past_end).size
}

test "the gas past a half hour's end is judged by its own deviation" {
  rough = Roughness { correlation: 30, jitter: 0, drift: 19, which: 194 }
  air = rough.record(Weather {})
  expect rough.spikes_past_end(air) == 1
  expect rough.outcome_of(air) is :measured(kept) and kept.findings.faulty_samples == 1
}

test "the rough forest's updrafts and gas are as weakly related as it says" {
  air = Roughness { correlation: 30, jitter: 100, drift: 0, which: 0 }.record(Weather {})
  pairs = pairing.pair(air.wind, air.gas, 4s, 200ms)
  deviation = statistics.deviation(pairs, pair => pair.gas.reading)
  expect (fluxes.transport(pairs, tilt.fit(air.wind), no_drift) / (0.6 * deviation) + 0.3).abs()
    < 0.01
  expect pairs.count(pair => pair.gas.at - pair.wind.at != 4s) > 3500
}

test "in a rough forest, the delay and the exchange are right" (rough: Roughness, is_day: Bool) {
  flux = if is_day { -20 } else { 6 }
  air = rough.record(Weather { flux: F64(flux) })
  :measured(kept) = rough.outcome_of(air) else panic("it wasn't measured")
  found = kept.findings
  expect found.faulty_samples == rough.spikes_past_end(air) and found.coverage.percent() >= 99.8
  expect (found.friction_velocity - 0.5).abs() <= 0.01 and (found.tilt - 4).abs() <= 0.2
  expect found.delay_ms == 4000 and (found.flux - Flux.units(100 * flux)).abs() <= 0.2
}

test "a night's delay is found in a half hour whose updrafts began with a trend" {
  rough = Roughness { correlation: 30, jitter: 0, drift: -13, which: 9 }
  outcome = rough.outcome_of(rough.record(Weather { flux: 6.0 }))
  expect outcome is :measured(kept) and kept.findings.delay_ms == 4000
}

test "in a rough forest, still air isn't measured" (rough: Roughness) {
  air = rough.record(Weather { flux: 6.0, friction_velocity: 0.18 })
  expect rough.outcome_of(air) is :rejected(:still_air(_, _))
}

test "in a rough forest, spikes and lost packets shift nothing" (given: Roughness) {
  rough = Roughness { ..given, drift: given.drift / 4 }
  var air = rough.record(Weather {}), rng = random.new(rough.which)
  air.wind.retain(_ => rng.chance(0.98))
  air.gas.retain(_ => rng.chance(0.98))
  for index in 100..3400 by 200 {
    air.wind[index].reading.w = 15.0
    air.gas[index].reading += 60.0
  }

  :measured(kept) = rough.outcome_of(air) else panic("it wasn't measured")
  expect kept.findings.delay_ms == 4000
    and kept.findings.faulty_samples == 34 + rough.spikes_past_end(air)
  expect (kept.findings.flux + 20).abs() <= 1.5
}

// ## Drift

type Rise = Int where -100 <= it <= 100  // µmol/mol in the half hour
type Lift = Int where -50 <= it <= 50    // cm/s that the updrafts rise by meanwhile
type Outage = Size where it <= 200       // gas samples that are lost in a row

// Real updrafts have a trend of their own, and real samples aren't evenly spread.
data Uneven { rough: Roughness, lift: Lift, outage_at: Position, outage: Outage }

fn Uneven.record(self, flux: F64) -> Recording {
  var air = @rough.record(Weather { flux }), rng = random.new(@rough.which)
  for index, edit sample in air.wind {
    sample.reading.w += F64(@lift) / 100.0 * (F64(index) / 3600.0 - 0.5)
  }

  air.gas.remove_range(@outage_at, min(@outage_at + @outage, 3600))
  air.wind.retain(_ => rng.chance(0.99))
  air
}

// This skips cleaning, so that the same samples are kept whatever the gas does.
fn Uneven.findings_of(self, air: Recording) -> Findings {
  :measured(kept) =
    measure(@rough.period(), air.wind, air.gas, 0, slow_site) else panic("it wasn't measured")
  kept.findings
}

test "with the same samples kept, a steady drift changes neither flux nor grade" (
  uneven: Uneven,
  rise: Rise,
) {
  var air = uneven.record(flux: each(-20.0, 6.0, 0.0))
  level = uneven.findings_of(air)
  for edit sample in air.gas {
    sample.reading += F64(rise) * (sample.at - uneven.rough.period().start).float_seconds() / 1800.0
  }

  drifted = uneven.findings_of(air)
  expect (drifted.flux - level.flux).abs() <= 0.01
  expect Findings { ..drifted, flux: level.flux } == level
}

// A plain model of the flux. A line through the gas accounts for some of the covariance, by way of
// the updrafts' own trend, and that's taken off.
fn flux_without_line(pairs: [Pair], axes: Axes) -> F64 {
  points = pairs.map(pair => {
    seconds = (pair.gas.at - pairs[0].gas.at).float_seconds()
    (axes.up.speed(pair.wind.reading), F64(pair.gas.reading), seconds)
  })

  both = statistics.covariance(points, ((up, _, _)) => up, ((_, gas, _)) => gas)
  lift = statistics.covariance(points, ((up, _, _)) => up, ((_, _, time)) => time)
  rise = statistics.covariance(points, ((_, gas, _)) => gas, ((_, _, time)) => time)
  spread = statistics.deviation(points, ((_, _, time)) => time).powi(2)
  40.071 * (both - lift * rise / spread)
}

test "the line that's taken out is the one that fits the paired gas best" (
  uneven: Uneven,
  bend: Rise,
) {
  var air = uneven.record(flux: -20.0)

  // With a curved drift, the best line depends on which gas it's fitted to.
  for index, edit sample in air.gas { sample.reading += F64(bend) * (F64(index) / 3600.0).powi(2) }
  air.wind.remove_range(0, 40)

  found = uneven.findings_of(air)
  pairs = pairing.pair(air.wind, air.gas, 1ms * found.delay_ms, 300ms)
  expected = flux_without_line(pairs, tilt.fit(air.wind))
  expect (F64(found.flux.units) / 100.0 - expected).abs() <= 0.01
}

// ## Clocks

// The half hour that's `index` from the first, over slow eddies, if the gas clock is `fast` ahead.
fn with_gas_clock(index: Int, fast: Duration, correlation: F64 = 0.4) -> Outcome {
  own = Period { start: period.start + 30m * index }
  weather = Weather { rate: 2, correlation, eddy_life: 10.0, delay: 4s + fast }
  around = [-30m, 0m, 30m].map(offset => forest.record(own.start + offset, weather))
  gas = around.flat_map(air => air.gas.filter(it => own.start <= it.at < own.end() + 30s))
  calculate(own, around[1].wind, gas, Site { rate: 2 })
}

fn is_reported(outcome: Outcome) -> Bool {
  outcome is :measured(kept) and kept.findings.grade() is not :poor
}

test "two days of slow eddies are all reported, and none is if the gas clock is a minute fast" {
  set_time_limit(120s)
  (fast, reported) = each((0s, 96), (1m, 0))
  expect List.filled_by(96, index => with_gas_clock(index, fast)).count(is_reported) == reported
}

// In tenths of a second. With the tube's 4 s, the gas is within two minutes of its wind, and well
// outside the search.
type ClockError = Int where -1240 <= it <= 1160 and (it <= -150 or it >= 150)

test "however far one clock is out, up to two minutes, no flux is reported" (
  index: u16,
  error: ClockError,
) {
  set_time_limit(120s)
  expect not is_reported(with_gas_clock(Int(index), 100ms * error, correlation: 0.5))
}
