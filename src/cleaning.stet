// Removes the samples that a faulty instrument made. Nothing is put in their place, so they count
// as missing, and the others keep their times.
part proofs/cleaning

import ./samples { Co2, Sample, Wind, is_in_order }
import ./statistics
import ./subsequences { is_subsequence }

// A spike is this many standard deviations from the samples around it.
const spike_deviations = 7.0

// A wild sample is this far from its block's median, both in standard deviations and in its units.
const wild_deviations = 7.0
const wild_speed = 2.0  // m/s
const wild_gas = 20.0   // µmol/mol

// The deviation is measured over blocks of this length, so that it follows the weather.
const block_length = 5m

// A longer run of extreme values is taken for a real gust or puff of gas, unless it's wild.
const longest_spike = 3

// Real air never gives exactly the same reading for this long.
const stuck_after = 10s

// These are the smallest jumps that can be faults, so that a sensor's own noise isn't taken for one
// when the air is very steady.
const speed_jump = 0.5
const temperature_jump = 1.0
const gas_jump = 1.0

// Both of these take samples in order of time.
pub fn clean_wind(all: [Sample<Wind>]) -> List<Sample<Wind>> {
  require every i in 1..all.size { all[i - 1].at < all[i].at }

  // **Cleaning.** It returns only samples that it was given, unchanged and in their order.
  claim is_subsequence(result, all)

  // **Stuck.** It returns no sample from 10 s or more in which u, v or w stayed the same.
  claim has_no_stuck_wind(result, all)

  // **Wild.** Nor does it return one that's wild, among those of its five minutes that aren't
  // stuck.
  claim is_subsequence(result, never_wild_wind(without_stuck_wind(all)))

  moving = without_stuck_wind(all)
  var kept = without_wild_wind(moving)
  kept = without_spikes(kept, speed_jump, wind => wind.u)
  kept = without_spikes(kept, speed_jump, wind => wind.v)
  kept = without_spikes(kept, speed_jump, wind => wind.w)
  kept = without_spikes(kept, temperature_jump, wind => wind.temperature)
  proof subsequences.adds_nothing(kept, moving)
  kept
}

pub fn clean_gas(all: [Sample<Co2>]) -> List<Sample<Co2>> {
  require every i in 1..all.size { all[i - 1].at < all[i].at }

  claim is_subsequence(result, all)
  claim has_none_stuck(result, all, co2 => co2)
  claim is_subsequence(result, never_wild_gas(without_stuck_gas(all)))

  moving = without_stuck_gas(all)
  kept = without_spikes(without_wild_gas(moving), gas_jump, co2 => co2)
  proof subsequences.adds_nothing(kept, moving)
  kept
}

// Every freeze is found before any is removed, since that could shorten or join another speed's. A
// slow thermometer often repeats, so the temperature isn't looked at.
fn without_stuck_wind(all: [Sample<Wind>]) -> List<Sample<Wind>> {
  claim is_subsequence(result, all)
  claim if is_in_order(all) { has_no_stuck_wind(result, all) }

  u = freezes_of(all, speed_jump, wind => wind.u)
  v = freezes_of(all, speed_jump, wind => wind.v)
  w = freezes_of(all, speed_jump, wind => wind.w)
  outside_of(all, u + v + w)
}

fn without_stuck_gas(all: [Sample<Co2>]) -> List<Sample<Co2>> {
  claim is_subsequence(result, all)
  claim if is_in_order(all) { has_none_stuck(result, all, co2 => co2) }

  outside_of(all, freezes_of(all, gas_jump, co2 => co2))
}

// A time in which a value was stuck. Both ends are included.
type Freeze { first: Moment, last: Moment }

fn is_during(at: Moment, freezes: [Freeze]) -> Bool {
  freezes.any(freeze => freeze.first <= at <= freeze.last)
}

fn outside_of<T: Plain>(all: [Sample<T>], freezes: [Freeze]) -> List<Sample<T>> {
  claim is_subsequence(result, all)
  claim every sample in result { not is_during(sample.at, freezes) }

  all.filter(sample => not is_during(sample.at, freezes))
}

// A brief jump doesn't end a freeze, any more than a lost packet does. That can't be left to the
// rules for spikes and wild samples, since a freeze distorts the deviation that they go by.
fn freezes_of<T: Plain>(all: [Sample<T>], smallest_jump: F64, value: fn(T) -> F64) -> List<Freeze> {
  claim if is_in_order(all) { has_every_stuck_time(result, all, value) }

  long_runs(all, value) + long_runs(without_interruptions(all, smallest_jump, value), value)
}

fn without_interruptions<T: Plain>(
  all: [Sample<T>],
  smallest_jump: F64,
  value: fn(T) -> F64,
) -> List<Sample<T>> {
  runs = all.chunks_by(sample => value(sample.reading))
  var kept = List<Sample<T>>(), index: Size = 0
  while index < runs.size {
    run = runs[index]
    kept.extend(run)
    index += 1

    // The next run that's near this one's value resumes it, if it's equal and they outnumber those
    // between.
    (level, deadline) = (value(run[0].reading), run[run.size - 1].at + stuck_after)
    var between = 0
    for next in index..runs.size {
      first = runs[next][0]
      distance = (value(first.reading) - level).abs()
      if first.at >= deadline { break }
      if distance == 0.0 and between < run.size + runs[next].size { index = next }
      if distance <= smallest_jump { break }
      between += runs[next].size
    }
  }

  kept
}

fn long_runs<T: Plain>(all: [Sample<T>], value: fn(T) -> F64) -> List<Freeze> {
  claim if is_in_order(all) { has_every_stuck_time(result, all, value) }

  var freezes = List<Freeze>()
  runs = all.chunks_by(sample => value(sample.reading))
  for done, run in runs {
    invariant every earlier in runs[..done] {
      if is_long(earlier) {
        freezes.has(Freeze { first: earlier[0].at, last: earlier[earlier.size - 1].at })
      }
    }

    (first, last) = (run[0].at, run[run.size - 1].at)
    if last - first >= stuck_after { freezes.push(Freeze { first, last }) }
  }

  prove if is_in_order(all) { has_every_stuck_time(freezes, all, value) } by {
    stuck_samples_are_in_long_runs(all, value)
  }

  freezes
}

fn without_wild_wind(all: [Sample<Wind>]) -> List<Sample<Wind>> {
  claim is_subsequence(result, all)
  claim identical(result, never_wild_wind(all))

  blocks = all.chunks_by(sample => sample.at.round_down(block_length))
  proof subsequences.of_each(blocks, block => not_wild_wind_in(block))
  blocks.flat_map(block => tame_wind_in(block))
}

fn without_wild_gas(all: [Sample<Co2>]) -> List<Sample<Co2>> {
  claim is_subsequence(result, all)
  claim identical(result, never_wild_gas(all))

  blocks = all.chunks_by(sample => sample.at.round_down(block_length))
  proof subsequences.of_each(blocks, block => not_wild_gas_in(block))
  blocks.flat_map(block => tame_gas_in(block))
}

// All three limits come from the same samples, so that none depends on what another removes.
fn tame_wind_in(block: [Sample<Wind>]) -> List<Sample<Wind>> {
  claim identical(result, not_wild_wind_in(block))

  u = band_of(block.map(sample => sample.reading.u), wild_speed)
  v = band_of(block.map(sample => sample.reading.v), wild_speed)
  w = band_of(block.map(sample => sample.reading.w), wild_speed)

  block.filter(sample => {
    u.has(sample.reading.u) and v.has(sample.reading.v) and w.has(sample.reading.w)
  })
}

fn tame_gas_in(block: [Sample<Co2>]) -> List<Sample<Co2>> {
  claim identical(result, not_wild_gas_in(block))

  band = band_of(block.map(sample => sample.reading), wild_gas)
  block.filter(sample => band.has(sample.reading))
}

// The values that are within `limit` of a block's median.
type Band { median: F64, limit: F64 }

// The values that aren't wild.
fn band_of(values: [F64], smallest_limit: F64) -> Band {
  limit = max(wild_deviations * statistics.robust_deviation(values), smallest_limit)
  Band { median: statistics.median(values), limit }
}

fn Band.has(self, value: F64) -> Bool { (value - @median).abs() <= @limit }

fn without_spikes<T: Plain>(
  all: [Sample<T>],
  smallest_jump: F64,
  value: fn(T) -> F64,
) -> List<Sample<T>> {
  claim is_subsequence(result, all)

  var kept = List<Sample<T>>()
  blocks = all.chunks_by(sample => sample.at.round_down(block_length))
  for done, block in blocks {
    invariant is_subsequence(kept, blocks[..done].flat_map(earlier => earlier))

    smooth = smooth_in(block, smallest_jump, value)
    proof subsequences.of_joined(kept, blocks[..done].flat_map(earlier => earlier), smooth, block)
    kept.append(smooth)
  }

  kept
}

// Spikes that are close together would outvote the samples between them in a local median. So those
// that stand out from the whole block are removed first.
fn smooth_in<T: Plain>(
  block: [Sample<T>],
  smallest_jump: F64,
  value: fn(T) -> F64,
) -> List<Sample<T>> {
  claim is_subsequence(result, block)

  values = block.map(sample => value(sample.reading))
  limit = max(spike_deviations * statistics.robust_deviation(values), smallest_jump)
  band = Band { median: statistics.median(values), limit }
  rest = without_indexes(block, index => is_brief_jump(values, index, band))

  rest_values = rest.map(sample => value(sample.reading))
  without_indexes(
    rest,
    index => (rest_values[index] - local_median(rest_values, index)).abs() > limit,
  )
}

fn without_indexes<T: Plain>(all: [Sample<T>], is_removed: fn(Size) -> Bool) -> List<Sample<T>> {
  claim is_subsequence(result, all)

  var kept = List<Sample<T>>()
  for index, sample in all {
    invariant is_subsequence(kept, all[..index])

    if not is_removed(index) { kept.push(sample) }
  }

  kept
}

// Whether a value is in a short run that's outside the band, and is as far from both of that run's
// neighbors. The tip of a real puff is outside the band too, but its neighbors are near.
fn is_brief_jump(values: [F64], index: Size, band: Band) -> Bool {
  if band.has(values[index]) { return false }

  var first: Size = index, end: Size = index + 1
  while end - first <= longest_spike and first > 0 and not band.has(values[first - 1]) {
    first -= 1
  }

  while end - first <= longest_spike and end < values.size and not band.has(values[end]) {
    end += 1
  }

  neighbors = values[..first].last_items(1) + values[end..].first_items(1)
  end - first <= longest_spike
    and neighbors.all(neighbor => (values[index] - neighbor).abs() > band.limit)
}

// The window stays whole at the ends of the list, so that a spike there is still outvoted.
fn local_median(values: [F64], index: Size) -> F64 {
  width = min(2 * longest_spike + 1, values.size)
  first = (index - longest_spike).clamp(0, values.size - width)
  statistics.median(values[first..first + width])
}

// ## What the claims mean

spec fn has_no_stuck_wind(kept: [Sample<Wind>], all: [Sample<Wind>]) -> Bool {
  has_none_stuck(kept, all, wind => wind.u)
    and has_none_stuck(kept, all, wind => wind.v)
    and has_none_stuck(kept, all, wind => wind.w)
}

spec fn has_none_stuck<T: Plain>(kept: [Sample<T>], all: [Sample<T>], value: fn(T) -> F64) -> Bool {
  every index in 0..all.size {
    if is_stuck(all, index, value) {
      every sample in kept { sample.at != all[index].at }
    }
  }
}

spec fn is_stuck<T: Plain>(all: [Sample<T>], index: Int, value: fn(T) -> F64) -> Bool {
  0 <= index < all.size and any first in 0..=index {
    any last in index..all.size { is_frozen(all, first, last, value) }
  }
}

spec fn is_frozen<T: Plain>(all: [Sample<T>], first: Int, last: Int, value: fn(T) -> F64) -> Bool {
  0 <= first <= last < all.size
    and all[last].at - all[first].at >= 10s
    and every between in first..=last { value(all[between].reading) == value(all[first].reading) }
}

spec fn never_wild_wind(all: [Sample<Wind>]) -> [Sample<Wind>] {
  all.chunks_by(sample => sample.at.round_down(5m)).flat_map(block => not_wild_wind_in(block))
}

spec fn never_wild_gas(all: [Sample<Co2>]) -> [Sample<Co2>] {
  all.chunks_by(sample => sample.at.round_down(5m)).flat_map(block => not_wild_gas_in(block))
}

spec fn not_wild_wind_in(block: [Sample<Wind>]) -> List<Sample<Wind>> {
  claim is_subsequence(result, block) by {
    subsequences.of_filtered(block, sample => is_tame_wind(sample.reading, block))
  }

  block.filter(sample => is_tame_wind(sample.reading, block))
}

spec fn not_wild_gas_in(block: [Sample<Co2>]) -> List<Sample<Co2>> {
  claim is_subsequence(result, block) by {
    subsequences.of_filtered(block, sample => is_tame_gas(sample.reading, block))
  }

  block.filter(sample => is_tame_gas(sample.reading, block))
}

spec fn is_tame_wind(wind: Wind, block: [Sample<Wind>]) -> Bool {
  is_tame(wind.u, block.map(other => other.reading.u), 2.0)
    and is_tame(wind.v, block.map(other => other.reading.v), 2.0)
    and is_tame(wind.w, block.map(other => other.reading.w), 2.0)
}

spec fn is_tame_gas(co2: Co2, block: [Sample<Co2>]) -> Bool {
  is_tame(co2, block.map(other => other.reading), 20.0)
}

spec fn is_tame(value: F64, values: [F64], least: F64) -> Bool {
  if values.size == 0 { return true }
  distance = (value - statistics.median(values)).abs()
  distance <= max(7.0 * statistics.robust_deviation(values), least)
}
