// Counts how many of a half hour's samples are there.
import ./periods
import ./site { Rate }

pub type SampleCount = Int where 0 <= it <= 1800 * 50
pub type Percent = Decimal(1)

pub data Coverage { present: SampleCount, expected: SampleCount }
  where present <= expected and expected > 0

// `times` are in order, and are those in the half hour from `start`. Gaps are what's counted, so a
// burst of extra samples can't make up for a silence.
pub fn of(times: [Moment], start: Moment, rate: Rate) -> Coverage {
  // No sample is counted that isn't there.
  claim result.present <= times.size and result.expected == 1800 * rate

  // **Gaps.** Each takes off the samples that should have come in it, and nothing else is taken
  // off.
  claim result.present == present_in(times, start, rate)

  // However many samples come at other times, they don't make up for a long silence.
  claim if has_long_silence(times, start) { result.present < 27 * 60 * rate }

  half_interval = 500ms / rate
  var missed = 0, previous = start - half_interval
  for done, at in times {
    invariant missed == missed_until_last(times[..done], start - half_interval, rate)
    invariant previous == if done == 0 { start - half_interval } else { times[done - 1] }

    missed += missed_in(at - previous, rate)
    previous = at
  }

  missed += missed_in(start + periods.length + half_interval - previous, rate)
  expected = 1800 * rate
  proof long_silence_is_missed(times, start, rate)
  Coverage { present: min(times.size, max(expected - missed, 0)), expected }
}

// A gap of up to one and a half intervals is only jitter.
fn missed_in(gap: Duration, rate: Rate) -> Int { max((gap.ms() * rate - 1500).ceil_div(1000), 0) }

// Rounded down, so that a half hour that falls short never shows as 90.0.
pub fn Coverage.percent(self) -> Percent { Percent.units(1000 * @present / @expected) }

// The half hour is taken to have a sample half an interval before it, and another as far after it.
pub spec fn present_in(times: [Moment], start: Moment, rate: Rate) -> Int {
  margin = 500ms / rate
  missed = missed_until_last(times + [start + 30m + margin], start - margin, rate)
  min(times.size, max(1800 * rate - missed, 0))
}

spec fn missed_until_last(times: [Moment], before: Moment, rate: Rate) -> Int {
  claim result >= 0

  last = times.last() else return 0
  earlier = times[..times.size - 1]
  missed_until_last(earlier, before, rate) + missed_between(earlier.last() else before, last, rate)
}

// A gap is rounded to whole intervals, and one of those is expected.
spec fn missed_between(from: Moment, to: Moment, rate: Rate) -> Int {
  max(((to - from).ms() * rate + 499) / 1000 - 1, 0)
}

// That's three minutes, and the most that could be jitter at the slowest rate.
pub spec fn has_long_silence(times: [Moment], start: Moment) -> Bool {
  opaque

  any from: Moment {
    start <= from <= start + 30m - 182s and is_silent(times, from, from + 182s)
  }
}

spec fn is_silent(times: [Moment], from: Moment, to: Moment) -> Bool {
  every at in times { at <= from or at >= to }
}

pub proof fn fewer_are_still_silent(fewer: [Moment], times: [Moment], start: Moment) {
  require every at in fewer { times.has(at) }

  claim if has_long_silence(times, start) { has_long_silence(fewer, start) }
}

proof fn long_silence_is_missed(times: [Moment], start: Moment, rate: Rate) {
  claim if has_long_silence(times, start) { present_in(times, start, rate) < 27 * 60 * rate }

  margin = 500ms / rate
  prove every from: Moment {
    if start <= from <= start + 30m - 182s and is_silent(times, from, from + 182s) {
      present_in(times, start, rate) < 27 * 60 * rate
    }
  } by {
    silence_is_missed(times + [start + 30m + margin], start - margin, rate, from)
  }
}

proof fn silence_is_missed(times: [Moment], before: Moment, rate: Rate, from: Moment) {
  require before <= from, from + 182s - from == 182s, is_silent(times, from, from + 182s)
  require times.last() is some(last) and last >= from + 182s

  claim missed_until_last(times, before, rate) > 180 * rate

  earlier = times[..times.size - 1]
  if earlier.last() is some(previous) and previous >= from + 182s {
    silence_is_missed(earlier, before, rate, from)
  }
}
