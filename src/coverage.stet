// Counts how many of a half hour's samples are there.
import ./periods
import ./site { Rate }

pub type SampleCount = Int where 0 <= it <= 1800 * 50
pub type Percent = Decimal(1)

pub data Coverage { present: SampleCount, expected: SampleCount }
  where present <= expected and expected > 0

// `times` are in order, and are those in the half hour from `start`. Gaps are what's counted, so a
// burst of extra samples can't make up for a silence.
pub fn of(times: [Moment], start: Moment, rate: Rate) -> Coverage {
  // No sample is counted that isn't there.
  claim result.present <= times.size and result.expected == 1800 * rate

  half_interval = 500ms / rate
  var missed = 0, previous = start - half_interval
  for at in times {
    missed += missed_in(at - previous, rate)
    previous = at
  }

  missed += missed_in(start + periods.length + half_interval - previous, rate)
  expected = 1800 * rate
  Coverage { present: min(times.size, max(expected - missed, 0)), expected }
}

// A gap of up to one and a half intervals is only jitter.
fn missed_in(gap: Duration, rate: Rate) -> Int { max((gap.ms() * rate - 1500).ceil_div(1000), 0) }

// Rounded down, so that a half hour that falls short never shows as 90.0.
pub fn Coverage.percent(self) -> Percent { Percent.units(1000 * @present / @expected) }
