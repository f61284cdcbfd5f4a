// The half hours that exchanges are calculated for. They begin on the hour and the half hour.
import time

pub const length = 30m

// How many hours local time is ahead of UTC.
pub type UtcOffset = Int where -12 <= it <= 14

pub data Period { start: Moment }
pub Period is Ordered

pub fn containing(at: Moment) -> Period { Period { start: round_down(at, length) } }

// The half hours of a local day, from midnight on.
pub fn of_day(date: time.Date, offset: UtcOffset) -> List<Period> {
  midnight = date.start_of_day() - 1h * offset
  List.filled_by(48, index => Period { start: midnight + length * index })
}

pub fn Period.end(self) -> Moment { @start + length }

pub fn round_down(at: Moment, step: Duration) -> Moment {
  at - Duration.from_ms(at.ms().floor_mod(step.ms()))
}

expect containing(Moment.from_ms(1_799_999)).start == Moment.from_ms(0)
expect containing(Moment.from_ms(1_800_000)).start == Moment.from_ms(1_800_000)
