// The half hours that exchanges are calculated for. They begin on the hour and the half hour.
import time

pub const length = 30m

// How many hours local time is ahead of UTC.
pub type UtcOffset = Int where -12 <= it <= 14

pub data Period { start: Moment }
pub Period is Ordered

pub fn containing(at: Moment) -> Period { Period { start: at.round_down(length) } }

// The half hours of a local day, from midnight on.
pub fn of_day(date: time.Date, offset: UtcOffset) -> List<Period> {
  claim result.size == 48
  claim every index, period in result { period.start.micros() == start_of(date, offset, index) }

  midnight = date.start_of_day() - 1h * offset
  List.filled_by(48, index => Period { start: midnight + length * index })
}

// When a half hour begins, in microseconds. `index` counts on from 0 at the date's local midnight.
pub spec fn start_of(date: time.Date, offset: UtcOffset, index: Int) -> Int {
  date.start_of_day().micros() + 1_800_000_000 * (index - 2 * offset)
}

// **Listing.** Whatever its time, a sample's half hour holds it, and is one of its local day's.
pub proof fn every_time_is_listed(at: Moment, date: time.Date, offset: UtcOffset) {
  spec midnight = date.start_of_day() - 1h * offset

  require midnight <= at < midnight + 24h

  claim containing(at).start <= at < containing(at).end()
  claim of_day(date, offset).has(containing(at))
}

pub fn Period.end(self) -> Moment { @start + length }

expect containing(Moment.from_ms(1_799_999)).start == Moment.from_ms(0)
expect containing(Moment.from_ms(1_800_000)).start == Moment.from_ms(1_800_000)
