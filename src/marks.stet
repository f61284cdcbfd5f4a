// The moments at which the profile's levels are taken. Each :00 and :30 is one, so a half hour has
// a mark at each end, and shares it with its neighbor.
import ./periods

// A mark's readings run from this long before it, up to this long after.
const reach = 5m

pub data Mark { at: Moment }
pub Mark is Ordered

// Returns none for a time that's between marks.
pub fn containing(at: Moment) -> Mark? {
  // **Marks.** A time belongs to the :00 or :30 that it's within five minutes of, and to no other.
  // That's for 12,000 years either side of 1970, which is more than a stamp's four digits allow.
  claim if -380_000_000_000 < at.seconds() < 380_000_000_000 {
    every mark: Mark { (result == mark) == covers(mark, at) }
  }

  mark = Mark { at: periods.containing(at + reach).start }
  if at < mark.end() { mark } else { none }
}

pub fn Mark.end(self) -> Moment { @at + reach }

spec fn covers(mark: Mark, at: Moment) -> Bool {
  mark.at.micros() % 1_800_000_000 == 0
    and -300_000_000 <= at.micros() - mark.at.micros() < 300_000_000
}
