// The half hours that exchanges are calculated for. They begin on the hour and the half hour.

pub const length = 30m

pub data Period { start: Moment }
pub Period is Ordered

pub fn containing(at: Moment) -> Period { Period { start: round_down(at, length) } }

pub fn Period.end(self) -> Moment { @start + length }

pub fn round_down(at: Moment, step: Duration) -> Moment {
  at - Duration.from_ms(at.ms().floor_mod(step.ms()))
}

expect containing(Moment.from_ms(1_799_999)).start == Moment.from_ms(0)
expect containing(Moment.from_ms(1_800_000)).start == Moment.from_ms(1_800_000)
