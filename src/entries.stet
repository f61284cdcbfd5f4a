// What a researcher is told about one half hour. Every report is made from these entries.
import ./filling { Estimate }
import ./outcomes { Flux, Gap, Measurement }
import ./periods { Period }
import ./protocol { Days }
import ./quality
import ./site { Site }
import ./state { State }

// In grams of carbon for each m². It's positive when the forest takes carbon in.
pub type Uptake = Decimal(4)

pub type Usable = Measurement where it.findings.grade() is not :poor
pub type Poor = Measurement where it.findings.grade() is :poor

// Why a half hour isn't reported as measured.
pub type Reason = rejected(Gap) | poor(Poor)

pub type Entry =
  | measured(Usable)
  | filled(Reason, Estimate)
  | missing(Reason)  // There's nothing to fill it in from.
  | pending          // It isn't over, or its samples are still being collected.

// The flux that a half hour is reported with, plain or net, and where that came from.
pub type Value = measured(Flux) | filled(Estimate) | missing | pending

// All that a total needs to know of a half hour.
pub data Part { value: Value, is_poor: Bool }

pub fn Entry.part(self) -> Part {
  match self {
    :measured(measurement) => Part { value: :measured(measurement.findings.flux), is_poor: false }
    :filled(reason, estimate) => Part { value: :filled(estimate), is_poor: reason is :poor(_) }
    :missing(reason) => Part { value: :missing, is_poor: reason is :poor(_) }
    :pending => Part { value: :pending, is_poor: false }
  }
}

// Both the rows and the totals start from this list, so they can't disagree about the half hours.
pub fn of_days(state: State, days: Days, now: Moment, site: Site) -> List<Entry> {
  spec all = days.periods(site.utc_offset)

  claim result.size == all.size
  claim every index, entry in result { identical(entry, entry_for(state, all[index], now, site)) }

  days.periods(site.utc_offset).map(period => entry_for(state, period, now, site))
}

pub fn entry_for(state: State, period: Period, now: Moment, site: Site) -> Entry {
  // **Reporting.** A half hour is reported as measured exactly when it was closed as measured, and
  // isn't poor.
  claim (result is :measured(_))
    == (state.closed.row(period) is some(:measured(saved))
      and not quality.has_serious(saved.findings.concerns))
  claim if result is :measured(shown) { state.closed.row(period) == some(:measured(shown)) }

  // A gap is filled in only with its own estimate, and is missing only if it has none.
  claim if result is :filled(_, shown) { filling.estimate(state, period, :plain) == shown }
  claim if result is :missing(_) { filling.estimate(state, period, :plain) is none }

  // A closed half hour is never pending, and keeps the reason that it was closed with.
  claim if state.closed.row(period) is some(:rejected(gap)) {
    result is :filled(:rejected(shown), _) | :missing(:rejected(shown)) and shown == gap
  }

  claim if state.closed.row(period) is some(:measured(saved)) {
    result is :measured(_)
      or (result is :filled(:poor(shown), _) | :missing(:poor(shown)) and shown == saved)
  }

  // No other half hour is reported as poor.
  claim if result is :filled(:poor(shown), _) | :missing(:poor(shown)) {
    state.closed.row(period) == some(:measured(shown))
  }

  reason: Reason = match state.closed.get(period) {
    some(:measured(measurement)) if measurement.findings.grade() is :poor => :poor(measurement)
    some(:measured(measurement)) => return :measured(measurement)
    some(:rejected(gap)) => :rejected(gap)
    none => :rejected(gap_so_far(state, period, now, site) else return :pending)
  }

  estimate = filling.estimate(state, period, :plain) else return :missing(reason)
  :filled(reason, estimate)
}

// **Independence.** What's saved for the marks makes no difference to an entry.
pub proof fn marks_are_ignored(a: State, b: State, period: Period, now: Moment, site: Site) {
  require identical(a.open, b.open), identical(a.closed, b.closed)

  claim if entry_for(a, period, now, site) returns first {
    if entry_for(b, period, now, site) returns second { identical(first, second) }
  }

  filling.marks_are_ignored(a, b, period)
}

// For a half hour that isn't closed. Returns none if it's too soon to say.
fn gap_so_far(state: State, period: Period, now: Moment, site: Site) -> Gap? {
  if state.open.get(period) is some(progress) { return :too_few_samples(try progress.shortfall) }
  if now < period.end() + site.settle { none } else { :no_samples }
}

// A half hour is 1,800 s, and a µmol of CO2 has 12.011 µg of carbon.
pub fn uptake_of(flux: Flux) -> Uptake {
  // **Grams.** It's right to the nearest 0.0001 g. Each 0.01 µmol/m²/s downward is 2.16198 of
  // those.
  claim -50_000 <= 100_000 * result.units + 216_198 * flux.units <= 50_000

  Uptake.from_ratio(-flux.units * 1800 * 12_011, 100 * 1_000_000_000, :half_even)
    else panic("the uptake is a smaller number than the flux")
}

expect uptake_of(-20) == 0.4324 and uptake_of(6) == -0.1297
