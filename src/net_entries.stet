// What a researcher is told about one half hour's net flux, which is its flux plus its storage.
import ./entries { Entry, Part, Value }
import ./filling
import ./marks { Mark }
import ./periods { Period }
import ./protocol { Days }
import ./quality
import ./site { Site }
import ./state { State }
import ./storage { Storage }

// `plain` is what PERIODS has. While the net flux is pending, so is that, and there's no storage.
pub data NetEntry { value: Value, plain: Entry, storage: Storage? }

pub fn NetEntry.part(self) -> Part { Part { ..@plain.part(), value: @value } }

pub fn of_days(state: State, days: Days, now: Moment, site: Site) -> List<NetEntry> {
  spec all = days.periods(site.utc_offset)

  claim result.size == all.size
  claim every index, entry in result { identical(entry, entry_for(state, all[index], now, site)) }

  days.periods(site.utc_offset).map(period => entry_for(state, period, now, site))
}

fn entry_for(state: State, period: Period, now: Moment, site: Site) -> NetEntry {
  // **Net flux.** It's measured exactly when both the flux and the storage were, and is their sum.
  claim (result.value is :measured(_)) == (filling.measured_flux(state, period, :net) is not none)
  claim if result.value is :measured(shown) {
    state.closed.row(period) is some(:measured(saved))
      and not quality.has_serious(saved.findings.concerns)
      and storage.of(state, period) is some(stored)
      and shown == saved.findings.flux + stored
  }

  // A gap is filled in only with its own net estimate, and is missing only if it has none.
  claim if result.value is :filled(shown) { filling.estimate(state, period, :net) == shown }
  claim if result.value is :missing { filling.estimate(state, period, :net) is none }

  // The rest is the half hour's own, unless it's pending.
  claim if result.value is :pending {
    result.plain is :pending and result.storage is none
  } else {
    identical(result.plain, entries.entry_for(state, period, now, site))
      and result.storage == storage.of(state, period)
  }

  plain = entries.entry_for(state, period, now, site)
  if plain is :pending
      or is_settling(state, Mark { at: period.start }, now, site)
      or is_settling(state, Mark { at: period.end() }, now, site) {
    return NetEntry { value: :pending, plain: :pending, storage: none }
  }

  found = storage.of(state, period)
  if plain is :measured(own) and storage.net_flux(own.findings.flux, found) is some(net_flux) {
    return NetEntry { value: :measured(net_flux), plain, storage: found }
  }

  estimate = filling.estimate(state, period, :net)
    else return NetEntry { value: :missing, plain, storage: found }
  NetEntry { value: :filled(estimate), plain, storage: found }
}

// A mark that has every height counts until it's really closed, so that its rows don't say
// `no_storage` for a moment first.
fn is_settling(state: State, mark: Mark, now: Moment, site: Site) -> Bool {
  if state.closed_marks.has(mark) { return false }
  progress = state.open_marks.get(mark) else return now < mark.end() + site.settle
  progress.is_complete(site.heights()) or now < progress.quiet_from(mark) + site.settle
}
