// Works out how fast gas built up under the top inlet, between a half hour's two marks. That gas
// came from the forest, but hasn't passed the tower.
import ./density
import ./marks { Mark }
import ./outcomes { Flux }
import ./periods { Period }
import ./profiles { Profile }
import ./state { State }

// The air's real temperature would make the same levels hold more gas in one half hour than in the
// next, and storages would then no longer cancel.
const air_temperature = 25.0  // °C

// It's positive when gas builds up.
pub type Storage = Flux

// In µmol of CO2 over each m² of ground.
type Column = Decimal(6)

pub fn of(state: State, period: Period) -> Storage? {
  spec first = profile_at(state, period.start)
  spec last = profile_at(state, period.end())

  // **Storage.** There's one exactly if both marks closed with every height, under the same
  // settings.
  claim (result is not none)
    == (first is some(a)
      and last is some(b)
      and a.heights() == b.heights()
      and a.pressure == b.pressure)

  // It's the rise in the gas over 1,800 s, to the nearest 0.01.
  claim if result is some(found) {
    -9_000_000
      <= 18_000_000 * found.units - (held_at(state, period.end()) - held_at(state, period.start))
      <= 9_000_000
  }

  some(:complete(before)) = state.closed_marks.get(Mark { at: period.start }) else return none
  some(:complete(after)) = state.closed_marks.get(Mark { at: period.end() }) else return none
  if before.heights() != after.heights() or before.pressure != after.pressure { return none }

  rise = column_of(after) - column_of(before)
  Storage.from_ratio(rise.units, 1800 * 1_000_000, :half_even)
    else panic("the storage is a smaller number than the rise")
}

// No forest stores or releases this much, so an inlet is at fault.
pub fn is_extreme(storage: Storage) -> Bool { storage < -100 or storage > 100 }

// A net flux is measured only if its storage is known and sound. `flux` is a measured one.
pub fn net_flux(flux: Flux, found: Storage?) -> Flux? {
  stored = try found
  if is_extreme(stored) { none } else { flux + stored }
}

// Layers meet halfway between heights. The lowest begins at the ground, and the highest ends at its
// own height. The result is a Decimal, so that what one half hour gains the next can exactly lose.
fn column_of(profile: Profile) -> Column {
  var sum = 0.0, bottom = 0.0
  for index, level in profile.levels {
    next_height = profile.levels.get(index + 1)?.height else level.height
    top = (F64(level.height) + F64(next_height)) / 2.0
    sum += (top - bottom) * level.co2
    bottom = top
  }

  Column.from_float(
    density.moles_per_cubic_meter(profile.pressure, air_temperature) * sum,
    :half_even,
  ) else panic("the levels' ranges bound the gas")
}

spec fn profile_at(state: State, at: Moment) -> Profile? {
  if state.closed_marks.row(Mark { at }) is some(:complete(profile)) { profile } else { none }
}

// In millionths of a µmol.
spec fn held_at(state: State, at: Moment) -> Int {
  if profile_at(state, at) is some(profile) { column_of(profile).units } else { 0 }
}

// **Canceling.** Over any unbroken run of storages, gas that builds up and leaves again adds to
// zero, beyond half a hundredth for each.
pub proof fn gas_that_leaves_again_cancels(state: State, run: [Period]) {
  require run.size > 0, is_unbroken(state, run)
  require identical(profile_at(state, run[0].start), profile_at(state, run[run.size - 1].end()))

  claim -run.size <= 2 * run.sum(period => hundredths(state, period)) <= run.size

  only_the_ends_count(state, run)
}

proof fn only_the_ends_count(state: State, run: [Period]) {
  require run.size > 0, is_unbroken(state, run)

  claim -9_000_000 * run.size
    <= 18_000_000 * run.sum(period => hundredths(state, period))
      - (held_at(state, run[run.size - 1].end()) - held_at(state, run[0].start))
    <= 9_000_000 * run.size

  if run.size > 1 { only_the_ends_count(state, run[..run.size - 1]) }
}

spec fn is_unbroken(state: State, run: [Period]) -> Bool {
  (every period in run { of(state, period) is not none })
    and every index in 1..run.size { run[index].start == run[index - 1].end() }
}

spec fn hundredths(state: State, period: Period) -> Int { of(state, period)?.units else 0 }
