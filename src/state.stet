// What the collector saves. A half hour is open from its first sample until it's closed, when its
// outcome takes the place of its samples. The same goes for a mark and its readings.
part claims/state

import server/saved_state
import server/store
import ./marks { Mark }
import ./outcomes { Outcome }
import ./periods { Period }
import ./profiles { MarkOutcome }
import ./readiness { MarkProgress, PeriodProgress }
import ./room { Need, Room, takes }
import ./samples { Arrival, Co2, Fate, Level, Refusal, Sample, Wind }
import ./site { longest_delay, Site }
import ./subsequences { is_among }

// A logger may send what it held back while its link was down. Beyond these, its clock is wrong.
const max_age = 24h * 7
const max_lead = 1m

const max_samples_per_second = 100

// Each list is in order of time.
pub data Samples { wind: List<Sample<Wind>> = [], gas: List<Sample<Co2>> = [] }

pub type State {
  seconds: store.Table<(Period, Moment), Samples> = store.Table(),
  pub readonly open: store.Table<Period, PeriodProgress> = store.Table(),
  pub readonly closed: store.Table<Period, Outcome> = store.Table(),
  pub readonly fates: Map<Fate, Int> = Map(),
  mark_seconds: store.Table<(Mark, Moment), List<Sample<Level>>> = store.Table(),
  pub readonly open_marks: store.Table<Mark, MarkProgress> = store.Table(),
  pub readonly closed_marks: store.Table<Mark, MarkOutcome> = store.Table(),
}

pub State is store.Tables

pub const database = saved_state.Database<State>.new()

pub fn State.new() -> State { State {} }

pub State is saved_state.Stored {
  // This runs after every change, and nothing is saved if a rule is broken.
  fn rules(before: State, after: State, edit tx: saved_state.Tx) {
    outcomes_are_fixed = after.closed.all_old_rows(before.closed, _ => false)
    kept = tx.keeps_rule("a closed half hour never changes", outcomes_are_fixed)
    proved require kept

    levels_are_fixed = after.closed_marks.all_old_rows(before.closed_marks, _ => false)
    kept_levels = tx.keeps_rule("a closed mark never changes", levels_are_fixed)
    proved require kept_levels
  }
}

// ## Receiving

pub fn State.receive(edit self, arrival: Arrival, now: Moment, room: Room) {
  // **Counted.** Whatever becomes of it, it's counted. If that's as kept, it's saved, unchanged, in
  // a half hour or a mark that it belongs to.
  claim any fate: Fate { @has_counted(fate, old self) }
  claim if @count(:kept) != (old self).count(:kept) { @has_saved(arrival) }

  // **Samples.** A timely one is saved in each of its half hours that has a place for it, unless
  // memory is too short. It never takes the place of another, or changes another half hour's.
  claim every period: Period {
    if (old self).has_place_for_sample(period, arrival, now) {
      @has_taken_sample(period, arrival, room, old self)
    }
  }

  claim @has_all_samples_of(old self)
  claim every period: Period {
    is_for(arrival, period) or @has_same_samples(period, old self)
  }

  // **Readings.** A timely one is saved in its mark in the same way, and none is lost.
  claim every mark: Mark {
    if arrival is :profile(reading) and (old self).has_place_for_reading(mark, reading, now) {
      @has_taken_reading(mark, reading, room, old self)
    }
  }

  claim @has_all_readings_of(old self)

  // **Independence.** A reading changes no half hour, and nothing else changes a mark. Nor does
  // what there's no room for, so it doesn't make either wait longer to close.
  claim if arrival is :profile(_) or room is :for_nothing { @has_same_periods(old self) }
  claim if arrival is not :profile(_) or room is not :for_all { @has_same_marks(old self) }

  fate = match arrival {
    :wind(sample) => @keep_wind(sample, now, room)
    :gas(sample) => @keep_gas(sample, now, room)
    :profile(sample) => @keep_reading(sample, now, room)
    :refused(reason) => reason
  }

  @fates.increment(fate)
}

pub fn State.count_refused(edit self, reason: Refusal, count: Int) {
  @fates.get_or_insert(reason, 0) += count
}

pub fn State.count(self, fate: Fate) -> Int { @fates.get(fate) else 0 }

fn clock_fault(at: Moment, now: Moment) -> Fate? {
  if at < now - max_age { return :too_old }
  if at > now + max_lead { :in_future } else { none }
}

fn State.keep_wind(edit self, sample: Sample<Wind>, now: Moment, room: Room) -> Fate {
  if clock_fault(sample.at, now) is some(fault) { return fault }
  @keep(
    periods.containing(sample.at),
    sample.at,
    now,
    room,
    second => insert(edit second.wind, sample),
  )
}

// Gas that's read just after a half hour begins may have entered the tube in the one before, so
// both get it. If either has no room, it's counted as dropped, since it's worth sending again.
fn State.keep_gas(edit self, sample: Sample<Co2>, now: Moment, room: Room) -> Fate {
  if clock_fault(sample.at, now) is some(fault) { return fault }
  own = periods.containing(sample.at)
  earliest = periods.containing(sample.at - longest_delay)
  fate = @keep(own, sample.at, now, room, second => insert(edit second.gas, sample))
  if earliest == own { return fate }
  earlier_fate = @keep(earliest, sample.at, now, room, second => insert(edit second.gas, sample))
  if fate is not :dropped and earlier_fate is :kept | :dropped { earlier_fate } else { fate }
}

fn State.keep(
  edit self,
  period: Period,
  at: Moment,
  now: Moment,
  room: Room,
  add: fn(edit Samples) -> Fate,
) -> Fate {
  if @closed.has(period) { return :late }

  key = (period, at.round_down(1s))
  var second = @seconds.get(key) else Samples {}
  fate = add(edit second)
  if fate is not :kept { return fate }
  need: Need = if @open.has(period) { :open_period } else { :new_period }
  if not takes(room, need) { return :dropped }

  @seconds.put(key, second)
  sample_count = (@open.get(period)?.sample_count else 0) + 1
  @open.put(period, PeriodProgress { sample_count, last_arrival: now })
  :kept
}

fn insert<T: Plain>(edit sorted: List<Sample<T>>, sample: Sample<T>) -> Fate {
  claim if result is :kept { is_among(sample, sorted) }
  claim if (old sorted).size < 100 and every other in old sorted { other.at != sample.at } {
    result is :kept
  }

  claim every other in old sorted { is_among(other, sorted) }

  index = sorted.partition_point(other => other.at < sample.at)
  if sorted.get(index)?.at == sample.at { return :repeated }
  if sorted.size >= max_samples_per_second { return :crowded }
  sorted.insert(index, sample)
  :kept
}

fn State.keep_reading(edit self, sample: Sample<Level>, now: Moment, room: Room) -> Fate {
  if clock_fault(sample.at, now) is some(fault) { return fault }
  mark = marks.containing(sample.at) else return :between_marks
  if @closed_marks.has(mark) { return :late }

  key = (mark, sample.at.round_down(1s))
  height = sample.reading.height
  var second = @mark_seconds.get(key) else []
  if second.any(other => other.at == sample.at and other.reading.height == height) {
    return :repeated
  }

  if second.size >= max_samples_per_second { return :crowded }
  if not takes(room, :reading) { return :dropped }
  second.push(sample)
  @mark_seconds.put(key, second)

  var heights = @open_marks.get(mark)?.heights else []
  heights.push_unique(height)
  @open_marks.put(mark, MarkProgress { heights, last_arrival: now })
  :kept
}

// ## Closing half hours

pub fn State.is_period_ready(self, period: Period, now: Moment, site: Site) -> Bool {
  @open.get(period) is some(progress) and progress.is_ready(period, now, site)
}

pub fn State.ready_periods(self, now: Moment, site: Site) -> List<(Period, PeriodProgress)> {
  @open.all().to_list().filter(((period, _)) => @is_period_ready(period, now, site))
}

pub fn State.samples_of(self, period: Period) -> Samples {
  // It gives every sample that's saved in this half hour, and no others.
  claim every second: Moment { has_all(result, @samples_in(period, second)) }
  claim @has_each_of(result, period)

  var all = Samples {}
  for row in @seconds.all().under(period) {
    invariant every at: Moment {
      _rest.rows_left().has((period, at)) or has_all(all, @samples_in(period, at))
    }

    invariant @has_each_of(all, period)

    second = row.value()
    all.wind.extend(second.wind)
    all.gas.extend(second.gas)
  }

  all
}

// `seen` is the half hour's progress when the outcome was calculated. If a sample has arrived
// since, this does nothing, so that the sample isn't thrown away unused. The first time that
// the samples are too few, it only notes that.
pub fn State.close_period(edit self, period: Period, seen: PeriodProgress, outcome: Outcome) {
  // Samples are only removed from this half hour, with none unseen, and as its outcome is saved.
  claim every other: Period, second: Moment {
    identical(@samples_in(other, second), (old self).samples_in(other, second))
      or (other == period and @closed.row(period) == outcome and (old @open).row(period) == seen)
  }

  claim @has_same_marks(old self)

  if @open.get(period) != seen { return }
  if outcome is :rejected(:too_few_samples(found)) and seen.shortfall is none {
    return @open.put(period, PeriodProgress { ..seen, shortfall: found })
  }

  @closed.insert(period, outcome)
  @open.remove(period)
  _ = @seconds.remove_range(:under(period))
}

// ## Closing marks

pub fn State.is_mark_ready(self, mark: Mark, now: Moment, site: Site) -> Bool {
  @open_marks.get(mark) is some(progress) and progress.is_ready(mark, now, site)
}

pub fn State.ready_marks(self, now: Moment, site: Site) -> List<Mark> {
  @open_marks.all().keys().filter(mark => @is_mark_ready(mark, now, site))
}

fn State.readings_of(self, mark: Mark) -> List<Level> {
  @mark_seconds.all().under(mark).values().flat_map(second => second.map(it => it.reading))
}

// This does nothing unless the mark is still ready. Medians are quick enough to take in the change
// that saves them, so no reading can arrive unseen.
pub fn State.close_mark(edit self, mark: Mark, now: Moment, site: Site) {
  claim @has_same_periods(old self)

  // Readings are only removed from this mark, and as its outcome is saved.
  claim every other: Mark, second: Moment {
    identical(@readings_in(other, second), (old self).readings_in(other, second))
      or (other == mark and @closed_marks.row(mark) is not none)
  }

  if not @is_mark_ready(mark, now, site) { return }
  @closed_marks.insert(mark, profiles.calculate(@readings_of(mark), site.heights(), site.pressure))
  @open_marks.remove(mark)
  _ = @mark_seconds.remove_range(:under(mark))
}
