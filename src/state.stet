// What the collector saves. A half hour is open from its first sample until it's closed, when its
// outcome takes the place of its samples.
import server/saved_state
import server/store
import ./coverage { Coverage }
import ./outcomes { Outcome }
import ./periods { Period }
import ./samples { Arrival, Co2, Fate, Sample, Wind }
import ./site { longest_delay }

// A logger may send what it held back while its link was down. Beyond these, its clock is wrong.
const max_age = 24h * 7
const max_lead = 1m

// A half hour with too few samples stays open this long, in case the rest were only held up.
const backlog_wait = 24h

const max_samples_per_second = 100

// Each list is in order of time.
pub data Samples { wind: List<Sample<Wind>> = [], gas: List<Sample<Co2>> = [] }

// `shortfall` is set once the samples so far have been found to be too few.
pub data Progress { sample_count: Size, last_arrival: Moment, shortfall: Coverage? = none }

pub type State {
  seconds: store.Table<(Period, Moment), Samples> = store.Table(),
  pub readonly open: store.Table<Period, Progress> = store.Table(),
  pub readonly closed: store.Table<Period, Outcome> = store.Table(),
  pub readonly fates: Map<Fate, Int> = Map(),
}

pub State is store.Tables

pub const database = saved_state.Database<State>.new()

pub fn State.new() -> State { State {} }

pub State is saved_state.Stored {
  // This runs after every change, and nothing is saved if a rule is broken.
  fn rules(before: State, after: State, edit tx: saved_state.Tx) {
    outcomes_are_fixed = after.closed.all_old_rows(before.closed, _ => false)
    kept = tx.keeps_rule("a closed half hour never changes", outcomes_are_fixed)
    proved require kept
  }
}

// ## Receiving

pub fn State.receive(edit self, arrival: Arrival, now: Moment) {
  fate = match arrival {
    :wind(sample) => @keep_wind(sample, now)
    :gas(sample) => @keep_gas(sample, now)
    :refused(reason) => reason
  }

  @fates.increment(fate)
}

fn clock_fault(at: Moment, now: Moment) -> Fate? {
  if at < now - max_age { return :too_old }
  if at > now + max_lead { :in_future } else { none }
}

fn State.keep_wind(edit self, sample: Sample<Wind>, now: Moment) -> Fate {
  if clock_fault(sample.at, now) is some(fault) { return fault }
  @keep(periods.containing(sample.at), sample.at, now, second => insert(edit second.wind, sample))
}

// Gas that's read just after a half hour begins may have entered the tube in the one before, so
// both get it.
fn State.keep_gas(edit self, sample: Sample<Co2>, now: Moment) -> Fate {
  if clock_fault(sample.at, now) is some(fault) { return fault }
  own = periods.containing(sample.at)
  earliest = periods.containing(sample.at - longest_delay)
  fate = @keep(own, sample.at, now, second => insert(edit second.gas, sample))
  if earliest == own { return fate }
  earlier_fate = @keep(earliest, sample.at, now, second => insert(edit second.gas, sample))
  if earlier_fate is :kept { :kept } else { fate }
}

fn State.keep(
  edit self,
  period: Period,
  at: Moment,
  now: Moment,
  add: fn(edit Samples) -> Fate,
) -> Fate {
  if @closed.has(period) { return :late }

  key = (period, at.round_down(1s))
  var second = @seconds.get(key) else Samples {}
  fate = add(edit second)
  if fate is not :kept { return fate }

  @seconds.put(key, second)
  sample_count = (@open.get(period)?.sample_count else 0) + 1
  @open.put(period, Progress { sample_count, last_arrival: now })
  :kept
}

fn insert<T: Plain>(edit sorted: List<Sample<T>>, sample: Sample<T>) -> Fate {
  index = sorted.partition_point(other => other.at < sample.at)
  if sorted.get(index)?.at == sample.at { return :repeated }
  if sorted.size >= max_samples_per_second { return :crowded }
  sorted.insert(index, sample)
  :kept
}

// ## Closing

// A half hour is ready once its last gas has had time to leave the tube, and it has then had no
// new sample for long enough.
pub fn State.ready_to_close(self, now: Moment, settle: Duration) -> List<(Period, Progress)> {
  @open.all().to_list().filter(((period, progress)) => {
    wait = if progress.shortfall is none { settle } else { max(settle, backlog_wait) }
    now >= max(period.end() + longest_delay, progress.last_arrival) + wait
  })
}

pub fn State.samples_of(self, period: Period) -> Samples {
  var all = Samples {}
  for row in @seconds.all().under(period) {
    second = row.value()
    all.wind.extend(second.wind)
    all.gas.extend(second.gas)
  }

  all
}

// `seen` is the half hour's progress when the outcome was calculated. If a sample has arrived
// since, this does nothing, so that the sample isn't thrown away unused. The first time that
// the samples are too few, it only notes that.
pub fn State.close(edit self, period: Period, seen: Progress, outcome: Outcome) {
  if @open.get(period) != seen { return }
  if outcome is :rejected(:too_few_samples(found)) and seen.shortfall is none {
    return @open.put(period, Progress { ..seen, shortfall: found })
  }

  @closed.insert(period, outcome)
  @open.remove(period)
  _ = @seconds.remove_range(:under(period))
}
