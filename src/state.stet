// What the collector saves.
import server/saved_state
import server/store
import ./periods { Period }
import ./samples { Arrival, Co2, Fate, Sample, Wind }

// A logger may send what it held back while its link was down. Beyond these, its clock is wrong.
const max_age = 24h * 7
const max_lead = 1m

const max_samples_per_second = 100

// One second's samples, each list in order of time.
data Second { wind: List<Sample<Wind>> = [], gas: List<Sample<Co2>> = [] }

pub type State {
  seconds: store.Table<(Period, Moment), Second> = store.Table(),
  pub readonly fates: Map<Fate, Int> = Map(),
}

pub State is store.Tables

pub const database = saved_state.Database<State>.new()

pub State is saved_state.Stored {
  fn rules(_before: State, _after: State, edit _tx: saved_state.Tx) {}
}

pub fn State.receive(edit self, arrival: Arrival, now: Moment) {
  fate = match arrival {
    :wind(sample) => @keep(sample.at, now, second => insert(edit second.wind, sample))
    :gas(sample) => @keep(sample.at, now, second => insert(edit second.gas, sample))
    :refused(reason) => reason
  }

  @fates.increment(fate)
}

fn State.keep(edit self, at: Moment, now: Moment, add: fn(edit Second) -> Fate) -> Fate {
  if at < now - max_age { return :too_old }
  if at > now + max_lead { return :in_future }

  key = (periods.containing(at), periods.round_down(at, 1s))
  var second = @seconds.get(key) else Second {}
  fate = add(edit second)
  if fate is :kept { @seconds.put(key, second) }
  fate
}

fn insert<T: Plain>(edit sorted: List<Sample<T>>, sample: Sample<T>) -> Fate {
  index = sorted.partition_point(other => other.at < sample.at)
  if sorted.get(index)?.at == sample.at { return :repeated }
  if sorted.size >= max_samples_per_second { return :crowded }
  sorted.insert(index, sample)
  :kept
}
