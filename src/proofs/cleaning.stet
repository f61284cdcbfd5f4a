// Shows that looking at each run of equal values finds every sample that's stuck.
part of cleaning

spec fn has_every_stuck_time<T: Plain>(
  freezes: [Freeze],
  all: [Sample<T>],
  value: fn(T) -> F64,
) -> Bool {
  every index in 0..all.size {
    if is_stuck(all, index, value) { is_during(all[index].at, freezes) }
  }
}

spec fn is_long<T: Plain>(run: [Sample<T>]) -> Bool {
  run.size > 0 and run[run.size - 1].at - run[0].at >= 10s
}

proof fn stuck_samples_are_in_long_runs<T: Plain>(all: [Sample<T>], value: fn(T) -> F64) {
  require is_in_order(all)

  claim every index in 0..all.size {
    if is_stuck(all, index, value) { is_in_long_run(all, all[index].at, value) }
  }

  prove every index in 0..all.size {
    every first in 0..=index {
      every last in index..all.size {
        if is_frozen(all, first, last, value) { is_in_long_run(all, all[index].at, value) }
      }
    }
  } by {
    freeze_is_in_one_run(all, first, index, last, value)
  }
}

spec fn is_in_long_run<T: Plain>(all: [Sample<T>], at: Moment, value: fn(T) -> F64) -> Bool {
  any run in all.chunks_by(sample => value(sample.reading)) {
    is_long(run) and run[0].at <= at <= run[run.size - 1].at
  }
}

proof fn freeze_is_in_one_run<T: Plain>(
  all: [Sample<T>],
  first: Int,
  index: Int,
  last: Int,
  value: fn(T) -> F64,
) {
  require is_in_order(all), first <= index <= last, is_frozen(all, first, last, value)
  decreases all.size

  claim is_in_long_run(all, all[index].at, value)

  runs = all.chunks_by(sample => value(sample.reading))
  end = runs[0].size
  if first >= end {
    freeze_is_in_one_run(all[end..], first - end, index - end, last - end, value)
  } else {
    // The value changes where the first run ends, so the freeze can't go on past that.
    prove last < end
  }
}
