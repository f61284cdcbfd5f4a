// What the claims in state.stet mean. None of this runs, and it spells out its own limits, so that
// a slip in the code's is noticed.
part of state

spec fn State.has_counted(self, fate: Fate, before: State) -> Bool {
  @count(fate) == min(before.count(fate) + 1, Int.max_value())
}

spec fn State.has_saved(self, arrival: Arrival) -> Bool {
  if arrival is :profile(reading) {
    return any mark: Mark { @has_saved_reading(mark, reading) }
  }

  any period: Period {
    @closed.row(period) is none
      and @open.row(period) is not none
      and @has_saved_sample(period, arrival)
  }
}

spec fn is_timely(at: Moment, now: Moment) -> Bool { now - 168h <= at <= now + 60s }

// ## Half hours and their samples

spec fn State.samples_in(self, period: Period, second: Moment) -> Samples {
  @seconds.row((period, second)) else Samples {}
}

// Wind belongs to the half hour that holds its time. So does gas, and in the first 30 s it also
// belongs to the one before.
spec fn is_for(arrival: Arrival, period: Period) -> Bool {
  match arrival {
    :wind(sample) => period == periods.containing(sample.at)
    :gas(sample) =>
      period == periods.containing(sample.at) or period == periods.containing(sample.at - 30s)
    :profile(_) | :refused(_) => false
  }
}

spec fn State.has_saved_sample(self, period: Period, arrival: Arrival) -> Bool {
  is_for(arrival, period) and match arrival {
    :wind(sample) => is_among(sample, @samples_in(period, sample.at.round_down(1s)).wind)
    :gas(sample) => is_among(sample, @samples_in(period, sample.at.round_down(1s)).gas)
    :profile(_) | :refused(_) => false
  }
}

spec fn State.has_place_for_sample(self, period: Period, arrival: Arrival, now: Moment) -> Bool {
  is_for(arrival, period) and @closed.row(period) is none and match arrival {
    :wind(sample) => fits(sample.at, @samples_in(period, sample.at.round_down(1s)).wind, now)
    :gas(sample) => fits(sample.at, @samples_in(period, sample.at.round_down(1s)).gas, now)
    :profile(_) | :refused(_) => false
  }
}

spec fn fits<T: Plain>(at: Moment, others: [Sample<T>], now: Moment) -> Bool {
  is_timely(at, now) and others.size < 100 and every other in others { other.at != at }
}

// What becomes of a sample that has a place, by how much room there is in memory.
spec fn State.has_taken_sample(
  self,
  period: Period,
  arrival: Arrival,
  room: Room,
  before: State,
) -> Bool {
  match room {
    :for_all | :for_samples => @has_saved_sample(period, arrival) and @has_counted(:kept, before)
    :for_open_periods => before.open.row(period) is none or @has_saved_sample(period, arrival)
    :for_nothing => @has_counted(:dropped, before)
  }
}

spec fn State.has_all_samples_of(self, before: State) -> Bool {
  every period: Period, second: Moment {
    has_all(@samples_in(period, second), before.samples_in(period, second))
  }
}

spec fn has_all(all: Samples, some_of_them: Samples) -> Bool {
  (every sample in some_of_them.wind { is_among(sample, all.wind) })
    and every sample in some_of_them.gas { is_among(sample, all.gas) }
}

spec fn State.has_each_of(self, all: Samples, period: Period) -> Bool {
  (every sample in all.wind {
    any second: Moment { is_among(sample, @samples_in(period, second).wind) }
  })
    and every sample in all.gas {
      any second: Moment { is_among(sample, @samples_in(period, second).gas) }
    }
}

spec fn State.has_same_samples(self, period: Period, before: State) -> Bool {
  every second: Moment {
    identical(@samples_in(period, second), before.samples_in(period, second))
  }
}

spec fn State.has_same_periods(self, before: State) -> Bool {
  identical(@seconds, before.seconds)
    and identical(@open, before.open)
    and identical(@closed, before.closed)
}

// ## Marks and their readings

spec fn State.readings_in(self, mark: Mark, second: Moment) -> [Sample<Level>] {
  @mark_seconds.row((mark, second)) else []
}

spec fn State.has_saved_reading(self, mark: Mark, sample: Sample<Level>) -> Bool {
  marks.containing(sample.at) == mark
    and @closed_marks.row(mark) is none
    and @open_marks.row(mark) is some(progress)
    and progress.heights.has(sample.reading.height)
    and is_among(sample, @readings_in(mark, sample.at.round_down(1s)))
}

spec fn State.has_place_for_reading(self, mark: Mark, sample: Sample<Level>, now: Moment) -> Bool {
  others = @readings_in(mark, sample.at.round_down(1s))
  marks.containing(sample.at) == mark
    and @closed_marks.row(mark) is none
    and is_timely(sample.at, now)
    and others.size < 100
    and every other in others {
      other.at != sample.at or other.reading.height != sample.reading.height
    }
}

// What becomes of a reading that has a place, by how much room there is in memory.
spec fn State.has_taken_reading(
  self,
  mark: Mark,
  sample: Sample<Level>,
  room: Room,
  before: State,
) -> Bool {
  match room {
    :for_all => @has_saved_reading(mark, sample) and @has_counted(:kept, before)
    :for_samples | :for_open_periods | :for_nothing => @has_counted(:dropped, before)
  }
}

spec fn State.has_all_readings_of(self, before: State) -> Bool {
  every mark: Mark, second: Moment {
    every sample in before.readings_in(mark, second) {
      is_among(sample, @readings_in(mark, second))
    }
  }
}

spec fn State.has_same_marks(self, before: State) -> Bool {
  identical(@mark_seconds, before.mark_seconds)
    and identical(@open_marks, before.open_marks)
    and identical(@closed_marks, before.closed_marks)
}
