// What has arrived, and isn't saved yet.
import ./marks { Mark }
import ./periods { Period }
import ./samples { Arrival, Fate, Refusal }
import ./site { longest_delay }

// While saves fail or stall, this many samples wait. That's over half an hour's worth. As many
// profile readings wait apart from them, so that a reading never costs a sample its place.
const max_samples = 200_000

// Refusals are only counted, since a stranger can cause any number of them.
pub type Unsaved {
  samples: List<Arrival> = [],
  readings: List<Arrival> = [],
  refusals: Map<Refusal, Int> = Map(),
  saved_until: Moment = Moment.epoch(),  // All that arrived before this has been saved.
}

// The core that reads datagrams adds to this. What's being saved stays here until it has been.
pub locked port Waiting = Unsaved {
  add_all,
  size,
  is_empty,
  oldest,
  remove,
  saved_until,
  has_samples_for,
  has_readings_for,
}

// What's saved in one change. Once it is, so is all that arrived before `saved_until`.
pub data Batch {
  samples: List<Arrival>,
  readings: List<Arrival>,
  refusals: Map<Refusal, Int>,
  saved_until: Moment,
}

pub fn Unsaved.new() -> Unsaved { Unsaved {} }

pub fn Unsaved.add_all(edit self, arrivals: [Arrival]) {
  for arrival in arrivals { @add(arrival) }
}

fn Unsaved.add(edit self, arrival: Arrival) {
  // **Waiting.** Nothing that arrives costs a sample that's already waiting.
  claim @samples.size >= (old @samples).size
  claim identical(@samples[..(old @samples).size], old @samples)
  claim @readings.size >= (old @readings).size
  claim identical(@readings[..(old @readings).size], old @readings)

  // Only wind and gas take up the samples' room, and each gets a place until 200,000 have one.
  claim @samples.size
    == (old @samples).size
      + if arrival is :wind(_) | :gas(_) and (old @samples).size < 200_000 { 1 } else { 0 }
  claim if @samples.size > (old @samples).size { identical(@samples.last(), some(arrival)) }

  // The same goes for profile readings, in their own room.
  claim @readings.size
    == (old @readings).size
      + if arrival is :profile(_) and (old @readings).size < 200_000 { 1 } else { 0 }
  claim if @readings.size > (old @readings).size { identical(@readings.last(), some(arrival)) }

  // **Counted.** Whatever doesn't wait is counted, as dropped unless it was already refused.
  spec fate = if arrival is :refused(reason) { reason } else { Refusal(Fate.dropped) }

  claim @size() > (old self).size()
    or @count(fate) == min((old self).count(fate) + 1, Int.max_value())

  match arrival {
    :refused(reason) => @refusals.increment(reason)
    :profile(_) if @readings.size < max_samples => @readings.push(arrival)
    :wind(_) | :gas(_) if @samples.size < max_samples => @samples.push(arrival)
    else => @refusals.increment(:dropped)
  }
}

pub fn Unsaved.size(self) -> Int { @samples.size + @readings.size }

pub fn Unsaved.is_empty(self) -> Bool { @size() == 0 and @refusals.is_empty() }

// Up to `count` samples, as many readings, and all of the refusals.
pub fn Unsaved.oldest(self, count: Size, now: Moment) -> Batch {
  claim identical(result.samples[..], @samples[..min(count, @samples.size)])
  claim identical(result.readings[..], @readings[..min(count, @readings.size)])

  Batch {
    samples: @samples.first_items(count),
    readings: @readings.first_items(count),
    refusals: @refusals,
    saved_until: if max(@samples.size, @readings.size) <= count { now } else { @saved_until },
  }
}

// `saved` is the latest batch from `oldest`. More may have arrived since.
pub fn Unsaved.remove(edit self, saved: Batch) {
  // Only what was saved is removed.
  claim identical(@samples[..], (old @samples)[saved.samples.size..])
  claim identical(@readings[..], (old @readings)[saved.readings.size..])

  @samples = @samples.split_off(saved.samples.size)
  @readings = @readings.split_off(saved.readings.size)
  for reason, count in saved.refusals { @refusals.get_or_insert(reason, 0) -= count }
  @refusals.retain((_, count) => count > 0)
  @saved_until = saved.saved_until
}

pub fn Unsaved.saved_until(self) -> Moment { @saved_until }

pub fn Unsaved.has_samples_for(self, period: Period) -> Bool {
  @samples.any(arrival => match arrival {
    :wind(sample) => period.start <= sample.at < period.end()
    :gas(sample) => period.start <= sample.at < period.end() + longest_delay
    :profile(_) | :refused(_) => false
  })
}

pub fn Unsaved.has_readings_for(self, mark: Mark) -> Bool {
  @readings.any(arrival => arrival is :profile(sample) and marks.containing(sample.at) == mark)
}

spec fn Unsaved.count(self, reason: Refusal) -> Int { @refusals.get(reason) else 0 }
