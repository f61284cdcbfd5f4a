// What has arrived, and isn't saved yet.
import ./samples { Arrival, Refusal }

// While saves fail, this many samples wait for the next try. That's over half an hour's worth.
// As many profile readings wait apart from them, so that a reading never costs a sample its place.
const max_samples = 200_000

// Refusals are only counted, since a stranger can cause any number of them.
pub type Unsaved {
  pub readonly samples: List<Arrival> = [],
  pub readonly readings: List<Arrival> = [],
  pub readonly refusals: Map<Refusal, Int> = Map(),
  pub readonly dropped: Int = 0,  // samples and readings that there was no room for
}

pub fn Unsaved.new() -> Unsaved { Unsaved {} }

pub fn Unsaved.add(edit self, arrival: Arrival) {
  // **Waiting.** Nothing that arrives costs a sample that's already waiting.
  claim @samples.size >= (old @samples).size
  claim identical(@samples[..(old @samples).size], old @samples)
  claim @readings.size >= (old @readings).size
  claim identical(@readings[..(old @readings).size], old @readings)

  // Only wind and gas take up the samples' room, and each gets a place until 200,000 have one.
  claim @samples.size
    == (old @samples).size
      + if arrival is :wind(_) | :gas(_) and (old @samples).size < 200_000 { 1 } else { 0 }
  claim if @samples.size > (old @samples).size { identical(@samples.last(), some(arrival)) }

  // The same goes for profile readings, in their own room.
  claim @readings.size
    == (old @readings).size
      + if arrival is :profile(_) and (old @readings).size < 200_000 { 1 } else { 0 }
  claim if @readings.size > (old @readings).size { identical(@readings.last(), some(arrival)) }

  // **Counted.** Whatever arrives either waits or is counted, so it reaches STATUS when it's saved.
  claim @size() > (old self).size() or any reason: Refusal {
    @count(reason) == min((old self).count(reason) + 1, Int.max_value())
  }

  match arrival {
    :refused(reason) => @refusals.increment(reason)
    :profile(_) if @readings.size < max_samples => @readings.push(arrival)
    :wind(_) | :gas(_) if @samples.size < max_samples => @samples.push(arrival)
    else => @dropped += 1
  }
}

pub fn Unsaved.size(self) -> Int { @samples.size + @readings.size }

pub fn Unsaved.is_empty(self) -> Bool { @size() == 0 and @refusals.is_empty() }

spec fn Unsaved.count(self, reason: Refusal) -> Int { @refusals.get(reason) else 0 }
