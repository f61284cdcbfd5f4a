// What has arrived, and isn't saved yet.
import ./samples { Arrival, Refusal }

// While saves fail, this many samples wait for the next try. That's over half an hour's worth.
const max_samples = 200_000

// Refusals are only counted, since a stranger can cause any number of them.
pub type Unsaved {
  pub readonly samples: List<Arrival> = [],
  pub readonly refusals: Map<Refusal, Int> = Map(),
  pub readonly dropped: Int = 0,  // samples that there was no room for
}

pub fn Unsaved.new() -> Unsaved { Unsaved {} }

pub fn Unsaved.add(edit self, arrival: Arrival) {
  // **Waiting.** Nothing that arrives costs a sample that's already waiting.
  claim @samples.size >= (old @samples).size
  claim identical(@samples[..(old @samples).size], old @samples)

  // Only samples take up room, and each gets a place until 200,000 have one.
  claim @samples.size
    == (old @samples).size
      + if arrival is not :refused(_) and (old @samples).size < 200_000 { 1 } else { 0 }
  claim if @samples.size > (old @samples).size { identical(@samples.last(), some(arrival)) }

  match arrival {
    :refused(reason) => @refusals.increment(reason)
    _ if @samples.size < max_samples => @samples.push(arrival)
    else => @dropped += 1
  }
}

pub fn Unsaved.is_empty(self) -> Bool { @samples.is_empty() and @refusals.is_empty() }
