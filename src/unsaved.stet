// What has arrived, and isn't saved yet.
import ./samples { Arrival }

// While saves fail, this many samples wait for the next try. That's over half an hour's worth.
const max_samples = 200_000

pub type Unsaved { pub readonly samples: List<Arrival> = [], pub readonly dropped: Int = 0 }

pub fn Unsaved.new() -> Unsaved { Unsaved {} }

pub fn Unsaved.add(edit self, arrival: Arrival) {
  // **Waiting.** Nothing that arrives costs a sample that's already waiting.
  claim @samples.size >= (old @samples).size
  claim identical(@samples[..(old @samples).size], old @samples)

  // Only samples take up room, and each gets a place until 200,000 have one.
  claim @samples.size
    == (old @samples).size
      + if arrival is not :refused(_) and (old @samples).size < 200_000 { 1 } else { 0 }
  claim if @samples.size > (old @samples).size { identical(@samples.last(), some(arrival)) }

  @samples.push(arrival)
  if @samples.size > max_samples {
    @dropped += @samples.size
    @samples.clear()
  }
}

pub fn Unsaved.is_empty(self) -> Bool { @samples.is_empty() and @dropped == 0 }
