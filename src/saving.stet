// Saves the samples that are waiting, about once a second.
import tasks
import server/rules
import ./samples { Arrival }
import ./state { database }
import ./unsaved { Waiting }

const save_interval = 1s
const save_timeout = 10s
const max_batch_size = 10_000

const batch_is_full = tasks.Notify.new()

pub fn add(arrivals: [Arrival]) {
  Waiting.add_all(arrivals)
  if Waiting.size() >= max_batch_size { batch_is_full.wake_all() }
}

// Runs until it's canceled.
pub fn run() {
  var is_failing = false
  while not tasks.is_canceled() {
    _ = batch_is_full.wait_until(
      save_interval,
      () => not is_failing and Waiting.size() >= max_batch_size,
    )
    is_failing = not Waiting.is_empty() and not save_batch()
  }
}

// It's for a shutdown, once nothing more is being read.
pub fn save_the_rest() {
  while not Waiting.is_empty() and save_batch() {}
}

// Returns false if the samples may not have been saved. They then go on waiting, since saving one
// twice does no harm.
fn save_batch() -> Bool {
  batch = Waiting.oldest(max_batch_size, Clock.now())

  // A shutdown cancels this task, and that mustn't leave it unknown whether the batch was saved.
  tasks.uncanceled(save_timeout, () => database.change(rules.no_caller(), (state, tx) => {
    for arrival in batch.samples { state.receive(arrival, tx.now) }
    for arrival in batch.readings { state.receive(arrival, tx.now) }
    for reason, count in batch.refusals { state.count_refused(reason, count) }
  })) catch e {
    Log.line("can't save {Waiting.size()} samples: {e}")
    return false
  }

  Waiting.remove(batch)
  if batch.refusals.get(:dropped) is some(dropped) {
    Log.line("dropped {dropped} samples that there was no room for")
  }

  true
}
