// Saves the samples that are waiting, about once a second.
import tasks
import server/rules
import ./room { Room }
import ./samples { Arrival }
import ./state { database }
import ./unsaved { Batch, Waiting }

const save_interval = 1s
const save_timeout = 10s
const max_batch_size = 10_000

const batch_is_full = tasks.Notify.new()

pub fn add(arrivals: [Arrival]) {
  Waiting.add_all(arrivals)
  if Waiting.size() >= max_batch_size { batch_is_full.wake_all() }
}

// Runs until it's canceled.
pub fn run() {
  var is_failing = false
  while not tasks.is_canceled() {
    _ = batch_is_full.wait_until(
      save_interval,
      () => not is_failing and Waiting.size() >= max_batch_size,
    )
    is_failing = not Waiting.is_empty() and not save_batch()
  }
}

// It's for a shutdown, once nothing more is being read.
pub fn save_the_rest() {
  while not Waiting.is_empty() and save_batch() {}
}

// Returns false if the samples may not have been saved. They then go on waiting, since saving one
// twice does no harm.
fn save_batch() -> Bool {
  // Nothing stops waiting until the change that saves it has succeeded.
  claim before Waiting.remove(removed) {
    any commit(saved, _) returned _ { identical(saved, removed) }
  }

  batch = Waiting.oldest(max_batch_size, Clock.now())

  // A shutdown cancels this task, and that mustn't leave it unknown whether the batch was saved.
  dropped = tasks.uncanceled(save_timeout, () => commit(batch, room.left())) catch e {
    Log.line("can't save {Waiting.size()} samples: {e}")
    return false
  }

  Waiting.remove(batch)
  if dropped > 0 {
    Log.line("dropped {dropped} samples that there was no room for")
  }

  true
}

// Returns how many were dropped, whether it was among those waiting or in memory.
fn commit(batch: Batch, room_left: Room) -> Int {
  database.change(rules.no_caller(), (state, tx) => {
    if room_left is :for_nothing { tx.allow_when_full() }  // Only the counts can change.
    dropped_before = state.count(:dropped)
    for arrival in batch.samples { state.receive(arrival, tx.now, room_left) }
    for arrival in batch.readings { state.receive(arrival, tx.now, room_left) }
    for reason, count in batch.refusals { state.count_refused(reason, count) }
    state.count(:dropped) - dropped_before
  })
}
