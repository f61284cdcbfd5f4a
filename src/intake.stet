// Receives the instruments' datagrams, and saves their samples about once a second. It never
// replies, since a sender's address can be forged.
import net
import tasks
import server/rules
import ./datagram
import ./inlets { Height }
import ./samples { Arrival }
import ./signing { Trust }
import ./state { database }
import ./unsaved { Unsaved }

const max_datagram_size = 65_536
const save_interval = 1s
const save_timeout = 10s
const max_batch_size = 10_000

// Runs until it's canceled.
pub fn run(socket: net.Socket, trust: Trust, heights: [Height]) {
  var unsaved = Unsaved()
  while not tasks.is_canceled() {
    receive_batch(socket, trust, heights, edit unsaved)
    if not unsaved.is_empty() and save(unsaved) { unsaved = Unsaved() }
  }
}

fn receive_batch(socket: net.Socket, trust: Trust, heights: [Height], edit unsaved: Unsaved) {
  enough = unsaved.size() + max_batch_size
  tasks.limit_waits(save_interval, () => {
    var bytes = List<u8>()
    while unsaved.size() < enough {
      bytes.clear()
      match Udp.receive(socket, edit bytes, max_datagram_size) {
        :ok(_, _) => {
          for arrival in arrivals_in(bytes, trust, heights) { unsaved.add(arrival) }
        }
        :timed_out | :canceled => break
        :refused | :closed | :malformed => panic("the socket for samples has failed")
      }
    }
  })
}

fn arrivals_in(bytes: [u8], trust: Trust, heights: [Height]) -> List<Arrival> {
  datagram.parse(trust.contents(bytes) else return [:refused(:unsigned)], heights)
}

// Returns false if the samples may not have been saved. Saving one twice does no harm.
fn save(unsaved: Unsaved) -> Bool {
  // A shutdown cancels this task, and the last batch still has to be saved.
  tasks.uncanceled(save_timeout, () => database.change(rules.no_caller(), (state, tx) => {
    for arrival in unsaved.samples { state.receive(arrival, tx.now) }
    for arrival in unsaved.readings { state.receive(arrival, tx.now) }
    for reason, count in unsaved.refusals { state.count_refused(reason, count) }
  })) catch e {
    Log.line("can't save {unsaved.size()} samples: {e}")
    return false
  }

  if unsaved.dropped > 0 {
    Log.line("dropped {unsaved.dropped} samples while saves were failing")
  }

  true
}
