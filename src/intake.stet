// Receives the instruments' datagrams, and saves their samples about once a second. It never
// replies, since a sender's address can be forged.
import net
import tasks
import server/rules
import ./datagram
import ./samples { Arrival }
import ./signing { Trust }
import ./state { database }

const max_datagram_size = 65_536
const save_interval = 1s
const save_timeout = 10s
const max_batch_size = 10_000

// While saves fail, this many samples wait for the next try. That's over half an hour's worth.
const max_unsaved = 200_000

// Runs until it's canceled.
pub fn run(socket: net.Socket, trust: Trust) {
  var unsaved = List<Arrival>()
  while not tasks.is_canceled() {
    unsaved.append(receive_batch(socket, trust))
    if unsaved.is_empty() or save(unsaved) {
      unsaved.clear()
    } else if unsaved.size > max_unsaved {
      Log.line("dropped {unsaved.size} samples that couldn't be saved")
      unsaved.clear()
    }
  }
}

fn receive_batch(socket: net.Socket, trust: Trust) -> List<Arrival> {
  tasks.limit_waits(save_interval, () => {
    var batch = List<Arrival>(), bytes = List<u8>()
    while batch.size < max_batch_size {
      bytes.clear()
      match Udp.receive(socket, edit bytes, max_datagram_size) {
        :ok(_, _) => batch.append(arrivals_in(bytes, trust))
        :timed_out | :canceled => break
        :refused | :closed | :malformed => panic("the socket for samples has failed")
      }
    }

    batch
  })
}

fn arrivals_in(bytes: [u8], trust: Trust) -> List<Arrival> {
  datagram.parse(trust.contents(bytes) else return [:refused(:unsigned)])
}

// Returns false if the samples may not have been saved. Saving one twice does no harm.
fn save(arrivals: [Arrival]) -> Bool {
  // A shutdown cancels this task, and the last batch still has to be saved.
  tasks.uncanceled(save_timeout, () => database.change(rules.no_caller(), (state, tx) => {
    for arrival in arrivals { state.receive(arrival, tx.now) }
  })) catch e {
    Log.line("can't save {arrivals.size} samples: {e}")
    return false
  }

  true
}
