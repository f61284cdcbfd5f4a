// Reads the instruments' datagrams, and leaves their samples waiting to be saved. It never replies,
// since a sender's address can be forged.
import cores
import net
import tasks
import ./datagram
import ./inlets { Height }
import ./samples { Arrival }
import ./saving
import ./signing { Trust }

const max_datagram_size = 65_536

// It's on from when the socket is open until reading has to stop.
locked port Reading = Switch { is_on, set }

type Switch { position: Bool = false }

const switched = tasks.Notify.new()

fn Switch.is_on(self) -> Bool { @position }

fn Switch.set(edit self, is_on: Bool) {
  @position = is_on
  switched.wake_all()
}

// Runs `work` once the socket is open, and reads until that returns. A disk that stalls holds up
// every task on the core that uses it, so reading has a core of its own, and never uses the disk.
pub fn read_during(address: net.Address, trust: Trust, heights: [Height], work: concurrent fn()) {
  with Reading = Switch {} {
    cores.each(2, core => {
      if core == 0 {
        if switched.wait_until(forever, () => Reading.is_on()) { work() }
        Reading.set(false)
      } else {
        socket = net.listen_udp(address.host, address.port)
        Reading.set(true)
        tasks.cancel_when(
          () => read(socket, trust, heights),
          () => { _ = switched.wait_until(forever, () => not Reading.is_on()) },
        )
      }
    })
  }
}

// Runs until it's canceled.
fn read(socket: net.Socket, trust: Trust, heights: [Height]) {
  var bytes = List<u8>()
  while not tasks.is_canceled() {
    bytes.clear()
    match Udp.receive(socket, edit bytes, max_datagram_size) {
      :ok(_, _) => saving.add(arrivals_in(bytes, trust, heights))
      :timed_out | :canceled => break
      :refused | :closed | :malformed => panic("the socket for samples has failed")
    }
  }
}

fn arrivals_in(bytes: [u8], trust: Trust, heights: [Height]) -> List<Arrival> {
  datagram.parse(trust.contents(bytes) else return [:refused(:unsigned)], heights)
}
