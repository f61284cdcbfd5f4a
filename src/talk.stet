// Handles a researcher's connection. Each request is a line, and nothing here changes any data.
import cores
import net
import server/listener
import ./protocol
import ./reports
import ./room
import ./site { Site }
import ./state { database }

const max_line_size = 256

pub const options: listener.Options = listener.Options {
  idle_timeout: 5m,
  request_read_timeout: 30s,
  shutdown_timeout: 4s,
  files_per_connection: 0,
}

pub fn handle_connection(edit connection: listener.Connection, site: Site) {
  loop {
    connection.mark_idle()  // A shutdown doesn't wait for a connection that is between requests.
    line = connection.read_line(max_line_size)
    request = protocol.parse(line) catch reason {
      connection.send("ERR {reason.name}\n")

      // The client may be speaking some other protocol.
      if reason is :unknown { return }
      continue
    }

    if room.to_reserve_for_report(request.day_count()) is some(bytes) {
      connection.reserve_memory(bytes)
    }

    (state, now) = (database.state(), Clock.now())

    // A year's report takes a while, and samples have to be saved meanwhile.
    reply = cores.compute(() => reports.answer(state, request, now, site))
      else fail listener.EndReason.aborted
    connection.send(reply)
  }
}

pub fn send_goodbye(socket: net.Conn, reason: listener.EndReason) {
  match reason {
    :full => _ = Net.write(socket, "ERR busy\n")
    :too_long => _ = Net.write(socket, "ERR unknown\n")
    :draining | :idle | :stopped(_) | :closed | :aborted => {}
  }
}
