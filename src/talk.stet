// Handles a researcher's connection. Each request is a line, and nothing here changes any data.
import net
import server/listener
import ./samples { Fate }
import ./state { database }

const max_line_size = 256

pub const options: listener.Options = listener.Options {
  idle_timeout: 5m,
  request_read_timeout: 30s,
  shutdown_timeout: 4s,
  files_per_connection: 0,
}

pub fn handle_connection(edit connection: listener.Connection) {
  loop {
    connection.mark_idle()  // A shutdown doesn't wait for a connection that is between requests.
    line = connection.read_line(max_line_size)

    // The client may be speaking some other protocol, so the connection ends.
    if line != "STATUS" { return connection.send("ERR unknown\n") }
    state = database.state()
    var rows = Fate.all.map(fate => "{fate.name},{state.fates.get(fate) else 0}\n")
    rows.push("open_periods,{state.open.size()}\n")
    rows.push("closed_periods,{state.closed.size()}\n")
    connection.send("OK {rows.size}\nname,count\n{rows.join("")}")
  }
}

pub fn send_goodbye(socket: net.Conn, reason: listener.EndReason) {
  match reason {
    :full => _ = Net.write(socket, "ERR busy\n")
    :too_long => _ = Net.write(socket, "ERR unknown\n")
    :draining | :idle | :stopped(_) | :closed | :aborted => {}
  }
}
