// The simulated machine has room for more clients than a test can open, so this serves only two.
import server/saved_state
import server/scenarios { close, wait, write_bytes }

with scenarios

fn serve_two() -> u8 {
  store = database.open_in("data") catch _ { return 1 }
  with saved_state.Store = take store {
    _ = listener.serve(
      "127.0.0.1",
      8090,
      listener.Options { ..options, max_connections: 2 },
      _ => {},
      connection => handle_connection(edit connection, Site {}),
      send_goodbye,
    )
  }

  0
}

fn is_served(client: Str) -> Bool {
  write_bytes(client, "STATUS\n", 10s).bytes().starts_with("OK ")
}

test "a client that there's no room for is told so, and can come back once another has left" {
  scenarios.run(serve_two, () => {
    expect is_served("first") and is_served("second")
    reply = write_bytes("third", each("STATUS\n", ""), 10s)
    expect reply.bytes() == "ERR busy\n" and reply.is_closed()

    expect is_served("first")
    close("second")
    wait(1s)
    expect is_served("third again")
  })
}
