// What becomes of a researcher's connection.
import server/scenarios { write_bytes }
import ./collector { with_server }
import ./reader { ask, expect_counts }

with scenarios

test "five minutes of silence close a connection" {
  with_server(() => {
    expect_counts(["kept,0"])
    expect not write_bytes("reader", "", 299s).is_closed()
    expect write_bytes("reader", "", 2s).is_closed()
  })
}

test "a line that isn't a request closes the connection" {
  with_server(() => {
    reply = write_bytes("stranger", "{each("HELLO", "x".repeat(300))}\nSTATUS\n", 1s)
    expect reply.bytes() == "ERR unknown\n"
    expect reply.is_closed()
  })
}

test "a mistake in the dates leaves the connection open" {
  with_server(() => {
    expect ask("reader", "PERIODS yesterday") == ["ERR dates"]
    expect ask("reader", "PERIODS 2020-01-01 2027-01-01") == ["ERR long"]
    expect_counts(["kept,0"])
  })
}
