// What becomes of a researcher's connection.
import server/scenarios { write_bytes }
import ./collector { with_server }
import ./reader { ask, expect_counts }

with scenarios

test "five minutes of silence close a connection" {
  with_server(() => {
    expect_counts(["kept,0"])
    expect not write_bytes("reader", "", 299s).is_closed()
    expect write_bytes("reader", "", 2s).is_closed()
  })
}

test "a line that isn't a request closes the connection" {
  with_server(() => {
    reply = write_bytes("stranger", "{each("HELLO", "x".repeat(300))}\nSTATUS\n", 1s)
    expect reply.bytes() == "ERR unknown\n"
    expect reply.is_closed()
  })
}

test "a mistake in the dates leaves the connection open" {
  with_server(() => {
    expect ask("reader", "PERIODS yesterday") == ["ERR dates"]
    expect ask("reader", "PERIODS 2020-01-01 2027-01-01") == ["ERR long"]
    expect_counts(["kept,0"])
  })
}

test "lines that come at once are answered in order, up to one that isn't a request" {
  with_server(() => {
    (date, unknown) = ("2027-01-08", each("status", "", "STATUS 2027-01-08"))
    lines = "STATUS\r\n  NET \tTOTAL  {date} \nDAYS {date} {date} {date}\n{unknown}\nSTATUS\n"
    reply = write_bytes("reader", lines, 10s)
    text = reply.bytes().utf8_lossy()
    expect text.lines().filter(line => line.starts_with("OK") or line.starts_with("ERR"))
      == ["OK 13", "OK 1", "ERR dates", "ERR unknown"]
    expect text.ends_with("ERR unknown\n") and reply.is_closed()
  })
}
