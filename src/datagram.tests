const gas_line = "gas 1970-01-01T00:00:01.050Z 412.5"

fn gas_arrival() -> Arrival { :gas(Sample { at: Moment.from_ms(1050), reading: 412.5 }) }

test "a datagram can have several samples" {
  wind = Wind { u: 2.5, v: -1.0, w: 0.25, temperature: 28.0 }
  expect parse("wind 1969-12-31T20:00:01-04:00 2.5 -1 0.25 28\r\n{gas_line}\n")
    == [:wind(Sample { at: Moment.from_ms(1000), reading: wind }), gas_arrival()]
}

test "an instrument's error code loses only its own sample" {
  bad = each("NaN", "inf", "-9999", "1e999", "ERR")
  stamp = "1970-01-01T00:00:01Z"
  line = each("gas {stamp} {bad}", "wind {stamp} 1 1 {bad} 28", "wind {stamp} 1 1 1 {bad}")
  expect parse("{line}\n{gas_line}") == [:refused(:implausible), gas_arrival()]
}

test "a value may be at either end of its range, but not past it" {
  (form, end, past) = each(
    ("wind T X 0 0 27", "100", "100.001"),
    ("wind T X 0 0 27", "-100", "-100.001"),
    ("wind T 0 X 0 27", "100", "100.001"),
    ("wind T 0 0 X 27", "-100", "-100.001"),
    ("wind T 0 0 0 X", "70", "70.001"),
    ("wind T 0 0 0 X", "-60", "-60.001"),
    ("gas T X", "5000", "5000.001"),
    ("gas T X", "100", "99.999"),
  )
  line = form.replace("T", "1970-01-01T00:00:01Z")
  expect parse(line.replace("X", end)) is [:wind(_) | :gas(_)]
  expect parse(line.replace("X", past)) == [:refused(:implausible)]
}

test "a line that isn't a sample loses the whole datagram" {
  line = each("hello", "gas noon 400", "gas 1970-01-01T00:00:01Z", "{gas_line} 7")
  expect parse("{line}\n{gas_line}") == [:refused(:unreadable)]
}

test "every datagram is accounted for" (bytes: List<u8>) { expect not parse(bytes).is_empty() }
