const gas_line = "gas 1970-01-01T00:00:01.050Z 412.5"

fn gas_arrival() -> Arrival { :gas(Sample { at: Moment.from_ms(1050), reading: 412.5 }) }

test "a datagram can have several samples" {
  wind = Wind { u: 2.5, v: -1.0, w: 0.25, temperature: 28.0 }
  expect parse("wind 1969-12-31T20:00:01-04:00 2.5 -1 0.25 28\r\n{gas_line}\n")
    == [:wind(Sample { at: Moment.from_ms(1000), reading: wind }), gas_arrival()]
}

test "an instrument's error code loses only its own sample" {
  bad = each("NaN", "inf", "-9999", "1e999", "ERR")
  stamp = "1970-01-01T00:00:01Z"
  line = each("gas {stamp} {bad}", "wind {stamp} 1 1 {bad} 28", "wind {stamp} 1 1 1 {bad}")
  expect parse("{line}\n{gas_line}") == [:refused(:implausible), gas_arrival()]
}

test "a value may be at either end of its range, but not past it" {
  (form, end, past) = each(
    ("wind T X 0 0 27", "100", "100.001"),
    ("wind T X 0 0 27", "-100", "-100.001"),
    ("wind T 0 X 0 27", "100", "100.001"),
    ("wind T 0 0 X 27", "-100", "-100.001"),
    ("wind T 0 0 0 X", "70", "70.001"),
    ("wind T 0 0 0 X", "-60", "-60.001"),
    ("gas T X", "5000", "5000.001"),
    ("gas T X", "100", "99.999"),
  )
  line = form.replace("T", "1970-01-01T00:00:01Z")
  expect parse(line.replace("X", end)) is [:wind(_) | :gas(_)]
  expect parse(line.replace("X", past)) == [:refused(:implausible)]
}

test "a line that isn't a sample loses the whole datagram" {
  line = each("hello", "gas noon 400", "gas 1970-01-01T00:00:01Z", "{gas_line} 7")
  expect parse("{line}\n{gas_line}") == [:refused(:unreadable)]
}

test "every datagram is accounted for" (bytes: List<u8>) { expect not parse(bytes).is_empty() }

test "a profile reading has to be for a listed height, however that's written" {
  line = "profile 1970-01-01T00:00:01.0509Z {each("40.5", "40.50", "40.500")} 412.5"
  level = Level { height: 40.5, co2: 412.5 }
  expect parse(line, [2, 40.5]) == [:profile(Sample { at: Moment.from_ms(1050), reading: level })]
  expect parse(line, [2, 40]) == [:refused(:implausible)]
  expect parse(line, []) == [:refused(:implausible)]
}

test "a bad height or gas value loses only its own reading" {
  values = each("2.001 400", "-2 400", "NaN 400", "low 400", "2 99.999", "2 5000.001", "2 ERR")
  expect parse("profile 1970-01-01T00:00:01Z {values}\n{gas_line}", [2])
    == [:refused(:implausible), gas_arrival()]
}

test "a profile line that isn't a reading loses the whole datagram" {
  line = each("profile noon 2 400", "profile 1970-01-01T00:00:01Z 400")
  expect parse("{line}\n{gas_line}", [2]) == [:refused(:unreadable)]
}
