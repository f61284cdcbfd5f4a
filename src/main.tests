// These tests run the real main on a simulated network, disk and clock.
import tasks
import time
import server/scenarios { move_clock, power_loss, start, udp_connect_to, wait, write_bytes }
import /demo/forest { Weather }
import ./history { levels_a, levels_b, levels_c }
import ./periods
import ./samples { Co2 }
import ./waves
import ./scenes/collector {
  default_site, profile_site, quick_site, restart, start_with, with_old_data, with_server,
}
import ./scenes/reader { ask, expect_counts, row_in, rows_of }
import ./scenes/tower {
  breeze, breeze_from_a_to_b, breeze_row, gas_line, noon, past_day, profile, reading,
  recorded_lines, send_and_settle, send_datagram, send_lines,
}

with scenarios

test "five minutes of silence close a connection" {
  with_server(() => {
    expect_counts(["kept,0"])
    expect not write_bytes("reader", "", 299s).is_closed()
    expect write_bytes("reader", "", 2s).is_closed()
  })
}

test "a line that isn't a request closes the connection" {
  with_server(() => {
    reply = write_bytes("stranger", "{each("HELLO", "x".repeat(300))}\nSTATUS\n", 1s)
    expect reply.bytes() == "ERR unknown\n"
    expect reply.is_closed()
  })
}

test "a half hour that was open at a restart is closed, and a late sample is refused" {
  with_server(() => {
    at = periods.containing(Clock.now() - 1h).start + 5m
    send_datagram(gas_line(at))
    wait(2s)
    power_loss()
    start([])
    expect_counts(["open_periods,1"])
    move_clock(25h)
    wait(10s)
    send_datagram(gas_line(at + 1s))
    wait(2s)
    expect_counts(["open_periods,0", "closed_periods,1", "late,1"])
  })
}

test "a mark that was open at a restart is closed, and a late reading is refused" {
  with_server("{quick_site} --profile-heights 2", () => {
    at = periods.containing(Clock.now() - 1h).start
    send_datagram("profile {time.format_ms(at)} 2 400")
    wait(2s)
    power_loss()
    start([])
    wait(10s)
    send_datagram("profile {time.format_ms(at + 1s)} 2 400")
    wait(2s)
    expect_counts(["kept,1", "late,1", "open_periods,0", "closed_periods,0"])
  })
}

test "digits past the millisecond are dropped, and never rounded" {
  with_server(() => {
    yesterday = time.date(Clock.now() - 24h)
    send_datagram("gas {yesterday}T16:10:00.623456Z 400")
    send_datagram("gas {yesterday}T16:10:00.623999Z 400")
    send_datagram("wind {yesterday}T16:29:59.9999Z 3 0 0 27")
    wait(2s)
    expect_counts(["kept,2", "repeated,1", "open_periods,1"])
  })
}

test "an older release's poor half hour keeps its numbers, and is filled in" {
  with_old_data(() => {
    start_with(default_site)
    at = history.at("2027-01-07T16:00:00Z")
    expect row_in("PERIODS", at).values()
      == "filled,0.4497,-20.80,poor,steep delay_assumed,99.9,2.168,5000,17.7,0,1,-2.23"
    expect row_in("DAYS", at).values() == "incomplete,,0.0000,0.4497,0,1,1,47,0"
  })
}

test "another site's time zone and pressure reach its rows and its totals" {
  with_server("{quick_site} --utc-offset 8 --pressure 50", () => {
    // Noon in Brazil is the next midnight there, and its air has half as much gas.
    send_lines(breeze(noon(), rate: 1))
    wait(10s)
    date = time.date(noon() + 24h)
    expect ask("reader", "PERIODS {date}")[2].starts_with("{date},00:00,measured,0.2248,-10.40,")
    expect ask("reader", "{each("DAYS", "TOTAL")} {date}")[2]
      == "{date},{date},incomplete,,0.2248,0.0000,1,0,0,47,0"
  })
}

test "a half hour is pending for 2 minutes after its end, and 30 s more if it has samples" {
  with_server("{default_site} --rate 1", () => {
    end = time.date(Clock.now() + 48h).start_of_day() + 4h + 30m
    move_clock(end - Clock.now())
    (is_sent, delay, status) = each((false, 120s, "missing"), (true, 150s, "measured"))
    if is_sent { send_lines(recorded_lines(end - 30m)) }
    wait(end + delay - 1s - Clock.now())
    expect row_in("PERIODS", end - 30m).cell("status") == "pending"
    wait(3s)
    expect row_in("PERIODS", end - 30m).cell("status") == status
  })
}

test "a mistake in the dates leaves the connection open" {
  with_server(() => {
    expect ask("reader", "PERIODS yesterday") == ["ERR dates"]
    expect ask("reader", "PERIODS 2020-01-01 2027-01-01") == ["ERR long"]
    expect_counts(["kept,0"])
  })
}

test "a closed half hour isn't changed by new samples or new settings" {
  with_server(() => {
    send_lines(recorded_lines(noon(), Weather { friction_velocity: 0.15 }))
    wait(10s)
    row = row_in("PERIODS", noon())
    expect row.cell("status") == "missing" and row.cell("notes") == "still_air"

    restart("{quick_site} --still-below 0.1")
    send_lines(recorded_lines(noon()))
    send_lines(recorded_lines(noon() + 30m, Weather { friction_velocity: 0.15 }))
    wait(10s)
    expect row_in("PERIODS", noon(), "another reader") == row
    expect row_in("PERIODS", noon() + 30m, "another reader").cell("status") == "measured"
  })
}

test "while two instruments send at once, no reader sees part of a half hour" {
  with_server(() => {
    lines = recorded_lines(noon())
    udp_connect_to("analyzer", 8091)
    (_, _, seen) = simulate(
      only: [],
      () => tasks.all(
        () => send_lines(lines[..1800]),
        () => send_lines(lines[1800..], "analyzer"),
        () => tasks.map_index(4, index => {
          wait(2s * (index + 1))
          row_in("PERIODS", noon(), "reader {index}")
        }),
      ),
    )

    wait(10s)
    last = row_in("PERIODS", noon())
    expect last.cell("status") == "measured" and last.cell("coverage") == "100.0"
    for row in seen { expect row == last or row.cell("status") == "pending" }
  })
}

test "a half hour that an outage cut short is measured once the rest arrives" {
  with_server(() => {
    lines = recorded_lines(noon())
    send_lines(lines[..2700])
    wait(10s)
    expect row_in("PERIODS", noon()).values().starts_with("missing,,,,too_few_samples,50.0,")

    move_clock(3h)
    send_lines(lines[2700..])
    wait(10s)
    row = row_in("PERIODS", noon())
    expect row.cell("status") == "measured" and row.cell("coverage") == "100.0"
  })
}

test "a logger that keeps repeating itself doesn't keep a half hour or a mark open" {
  with_server("{profile_site} --rate 1", () => {
    lines = profile(noon(), levels_a) + profile(noon() + 30m, levels_b) + breeze(noon(), rate: 1)
    send_lines(lines)
    for _ in 0..1000 {
      expect write_bytes("tower", lines[..9].join(""), 10ms).bytes().is_empty()
    }

    expect row_in("NET PERIODS", noon()).values() == breeze_row
  })
}

test "with a key, only a datagram that's signed with it is read" {
  with_server(variables: ["TOWER_KEY=a key for the tests"], () => {
    // This signature was made by Python's hmac.
    signature = "9035fca2ad3854b5261fd5c430c07a3708e15b5f082837c2606ea7211f2ebbed"
    line = "gas 2000-01-01T00:00:00Z 400\n"
    send_datagram("{signature}\n{line}")

    fresh = gas_line(Clock.now())
    for forged in [fresh, "\n{fresh}", "{signature}\n{line}{fresh}", "{signature[..8]}\n{line}"] {
      send_datagram(forged)
    }

    wait(2s)
    expect_counts(["too_old,1", "unsigned,4", "kept,0"])
  })
}

test "without a key, the collector won't take samples from other machines" {
  scenarios.run(main, autostart: false, () => {
    host = each("0.0.0.0", "", "192.0.2.7", "[::]")
    ended = scenarios.run_command("--samples {host}:8091 --listen 127.0.0.1:8090 --data data")
    expect ended.exit_code == 2 and ended.stderr.contains("TOWER_KEY")
  })
}

test "the collector won't search for a delay beyond the 30 s of gas that it keeps" {
  scenarios.run(main, autostart: false, () => {
    ended = scenarios.run_command("{default_site} --tube-delay 25s --delay-margin 5001ms")
    expect ended.exit_code == 2 and ended.stderr.contains("at most 30s")
  })
}

test "the profile's heights have to rise, be in range and have two decimals at most" {
  scenarios.run(main, autostart: false, () => {
    heights = each("10,2", "2,2", "0", "401", "2.125")
    ended = scenarios.run_command("{default_site} --profile-heights {heights}")
    expect ended.exit_code == 2 and ended.stderr.contains("1 to 12 rising heights")
  })
}

const no_storage_row = "missing,,,-20.80,,good,no_storage,"

test "the net flux is the flux plus the storage, and a profile changes no plain answer" {
  with_server(profile_site, () => {
    send_and_settle(breeze(noon()))
    requests = ["PERIODS", "DAYS", "TOTAL"].map(request => "{request} {past_day()}")
    plain = requests.map(request => ask("reader", request))
    send_and_settle(profile(noon(), levels_a) + profile(noon() + 30m, levels_b))
    expect row_in("NET PERIODS", noon()).values() == breeze_row
    expect row_in("NET PERIODS", noon() + 2h).values() == "missing,,,,,,no_samples no_storage,"
    expect row_in("NET DAYS", noon()).values() == "incomplete,,0.5926,0.0000,1,0,0,47,0"
    expect requests.map(request => ask("reader", request)) == plain
  })
}

test "a level is the median of the readings within five minutes of its mark" {
  with_server(profile_site, () => {
    extra = [(25m - 1ms, 100.0), (25m, 423.0), (31m, 419.0), (35m - 1ms, 900.0), (35m, 100.0)]
    send_and_settle(breeze_from_a_to_b() + extra.map(((at, co2)) => reading(noon() + at, "2", co2)))
    expect row_in("NET PERIODS", noon()).values() == "measured,0.5840,-27.01,-20.80,-6.21,good,,"
    expect_counts(["between_marks,2"])
  })
}

test "gas that builds up and leaves again adds nothing to a net total" {
  with_server(profile_site, () => {
    for index, levels in [levels_a, levels_b, levels_c, levels_a] {
      send_lines(profile(noon() + 30m * index, levels))
    }

    send_and_settle(breeze(noon()) + breeze(noon() + 30m) + breeze(noon() + 1h))
    expect [0m, 30m, 1h].map(offset => row_in("NET PERIODS", noon() + offset).values()) == [
      breeze_row,
      "measured,-0.1003,4.64,-20.80,25.44,good,,",
      "measured,0.8568,-39.63,-20.80,-18.83,good,,",
    ]
    for request in ["NET TOTAL", "TOTAL"] {
      expect row_in(request, noon()).values() == "incomplete,,1.3491,0.0000,3,0,0,45,0"
    }
  })
}

test "still air shows its own storage, and is filled in from another day's net flux" {
  with_server(profile_site, () => {
    send_and_settle(breeze_from_a_to_b())
    next = noon() + 24h
    calm = waves.record(next, waves.calm).lines()
    send_and_settle(calm + profile(next, levels_a) + profile(next + 30m, levels_c))
    expect row_in("NET PERIODS", next).values() == "filled,0.5926,-27.41,,18.83,,still_air,1"
    expect rows_of("NET TOTAL {past_day()} {time.date(next)}")[0].values()
      == "incomplete,,0.5926,0.5926,1,0,1,94,0"
    expect row_in("PERIODS", next).values().starts_with("filled,0.4497,-20.80,")
  })
}

test "a half hour from an older data folder gets its net flux once its last reading arrives" {
  with_old_data(() => {
    at = history.at("2027-01-06T16:00:00Z")
    move_clock(at + 96h - Clock.now())
    start_with(profile_site)
    udp_connect_to("tower", 8091)

    second = profile(at + 30m, levels_b)
    send_and_settle(profile(at, levels_a) + second[..2] + second[3..])
    expect row_in("NET PERIODS", at, "earlier reader").values() == no_storage_row

    restart(profile_site)
    send_and_settle(second[2..3])
    expect row_in("NET PERIODS", at).values() == breeze_row
    send_and_settle([reading(at + 31m, "2", 900.0)])
    expect row_in("NET PERIODS", at).values() == breeze_row
    expect_counts(["late,1"])
  })
}

test "a closed mark keeps its settings, and there's no storage across a change in them" {
  (change, top) = each(("--pressure 97.3", "40"), ("--profile-heights 2,10,30,45", "45"))
  with_server(profile_site, () => {
    send_and_settle(breeze_from_a_to_b() + breeze(noon() + 30m))
    restart("{profile_site} {change}")
    send_and_settle(profile(noon() + 1h, levels_c, ["2", "10", "30", top]))
    expect row_in("NET PERIODS", noon()).values() == breeze_row
    expect row_in("NET PERIODS", noon() + 30m).values() == no_storage_row
  })
}

test "a storage beyond 100 is shown, but not used" {
  (rise, row) = each(
    (112.0, "missing,,,-20.80,100.40,good,extreme_storage,"),
    (111.0, "measured,-1.7015,78.70,-20.80,99.50,good,,"),
  )
  with_server(profile_site, () => {
    risen = levels_a.map(level => Co2(level + rise))
    send_and_settle(breeze(noon()) + profile(noon(), levels_a) + profile(noon() + 30m, risen))
    expect row_in("NET PERIODS", noon()).values() == row
  })
}

test "every reading is accounted for, and one inlet is enough for a storage" {
  with_server("{default_site} --settle 5s --profile-heights 40.5", () => {
    send_and_settle([
      reading(noon(), "40.50", 410.0),
      reading(noon(), "40.5", 999.0),
      reading(noon() + 30m, "40.5", 400.0),
      reading(noon() + 30m, "10", 400.0),
      reading(noon() + 31m, "40.5", 50.0),
    ])
    expect_counts(["kept,2", "repeated,1", "implausible,2", "open_periods,0", "closed_periods,0"])

    expect row_in("NET PERIODS", noon()).values() == "missing,,,,-9.08,,no_samples,"
    expect ask("reader", "NET DAYS") == ["ERR dates"]
    expect ask("reader", "NET STATUS") == ["ERR unknown"]
  })
}

test "while the tower and its profile send at once, no reader sees part of a net flux" {
  with_server("{profile_site} --rate 1", () => {
    udp_connect_to("profiler", 8091)
    lines = breeze(noon(), rate: 1)
    send_lines(lines[..1] + [reading(noon(), "2", 440.0)])
    wait(1s)
    (_, _, seen) = simulate(
      only: [],
      () => tasks.all(
        () => send_lines(lines),
        () => {
          for line in profile(noon(), levels_a) + profile(noon() + 30m, levels_b) {
            send_datagram(line, "profiler")
            wait(300ms)
          }
        },
        () => tasks.map_index(6, index => {
          wait(1500ms * (index + 1))
          row_in("NET PERIODS", noon(), "reader {index}").values()
        }),
      ),
    )

    wait(10s)
    expect row_in("NET PERIODS", noon()).values() == breeze_row
    for row in seen { expect row == breeze_row or row == "pending,,,,,,," }
  })
}

fn digits_of(date: time.Date) -> Text { "{date}".replace("-", "") }

test "the export has a row for each half hour, with -9999 where there's nothing to give" {
  with_server(profile_site, () => {
    send_and_settle(breeze_from_a_to_b())
    (lines, day) = (ask("reader", "EXPORT {past_day()}"), digits_of(past_day()))
    expect lines.size == 50
    expect lines[..2] == ["OK 48", "TIMESTAMP_START,TIMESTAMP_END,FC,SC,NEE,USTAR"]
    expect lines[26] == "{day}1200,{day}1230,-20.80,-6.61,-27.41,0.507"
    expect lines[30] == "{day}1400,{day}1430,-9999,-9999,-9999,-9999"
  })
}

test "a storage of zero is exported, and one beyond 100 isn't" {
  (rise, row) = each(
    (0.0, "-20.80,0.00,-20.80,0.507"),
    (112.0, "-20.80,-9999,-9999,0.507"),
    (111.0, "-20.80,99.50,78.70,0.507"),
  )
  with_server(profile_site, () => {
    risen = levels_a.map(level => Co2(level + rise))
    send_and_settle(breeze(noon()) + profile(noon(), levels_a) + profile(noon() + 30m, risen))
    expect row_in("EXPORT", noon()).values() == row
  })
}

test "still air is exported without a flux, even once another day has filled it in" {
  with_server(profile_site, () => {
    calm = waves.record(noon(), waves.calm).lines()
    send_and_settle(calm + profile(noon(), levels_a) + profile(noon() + 30m, levels_c))
    expect row_in("EXPORT", noon()).values() == "-9999,18.83,-9999,0.070"

    next = noon() + 24h
    send_and_settle(breeze(next) + profile(next, levels_a) + profile(next + 30m, levels_b))
    expect row_in("PERIODS", noon()).cell("status") == "filled"
    expect row_in("NET PERIODS", noon()).cell("status") == "filled"
    expect row_in("EXPORT", noon()).values() == "-9999,18.83,-9999,0.070"
  })
}

test "a poor half hour is exported without its flux" {
  with_server(profile_site, () => {
    var air = waves.record(noon(), waves.breeze)
    for edit sample in air.gas { sample.reading = Co2(410.0 + 6.0 * (sample.reading - 410.0)) }
    send_and_settle(air.lines() + profile(noon(), levels_a) + profile(noon() + 30m, levels_b))
    row = row_in("PERIODS", noon())
    expect row.cell("status") == "missing" and row.cell("grade") == "poor"
    expect row_in("EXPORT", noon()).values() == "-9999,-6.61,-9999,0.507"
  })
}

test "a flux is exported while its marks are still settling" {
  with_server(profile_site, () => {
    send_and_settle(breeze(noon()))
    send_lines(profile(noon(), levels_a) + profile(noon() + 30m, levels_b))
    wait(2s)
    expect row_in("EXPORT", noon()).values() == "-20.80,-9999,-9999,0.507"
    wait(10s)
    expect row_in("EXPORT", noon()).values() == "-20.80,-6.61,-27.41,0.507"
  })
}

test "a tower with no profile exports its flux, and its local day ends at 0000 of the next" {
  with_server("{default_site} --settle 5s --utc-offset 14", () => {
    midnight = past_day().start_of_day()
    send_and_settle(breeze(midnight + 23h + 30m - 14h))
    (day, next) = (digits_of(past_day()), digits_of(time.date(midnight + 24h)))
    expect ask("reader", "EXPORT {past_day()}")[49..]
      == ["{day}2330,{next}0000,-20.80,-9999,-9999,0.507"]
  })
}

test "the export takes the usual dates, and has no NET form" {
  with_server(profile_site, () => {
    two_days = ask("reader", "EXPORT 2026-12-31 2027-01-01")
    expect two_days[0] == "OK 96" and two_days.size == 98
    expect two_days[49] == "202612312330,202701010000,-9999,-9999,-9999,-9999"

    year = ask("reader", "EXPORT 2028-01-01 2028-12-31")
    expect year[0] == "OK 17568" and year.size == 17_570
    expect year.count(row => row.starts_with("202802282330,202802290000,")) == 1

    expect ask("reader", "EXPORT") == ["ERR dates"]
    expect ask("reader", "EXPORT 2027-01-02 2027-01-01") == ["ERR dates"]
    expect ask("reader", "EXPORT 2028-01-01 2029-01-01") == ["ERR long"]
    expect ask("reader", "NET EXPORT 2027-01-01") == ["ERR unknown"]
  })
}
