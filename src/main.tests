// These tests run the real main on a simulated network, disk and clock.
import tasks
import time
import server/scenarios { move_clock, power_loss, start, udp_connect_to, wait, write_bytes }
import /demo/forest { Weather }
import ./history { levels_a, levels_b }
import ./periods
import ./scenes/collector {
  default_site, profile_site, quick_site, restart, start_with, with_old_data, with_server,
}
import ./scenes/reader { ask, expect_counts, row_in }
import ./scenes/tower {
  breeze, breeze_row, gas_line, noon, profile, recorded_lines, send_datagram, send_lines,
}

with scenarios

test "five minutes of silence close a connection" {
  with_server(() => {
    expect_counts(["kept,0"])
    expect not write_bytes("reader", "", 299s).is_closed()
    expect write_bytes("reader", "", 2s).is_closed()
  })
}

test "a line that isn't a request closes the connection" {
  with_server(() => {
    reply = write_bytes("stranger", "{each("HELLO", "x".repeat(300))}\nSTATUS\n", 1s)
    expect reply.bytes() == "ERR unknown\n"
    expect reply.is_closed()
  })
}

test "a half hour that was open at a restart is closed, and a late sample is refused" {
  with_server(() => {
    at = periods.containing(Clock.now() - 1h).start + 5m
    send_datagram(gas_line(at))
    wait(2s)
    power_loss()
    start([])
    expect_counts(["open_periods,1"])
    move_clock(25h)
    wait(10s)
    send_datagram(gas_line(at + 1s))
    wait(2s)
    expect_counts(["open_periods,0", "closed_periods,1", "late,1"])
  })
}

test "a mark that was open at a restart is closed, and a late reading is refused" {
  with_server("{quick_site} --profile-heights 2", () => {
    at = periods.containing(Clock.now() - 1h).start
    send_datagram("profile {time.format_ms(at)} 2 400")
    wait(2s)
    power_loss()
    start([])
    wait(10s)
    send_datagram("profile {time.format_ms(at + 1s)} 2 400")
    wait(2s)
    expect_counts(["kept,1", "late,1", "open_periods,0", "closed_periods,0"])
  })
}

test "digits past the millisecond are dropped, and never rounded" {
  with_server(() => {
    yesterday = time.date(Clock.now() - 24h)
    send_datagram("gas {yesterday}T16:10:00.623456Z 400")
    send_datagram("gas {yesterday}T16:10:00.623999Z 400")
    send_datagram("wind {yesterday}T16:29:59.9999Z 3 0 0 27")
    wait(2s)
    expect_counts(["kept,2", "repeated,1", "open_periods,1"])
  })
}

test "an older release's poor half hour keeps its numbers, and is filled in" {
  with_old_data(() => {
    start_with(default_site)
    at = history.at("2027-01-07T16:00:00Z")
    expect row_in("PERIODS", at).values()
      == "filled,0.4497,-20.80,poor,steep delay_assumed,99.9,2.168,5000,17.7,0,1,-2.23"
    expect row_in("DAYS", at).values() == "incomplete,,0.0000,0.4497,0,1,1,47,0"
  })
}

test "another site's time zone and pressure reach its rows and its totals" {
  with_server("{quick_site} --utc-offset 8 --pressure 50", () => {
    // Noon in Brazil is the next midnight there, and its air has half as much gas.
    send_lines(breeze(noon(), rate: 1))
    wait(10s)
    date = time.date(noon() + 24h)
    expect ask("reader", "PERIODS {date}")[2].starts_with("{date},00:00,measured,0.2248,-10.40,")
    expect ask("reader", "{each("DAYS", "TOTAL")} {date}")[2]
      == "{date},{date},incomplete,,0.2248,0.0000,1,0,0,47,0"
  })
}

test "a half hour is pending for 2 minutes after its end, and 30 s more if it has samples" {
  with_server("{default_site} --rate 1", () => {
    end = time.date(Clock.now() + 48h).start_of_day() + 4h + 30m
    move_clock(end - Clock.now())
    (is_sent, delay, status) = each((false, 120s, "missing"), (true, 150s, "measured"))
    if is_sent { send_lines(recorded_lines(end - 30m)) }
    wait(end + delay - 1s - Clock.now())
    expect row_in("PERIODS", end - 30m).cell("status") == "pending"
    wait(3s)
    expect row_in("PERIODS", end - 30m).cell("status") == status
  })
}

test "a mistake in the dates leaves the connection open" {
  with_server(() => {
    expect ask("reader", "PERIODS yesterday") == ["ERR dates"]
    expect ask("reader", "PERIODS 2020-01-01 2027-01-01") == ["ERR long"]
    expect_counts(["kept,0"])
  })
}

test "a closed half hour isn't changed by new samples or new settings" {
  with_server(() => {
    send_lines(recorded_lines(noon(), Weather { friction_velocity: 0.15 }))
    wait(10s)
    row = row_in("PERIODS", noon())
    expect row.cell("status") == "missing" and row.cell("notes") == "still_air"

    restart("{quick_site} --still-below 0.1")
    send_lines(recorded_lines(noon()))
    send_lines(recorded_lines(noon() + 30m, Weather { friction_velocity: 0.15 }))
    wait(10s)
    expect row_in("PERIODS", noon(), "another reader") == row
    expect row_in("PERIODS", noon() + 30m, "another reader").cell("status") == "measured"
  })
}

test "while two instruments send at once, no reader sees part of a half hour" {
  with_server(() => {
    lines = recorded_lines(noon())
    udp_connect_to("analyzer", 8091)
    (_, _, seen) = simulate(
      only: [],
      () => tasks.all(
        () => send_lines(lines[..1800]),
        () => send_lines(lines[1800..], "analyzer"),
        () => tasks.map_index(4, index => {
          wait(2s * (index + 1))
          row_in("PERIODS", noon(), "reader {index}")
        }),
      ),
    )

    wait(10s)
    last = row_in("PERIODS", noon())
    expect last.cell("status") == "measured" and last.cell("coverage") == "100.0"
    for row in seen { expect row == last or row.cell("status") == "pending" }
  })
}

test "a half hour that an outage cut short is measured once the rest arrives" {
  with_server(() => {
    lines = recorded_lines(noon())
    send_lines(lines[..2700])
    wait(10s)
    expect row_in("PERIODS", noon()).values().starts_with("missing,,,,too_few_samples,50.0,")

    move_clock(3h)
    send_lines(lines[2700..])
    wait(10s)
    row = row_in("PERIODS", noon())
    expect row.cell("status") == "measured" and row.cell("coverage") == "100.0"
  })
}

test "a logger that keeps repeating itself doesn't keep a half hour or a mark open" {
  with_server("{profile_site} --rate 1", () => {
    lines = profile(noon(), levels_a) + profile(noon() + 30m, levels_b) + breeze(noon(), rate: 1)
    send_lines(lines)
    for _ in 0..1000 {
      expect write_bytes("tower", lines[..9].join(""), 10ms).bytes().is_empty()
    }

    expect row_in("NET PERIODS", noon()).values() == breeze_row
  })
}

test "with a key, only a datagram that's signed with it is read" {
  with_server(variables: ["TOWER_KEY=a key for the tests"], () => {
    // This signature was made by Python's hmac.
    signature = "9035fca2ad3854b5261fd5c430c07a3708e15b5f082837c2606ea7211f2ebbed"
    line = "gas 2000-01-01T00:00:00Z 400\n"
    send_datagram("{signature}\n{line}")

    fresh = gas_line(Clock.now())
    for forged in [fresh, "\n{fresh}", "{signature}\n{line}{fresh}", "{signature[..8]}\n{line}"] {
      send_datagram(forged)
    }

    wait(2s)
    expect_counts(["too_old,1", "unsigned,4", "kept,0"])
  })
}

test "without a key, the collector won't take samples from other machines" {
  scenarios.run(main, autostart: false, () => {
    host = each("0.0.0.0", "", "192.0.2.7", "[::]")
    ended = scenarios.run_command("--samples {host}:8091 --listen 127.0.0.1:8090 --data data")
    expect ended.exit_code == 2 and ended.stderr.contains("TOWER_KEY")
  })
}

test "the collector won't search for a delay beyond the 30 s of gas that it keeps" {
  scenarios.run(main, autostart: false, () => {
    ended = scenarios.run_command("{default_site} --tube-delay 25s --delay-margin 5001ms")
    expect ended.exit_code == 2 and ended.stderr.contains("at most 30s")
  })
}

test "the profile's heights have to rise, be in range and have two decimals at most" {
  scenarios.run(main, autostart: false, () => {
    heights = each("10,2", "2,2", "0", "401", "2.125")
    ended = scenarios.run_command("{default_site} --profile-heights {heights}")
    expect ended.exit_code == 2 and ended.stderr.contains("1 to 12 rising heights")
  })
}
