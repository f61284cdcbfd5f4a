// These tests run the real main on a simulated network, disk and clock. They're of its settings,
// and of how it reads datagrams. Those in scenes/ run it in the same way, with a file for each
// subject.
import time
import server/scenarios { wait }
import ./scenes/collector { default_site, quick_site, with_server }
import ./scenes/reader { ask, expect_counts, row_in }
import ./scenes/tower { breeze, gas_line, noon, send_and_settle, send_datagram, send_lines }

with scenarios

test "digits past the millisecond are dropped, and never rounded" {
  with_server(() => {
    yesterday = time.date(Clock.now() - 24h)
    send_datagram("gas {yesterday}T16:10:00.623456Z 400")
    send_datagram("gas {yesterday}T16:10:00.623999Z 400")
    send_datagram("wind {yesterday}T16:29:59.9999Z 3 0 0 27")
    wait(2s)
    expect_counts(["kept,2", "repeated,1", "open_periods,1"])
  })
}

test "with a key, only a datagram that's signed with it is read" {
  with_server(variables: ["TOWER_KEY=a key for the tests"], () => {
    // This signature was made by Python's hmac.
    signature = "9035fca2ad3854b5261fd5c430c07a3708e15b5f082837c2606ea7211f2ebbed"
    line = "gas 2000-01-01T00:00:00Z 400\n"
    send_datagram("{signature}\n{line}")

    fresh = gas_line(Clock.now())
    for forged in [fresh, "\n{fresh}", "{signature}\n{line}{fresh}", "{signature[..8]}\n{line}"] {
      send_datagram(forged)
    }

    wait(2s)
    expect_counts(["too_old,1", "unsigned,4", "kept,0"])
  })
}

test "without a key, the collector won't take samples from other machines" {
  scenarios.run(main, autostart: false, () => {
    host = each("0.0.0.0", "", "192.0.2.7", "[::]")
    ended = scenarios.run_command("--samples {host}:8091 --listen 127.0.0.1:8090 --data data")
    expect ended.exit_code == 2 and ended.stderr.contains("TOWER_KEY")
  })
}

test "another site's time zone and pressure reach its rows and its totals" {
  with_server("{quick_site} --utc-offset 8 --pressure 50", () => {
    // Noon in Brazil is the next midnight there, and its air has half as much gas.
    send_lines(breeze(noon(), rate: 1))
    wait(10s)
    date = time.date(noon() + 24h)
    expect ask("reader", "PERIODS {date}")[2].starts_with("{date},00:00,measured,0.2248,-10.40,")
    expect ask("reader", "{each("DAYS", "TOTAL")} {date}")[2]
      == "{date},{date},incomplete,,0.2248,0.0000,1,0,0,47,0"
  })
}

test "the collector won't search for a delay beyond the 30 s of gas that it keeps" {
  scenarios.run(main, autostart: false, () => {
    ended = scenarios.run_command("{default_site} --tube-delay 25s --delay-margin 5001ms")
    expect ended.exit_code == 2 and ended.stderr.contains("at most 30s")
  })
}

test "the profile's heights have to rise, be in range and have two decimals at most" {
  scenarios.run(main, autostart: false, () => {
    heights = each("10,2", "2,2", "0", "401", "2.125")
    ended = scenarios.run_command("{default_site} --profile-heights {heights}")
    expect ended.exit_code == 2 and ended.stderr.contains("1 to 12 rising heights")
  })
}

test "a second collector can't use the same folder, and the first goes on answering" {
  with_server("{default_site} --settle 5s", () => {
    send_and_settle(breeze(noon()))
    second = scenarios.run_command("--samples 127.0.0.1:8093 --listen 127.0.0.1:8092 --data data")
    expect second.exit_code == 3
    expect row_in("PERIODS", noon()).values()
      == "measured,0.4497,-20.80,good,,100.0,0.507,4000,4.8,0,,"
  })
}
