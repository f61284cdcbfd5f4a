// How profile readings become a storage, and how that reaches the net reports.
import tasks
import time
import server/scenarios { move_clock, udp_connect_to, wait }
import ../history { levels_a, levels_b, levels_c }
import ../samples { Co2 }
import ../waves
import ./collector { default_site, profile_site, restart, start_with, with_old_data, with_server }
import ./reader { ask, expect_counts, row_in, rows_of }
import ./tower {
  breeze, breeze_from_a_to_b, breeze_row, noon, past_day, profile, reading, send_and_settle,
  send_datagram, send_lines,
}

with scenarios

const no_storage_row = "missing,,,-20.80,,good,no_storage,"

test "the net flux is the flux plus the storage, and a profile changes no plain answer" {
  with_server(profile_site, () => {
    send_and_settle(breeze(noon()))
    requests = ["PERIODS", "DAYS", "TOTAL"].map(request => "{request} {past_day()}")
    plain = requests.map(request => ask("reader", request))
    send_and_settle(profile(noon(), levels_a) + profile(noon() + 30m, levels_b))
    expect row_in("NET PERIODS", noon()).values() == breeze_row
    expect row_in("NET PERIODS", noon() + 2h).values() == "missing,,,,,,no_samples no_storage,"
    expect row_in("NET DAYS", noon()).values() == "incomplete,,0.5926,0.0000,1,0,0,47,0"
    expect requests.map(request => ask("reader", request)) == plain
  })
}

test "a level is the median of the readings within five minutes of its mark" {
  with_server(profile_site, () => {
    extra = [(25m - 1ms, 100.0), (25m, 423.0), (31m, 419.0), (35m - 1ms, 900.0), (35m, 100.0)]
    send_and_settle(breeze_from_a_to_b() + extra.map(((at, co2)) => reading(noon() + at, "2", co2)))
    expect row_in("NET PERIODS", noon()).values() == "measured,0.5840,-27.01,-20.80,-6.21,good,,"
    expect_counts(["between_marks,2"])
  })
}

test "gas that builds up and leaves again adds nothing to a net total" {
  with_server(profile_site, () => {
    for index, levels in [levels_a, levels_b, levels_c, levels_a] {
      send_lines(profile(noon() + 30m * index, levels))
    }

    send_and_settle(breeze(noon()) + breeze(noon() + 30m) + breeze(noon() + 1h))
    expect [0m, 30m, 1h].map(offset => row_in("NET PERIODS", noon() + offset).values()) == [
      breeze_row,
      "measured,-0.1003,4.64,-20.80,25.44,good,,",
      "measured,0.8568,-39.63,-20.80,-18.83,good,,",
    ]
    for request in ["NET TOTAL", "TOTAL"] {
      expect row_in(request, noon()).values() == "incomplete,,1.3491,0.0000,3,0,0,45,0"
    }
  })
}

test "still air shows its own storage, and is filled in from another day's net flux" {
  with_server(profile_site, () => {
    send_and_settle(breeze_from_a_to_b())
    next = noon() + 24h
    calm = waves.record(next, waves.calm).lines()
    send_and_settle(calm + profile(next, levels_a) + profile(next + 30m, levels_c))
    expect row_in("NET PERIODS", next).values() == "filled,0.5926,-27.41,,18.83,,still_air,1"
    expect rows_of("NET TOTAL {past_day()} {time.date(next)}")[0].values()
      == "incomplete,,0.5926,0.5926,1,0,1,94,0"
    expect row_in("PERIODS", next).values().starts_with("filled,0.4497,-20.80,")
  })
}

test "light wind shows its own storage, and is filled in everywhere but in the export" {
  with_server(profile_site, () => {
    light = waves.record(noon(), (a, b) => waves.wind_of(0.99 - a / 2.0 + b, b / 2.0, a))
    send_and_settle(light.lines() + profile(noon(), levels_a) + profile(noon() + 30m, levels_b))
    expect row_in("NET PERIODS", noon()).values() == "missing,,,,-6.61,poor,light_wind,"
    expect row_in("EXPORT", noon()).values() == "-9999,-6.61,-9999,0.500"

    next = noon() + 24h
    send_and_settle(breeze(next) + profile(next, levels_a) + profile(next + 30m, levels_b))
    expect row_in("NET PERIODS", noon()).values() == "filled,0.5926,-27.41,,-6.61,poor,light_wind,1"
    expect row_in("NET DAYS", noon()).values() == "incomplete,,0.0000,0.5926,0,1,1,47,0"
    expect row_in("EXPORT", noon()).values() == "-9999,-6.61,-9999,0.500"
  })
}

test "a half hour from an older data folder gets its net flux once its last reading arrives" {
  with_old_data(() => {
    at = history.at("2027-01-06T16:00:00Z")
    move_clock(at + 96h - Clock.now())
    start_with(profile_site)
    udp_connect_to("tower", 8091)

    second = profile(at + 30m, levels_b)
    send_and_settle(profile(at, levels_a) + second[..2] + second[3..])
    expect row_in("NET PERIODS", at, "earlier reader").values() == no_storage_row

    restart(profile_site)
    send_and_settle(second[2..3])
    expect row_in("NET PERIODS", at).values() == breeze_row
    send_and_settle([reading(at + 31m, "2", 900.0)])
    expect row_in("NET PERIODS", at).values() == breeze_row
    expect_counts(["late,1"])
  })
}

test "a closed mark keeps its settings, and there's no storage across a change in them" {
  (change, top) = each(("--pressure 97.3", "40"), ("--profile-heights 2,10,30,45", "45"))
  with_server(profile_site, () => {
    send_and_settle(breeze_from_a_to_b() + breeze(noon() + 30m))
    restart("{profile_site} {change}")
    send_and_settle(profile(noon() + 1h, levels_c, ["2", "10", "30", top]))
    expect row_in("NET PERIODS", noon()).values() == breeze_row
    expect row_in("NET PERIODS", noon() + 30m).values() == no_storage_row
  })
}

test "a storage beyond 100 is shown, but not used" {
  (rise, row) = each(
    (112.0, "missing,,,-20.80,100.40,good,extreme_storage,"),
    (111.0, "measured,-1.7015,78.70,-20.80,99.50,good,,"),
  )
  with_server(profile_site, () => {
    risen = levels_a.map(level => Co2(level + rise))
    send_and_settle(breeze(noon()) + profile(noon(), levels_a) + profile(noon() + 30m, risen))
    expect row_in("NET PERIODS", noon()).values() == row
  })
}

test "every reading is accounted for, and one inlet is enough for a storage" {
  with_server("{default_site} --settle 5s --profile-heights 40.5", () => {
    send_and_settle([
      reading(noon(), "40.50", 410.0),
      reading(noon(), "40.5", 999.0),
      reading(noon() + 30m, "40.5", 400.0),
      reading(noon() + 30m, "10", 400.0),
      reading(noon() + 31m, "40.5", 50.0),
    ])
    expect_counts(["kept,2", "repeated,1", "implausible,2", "open_periods,0", "closed_periods,0"])

    expect row_in("NET PERIODS", noon()).values() == "missing,,,,-9.08,,no_samples,"
    expect ask("reader", "NET DAYS") == ["ERR dates"]
    expect ask("reader", "NET STATUS") == ["ERR unknown"]
  })
}

test "while the tower and its profile send at once, no reader sees part of a net flux" {
  with_server("{profile_site} --rate 1", () => {
    udp_connect_to("profiler", 8091)
    lines = breeze(noon(), rate: 1)
    send_lines(lines[..1] + [reading(noon(), "2", 440.0)])
    wait(1s)
    (_, _, seen) = simulate(
      only: [],
      () => tasks.all(
        () => send_lines(lines),
        () => {
          for line in profile(noon(), levels_a) + profile(noon() + 30m, levels_b) {
            send_datagram(line, "profiler")
            wait(300ms)
          }
        },
        () => tasks.map_index(6, index => {
          wait(1500ms * (index + 1))
          row_in("NET PERIODS", noon(), "reader {index}").values()
        }),
      ),
    )

    wait(10s)
    expect row_in("NET PERIODS", noon()).values() == breeze_row
    for row in seen { expect row == breeze_row or row == "pending,,,,,,," }
  })
}
