// When half hours and marks close, and that nothing changes them afterward.
import tasks
import time
import server/scenarios { move_clock, power_loss, start, udp_connect_to, wait, write_bytes }
import /demo/forest { Weather }
import ../history { levels_a, levels_b }
import ../periods
import ./collector {
  default_site, profile_site, quick_site, restart, start_with, with_old_data, with_server,
}
import ./reader { expect_counts, row_in }
import ./tower {
  breeze, breeze_row, gas_line, noon, profile, recorded_lines, send_and_settle, send_datagram,
  send_lines,
}

with scenarios

test "a half hour is pending for 2 minutes after its end, and 30 s more if it has samples" {
  with_server("{default_site} --rate 1", () => {
    end = time.date(Clock.now() + 48h).start_of_day() + 4h + 30m
    move_clock(end - Clock.now())
    (is_sent, delay, status) = each((false, 120s, "missing"), (true, 150s, "measured"))
    if is_sent { send_lines(recorded_lines(end - 30m)) }
    wait(end + delay - 1s - Clock.now())
    expect row_in("PERIODS", end - 30m).cell("status") == "pending"
    wait(3s)
    expect row_in("PERIODS", end - 30m).cell("status") == status
  })
}

test "a half hour's neighbors get some of its gas, and stay open with too few samples" {
  with_server("{default_site} --settle 5s", () => {
    send_and_settle(breeze(noon()))
    for (offset, note) in [(30m, "too_few_samples"), (1h, "no_samples")] {
      for neighbor in [noon() - offset, noon() + offset] {
        expect row_in("PERIODS", neighbor).values() == "missing,,,,{note},0.0,,,,,,"
      }
    }

    expect_counts(["kept,36000", "open_periods,2", "closed_periods,1"])
  })
}

test "a half hour that an outage cut short is measured once the rest arrives" {
  with_server(() => {
    lines = recorded_lines(noon())
    send_lines(lines[..2700])
    wait(10s)
    expect row_in("PERIODS", noon()).values().starts_with("missing,,,,too_few_samples,50.0,")

    move_clock(3h)
    send_lines(lines[2700..])
    wait(10s)
    row = row_in("PERIODS", noon())
    expect row.cell("status") == "measured" and row.cell("coverage") == "100.0"
  })
}

test "a logger that keeps repeating itself doesn't keep a half hour or a mark open" {
  with_server("{profile_site} --rate 1", () => {
    lines = profile(noon(), levels_a) + profile(noon() + 30m, levels_b) + breeze(noon(), rate: 1)
    send_lines(lines)
    for _ in 0..1000 {
      expect write_bytes("tower", lines[..9].join(""), 10ms).bytes().is_empty()
    }

    expect row_in("NET PERIODS", noon()).values() == breeze_row
  })
}

test "while two instruments send at once, no reader sees part of a half hour" {
  with_server(() => {
    lines = recorded_lines(noon())
    udp_connect_to("analyzer", 8091)
    (_, _, seen) = simulate(
      only: [],
      () => tasks.all(
        () => send_lines(lines[..1800]),
        () => send_lines(lines[1800..], "analyzer"),
        () => tasks.map_index(4, index => {
          wait(2s * (index + 1))
          row_in("PERIODS", noon(), "reader {index}")
        }),
      ),
    )

    wait(10s)
    last = row_in("PERIODS", noon())
    expect last.cell("status") == "measured" and last.cell("coverage") == "100.0"
    for row in seen { expect row == last or row.cell("status") == "pending" }
  })
}

test "a half hour that was open at a restart is closed, and a late sample is refused" {
  with_server(() => {
    at = periods.containing(Clock.now() - 1h).start + 5m
    send_datagram(gas_line(at))
    wait(2s)
    power_loss()
    start([])
    expect_counts(["open_periods,1"])
    move_clock(25h)
    wait(10s)
    send_datagram(gas_line(at + 1s))
    wait(2s)
    expect_counts(["open_periods,0", "closed_periods,1", "late,1"])
  })
}

test "a mark that was open at a restart is closed, and a late reading is refused" {
  with_server("{quick_site} --profile-heights 2", () => {
    at = periods.containing(Clock.now() - 1h).start
    send_datagram("profile {time.format_ms(at)} 2 400")
    wait(2s)
    power_loss()
    start([])
    wait(10s)
    send_datagram("profile {time.format_ms(at + 1s)} 2 400")
    wait(2s)
    expect_counts(["kept,1", "late,1", "open_periods,0", "closed_periods,0"])
  })
}

test "a closed half hour isn't changed by new samples or new settings" {
  with_server(() => {
    send_lines(recorded_lines(noon(), Weather { friction_velocity: 0.15 }))
    wait(10s)
    row = row_in("PERIODS", noon())
    expect row.cell("status") == "missing" and row.cell("notes") == "still_air"

    restart("{quick_site} --still-below 0.1")
    send_lines(recorded_lines(noon()))
    send_lines(recorded_lines(noon() + 30m, Weather { friction_velocity: 0.15 }))
    wait(10s)
    expect row_in("PERIODS", noon(), "another reader") == row
    expect row_in("PERIODS", noon() + 30m, "another reader").cell("status") == "measured"
  })
}

test "an older release's poor half hour keeps its numbers, and is filled in" {
  with_old_data(() => {
    start_with(default_site)
    at = history.at("2027-01-07T16:00:00Z")
    expect row_in("PERIODS", at).values()
      == "filled,0.4497,-20.80,poor,steep delay_assumed,99.9,2.168,5000,17.7,0,1,-2.23"
    expect row_in("DAYS", at).values() == "incomplete,,0.0000,0.4497,0,1,1,47,0"
  })
}
