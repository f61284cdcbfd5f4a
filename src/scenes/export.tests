// What EXPORT gives for each kind of half hour.
import time
import server/scenarios { wait }
import ../history { levels_a, levels_b, levels_c }
import ../samples { Co2 }
import ../waves
import ./collector { default_site, profile_site, with_server }
import ./reader { ask, row_in }
import ./tower { breeze, breeze_from_a_to_b, noon, past_day, profile, send_and_settle, send_lines }

with scenarios

fn digits_of(date: time.Date) -> Text { "{date}".replace("-", "") }

test "the export has a row for each half hour, with -9999 where there's nothing to give" {
  with_server(profile_site, () => {
    send_and_settle(breeze_from_a_to_b())
    (lines, day) = (ask("reader", "EXPORT {past_day()}"), digits_of(past_day()))
    expect lines.size == 50
    expect lines[..2] == ["OK 48", "TIMESTAMP_START,TIMESTAMP_END,FC,SC,NEE,USTAR"]
    expect lines[26] == "{day}1200,{day}1230,-20.80,-6.61,-27.41,0.507"
    expect lines[30] == "{day}1400,{day}1430,-9999,-9999,-9999,-9999"
  })
}

test "a storage of zero is exported, and one beyond 100 isn't" {
  (rise, row) = each(
    (0.0, "-20.80,0.00,-20.80,0.507"),
    (112.0, "-20.80,-9999,-9999,0.507"),
    (111.0, "-20.80,99.50,78.70,0.507"),
  )
  with_server(profile_site, () => {
    risen = levels_a.map(level => Co2(level + rise))
    send_and_settle(breeze(noon()) + profile(noon(), levels_a) + profile(noon() + 30m, risen))
    expect row_in("EXPORT", noon()).values() == row
  })
}

test "still air is exported without a flux, even once another day has filled it in" {
  with_server(profile_site, () => {
    calm = waves.record(noon(), waves.calm).lines()
    send_and_settle(calm + profile(noon(), levels_a) + profile(noon() + 30m, levels_c))
    expect row_in("EXPORT", noon()).values() == "-9999,18.83,-9999,0.070"

    next = noon() + 24h
    send_and_settle(breeze(next) + profile(next, levels_a) + profile(next + 30m, levels_b))
    expect row_in("PERIODS", noon()).cell("status") == "filled"
    expect row_in("NET PERIODS", noon()).cell("status") == "filled"
    expect row_in("EXPORT", noon()).values() == "-9999,18.83,-9999,0.070"
  })
}

test "a poor half hour is exported without its flux" {
  with_server(profile_site, () => {
    var air = waves.record(noon(), waves.breeze)
    for edit sample in air.gas { sample.reading = Co2(410.0 + 6.0 * (sample.reading - 410.0)) }
    send_and_settle(air.lines() + profile(noon(), levels_a) + profile(noon() + 30m, levels_b))
    row = row_in("PERIODS", noon())
    expect row.cell("status") == "missing" and row.cell("grade") == "poor"
    expect row_in("EXPORT", noon()).values() == "-9999,-6.61,-9999,0.507"
  })
}

test "a flux is exported while its marks are still settling" {
  with_server(profile_site, () => {
    send_and_settle(breeze(noon()))
    send_lines(profile(noon(), levels_a) + profile(noon() + 30m, levels_b))
    wait(2s)
    expect row_in("EXPORT", noon()).values() == "-20.80,-9999,-9999,0.507"
    wait(10s)
    expect row_in("EXPORT", noon()).values() == "-20.80,-6.61,-27.41,0.507"
  })
}

test "a tower with no profile exports its flux, and its local day ends at 0000 of the next" {
  with_server("{default_site} --settle 5s --utc-offset 14", () => {
    midnight = past_day().start_of_day()
    send_and_settle(breeze(midnight + 23h + 30m - 14h))
    (day, next) = (digits_of(past_day()), digits_of(time.date(midnight + 24h)))
    expect ask("reader", "EXPORT {past_day()}")[49..]
      == ["{day}2330,{next}0000,-20.80,-9999,-9999,0.507"]
  })
}

test "the export takes the usual dates, and has no NET form" {
  with_server(profile_site, () => {
    two_days = ask("reader", "EXPORT 2026-12-31 2027-01-01")
    expect two_days[0] == "OK 96" and two_days.size == 98
    expect two_days[49] == "202612312330,202701010000,-9999,-9999,-9999,-9999"

    year = ask("reader", "EXPORT 2028-01-01 2028-12-31")
    expect year[0] == "OK 17568" and year.size == 17_570
    expect year.count(row => row.starts_with("202802282330,202802290000,")) == 1

    expect ask("reader", "EXPORT") == ["ERR dates"]
    expect ask("reader", "EXPORT 2027-01-02 2027-01-01") == ["ERR dates"]
    expect ask("reader", "EXPORT 2028-01-01 2029-01-01") == ["ERR long"]
    expect ask("reader", "NET EXPORT 2027-01-01") == ["ERR unknown"]
  })
}
