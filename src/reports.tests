import time
import ./arrivals { reading_at }
import ./coverage { Coverage }
import ./entries { Uptake }
import ./history { at, close, close_mark, levels_a, levels_b, measured, still_air }
import ./inlets { Height }
import ./outcomes { Flux }
import ./quality
import ./samples { Co2 }

fn midnight() -> Moment { at("2027-01-08T00:00:00-04:00") }

fn ask(state: State, line: Str, now: Moment, site: Site = Site {}) -> List<Text> {
  answer(state, protocol.parse(line), now, site).lines().map(it => "{it}")
}

test "each half hour of the local day is listed, with why it wasn't measured" {
  var state = State.new()
  close(edit state, midnight(), measured(-20))
  close(edit state, midnight() + 30m, measured(6, [:drifting, :spiky]))
  close(edit state, midnight() + 1h, still_air)
  too_few = outcomes.Gap.too_few_samples(Coverage { present: 16_199, expected: 18_000 })
  close(edit state, midnight() + 90m, :rejected(too_few))
  history.open(edit state, midnight() + 150m)

  lines = ask(state, "PERIODS 2027-01-08", midnight() + 211m)
  expect lines.size == 50 and lines[49] == "2027-01-08,23:30,pending,,,,,,,,,,,"
  expect lines[..9] == [
    "OK 48",
    "date,start,status,uptake,flux,grade,notes,coverage,ustar,delay_ms,tilt,faulty_samples,days_used,poor_flux",
    "2027-01-08,00:00,measured,0.4324,-20.00,good,,100.0,0.500,4200,-3.5,7,,",
    "2027-01-08,00:30,measured,-0.1297,6.00,fair,drifting spiky,100.0,0.500,4200,-3.5,7,,",
    "2027-01-08,01:00,missing,,,,still_air,100.0,0.100,,,,,",
    "2027-01-08,01:30,missing,,,,too_few_samples,89.9,,,,,,",
    "2027-01-08,02:00,missing,,,,no_samples,0.0,,,,,,",
    "2027-01-08,02:30,pending,,,,,,,,,,,",
    "2027-01-08,03:00,pending,,,,,,,,,,,",
  ]
}

test "a filled-in half hour is labeled, says why, and has no grade" {
  var state = State.new()
  close(edit state, midnight() - 24h, measured(6))
  close(edit state, midnight(), still_air)
  lines = ask(state, "PERIODS 2027-01-08 2027-01-10", midnight() + 25h)
  expect lines[2] == "2027-01-08,00:00,filled,-0.1297,6.00,,still_air,100.0,0.100,,,,1,"
  expect lines[50] == "2027-01-09,00:00,filled,-0.1297,6.00,,no_samples,0.0,,,,,1,"

  // The future isn't filled in.
  expect lines[98] == "2027-01-10,00:00,pending,,,,,,,,,,,"
}

test "a half hour with no samples is pending until the wait for stragglers is over" {
  (settle, site) = each((2m, Site {}), (7s, Site { settle: 7s }))
  over = midnight() + 30m + settle
  expect cells(ask(State.new(), "PERIODS 2027-01-08", over - 1ms, site)[2])[2] == "pending"
  expect cells(ask(State.new(), "PERIODS 2027-01-08", over, site)[2])[2] == "missing"
}

test "every row has its own date and time, across the end of a month" {
  rows = ask(State.new(), "PERIODS 2028-02-28 2028-03-01", midnight())[2..]
  expect rows.size == 3 * 48
  for index, row in rows {
    stamp = time.format_ms(at("2028-02-28T00:00:00Z") + 30m * index)
    expect cells(row)[..2] == [stamp[..10], stamp[11..16]]
  }
}

test "rows and totals go by the site's own midnight" {
  (utc_offset, zone) = each((-12, "-12:00"), (-3, "-03:00"), (0, "Z"), (14, "+14:00"))
  var state = State.new()
  close(edit state, at("2027-01-07T23:30:00{zone}"), measured(-1))
  close(edit state, at("2027-01-08T00:00:00{zone}"), measured(-2))
  close(edit state, at("2027-01-09T23:30:00{zone}"), measured(-4))
  close(edit state, at("2027-01-10T00:00:00{zone}"), measured(-8))
  (now, site) = (midnight() + 240h, Site { utc_offset })

  rows = ask(state, "PERIODS 2027-01-08 2027-01-09", now, site)[2..]
  expect rows[0].starts_with("2027-01-08,00:00,measured,0.0432,")
  expect rows[95].starts_with("2027-01-09,23:30,measured,0.0865,")
  expect ask(state, "DAYS 2027-01-08 2027-01-09", now, site)[2..] == [
    "2027-01-08,2027-01-08,incomplete,,0.0432,0.0540,1,0,1,46,0",
    "2027-01-09,2027-01-09,incomplete,,0.0865,0.1081,1,0,1,46,0",
  ]
  expect ask(state, "TOTAL 2027-01-08 2027-01-09", now, site)[2..]
    == ["2027-01-08,2027-01-09,incomplete,,0.1297,0.1621,2,0,2,92,0"]
}

test "the first and last dates can be asked for, in any time zone" {
  site = Site { utc_offset: each(-12, 14) }
  line = "PERIODS {each("0000-01-01", "9999-12-31")}"
  expect ask(State.new(), line, midnight(), site).size == 50
}

const totals_header =
  "first,last,label,uptake,measured_uptake,filled_uptake,measured,poor,filled,missing,pending"

// On the first day every half hour is measured, and on the second the night is still and the day is
// fair, but for a poor noon.
fn two_days() -> State {
  var state = State.new()
  for index in 0..48 {
    is_day = 12 <= index < 36
    start = midnight() + 30m * index
    close(edit state, start, if is_day { measured(-20) } else { measured(6) })
    daytime = measured(-10, if index == 24 { [:unsteady] } else { [:drifting] })
    close(edit state, start + 24h, if is_day { daytime } else { still_air })
  }

  state
}

test "each day's total is labeled, and a day that isn't over has none" {
  expect ask(two_days(), "DAYS 2027-01-08 2027-01-10", midnight() + 49h + 5m) == [
    "OK 3",
    totals_header,
    "2027-01-08,2027-01-08,measured,7.2648,7.2648,0.0000,48,0,0,0,0",
    "2027-01-09,2027-01-09,includes_filled,2.2922,4.9726,-2.6804,23,1,25,0,0",
    "2027-01-10,2027-01-10,incomplete,,0.0000,-0.2594,0,0,2,0,46",
  ]
}

test "only poor half hours are counted as poor" {
  var state = State.new()
  close(edit state, midnight(), measured(-20))
  for index, concern in quality.Concern.all {
    close(edit state, midnight() + 30m * (index + 1), measured(-20, [concern]))
  }

  expect ask(state, "TOTAL 2027-01-08", midnight() + 4h)[2]
    == "2027-01-08,2027-01-08,incomplete,,1.7296,0.0000,4,4,0,4,40"
}

test "one poor half hour changes its day's label, even if its flux is near zero" {
  var state = State.new()
  for index in 0..48 {
    outcome = if index == 36 { measured(0.01, [:delay_assumed]) } else { measured(-1) }
    close(edit state, midnight() + 30m * index, outcome)
  }

  now = midnight() + 25h
  expect ask(state, "DAYS 2027-01-08", now)[2]
    == "2027-01-08,2027-01-08,incomplete,,1.0152,0.0000,47,1,0,1,0"

  close(edit state, midnight() - 6h, measured(1))
  expect ask(state, "PERIODS 2027-01-08", now)[38]
    == "2027-01-08,18:00,filled,-0.0216,1.00,poor,delay_assumed,100.0,0.500,4200,-3.5,7,1,0.01"
  expect ask(state, "DAYS 2027-01-08", now)[2]
    == "2027-01-08,2027-01-08,includes_filled,0.9936,1.0152,-0.0216,47,1,1,0,0"
}

test "a longer total keeps the label" {
  expect ask(two_days(), "TOTAL 2027-01-08 2027-01-09", midnight() + 72h) == [
    "OK 1",
    totals_header,
    "2027-01-08,2027-01-09,includes_filled,9.5570,12.2374,-2.6804,71,1,25,0,0",
  ]
}

test "a day's total is the sum of the rows that a researcher sees" (given: List<(u8, i16?)>) {
  var state = State.new()
  for slot, hundredths in Map.of_pairs(given) {
    outcome = if hundredths is some(units) { measured(Flux.units(units)) } else { still_air }
    close(edit state, midnight() + 30m * Int(slot), outcome)
  }

  now = midnight() + 240h
  rows = ask(state, "PERIODS 2027-01-08", now)[2..].map(line => cells(line))
  day = cells(ask(state, "DAYS 2027-01-08", now)[2])
  for (status, sum_column, count_column) in [("measured", 4, 6), ("filled", 5, 8)] {
    part = rows.filter(row => row[2] == status)
    sum = part.sum(row => Uptake.read(row[3]) else panic("the row has no uptake"))
    expect day[sum_column] == "{sum}" and day[count_column] == "{part.size}"
  }

  expect day[3].is_empty() == rows.any(row => row[3].is_empty())
}

type Slot = Int where 0 <= it < 3 * 48

test "whatever its flux, a poor half hour adds to totals and estimates as still air does" (
  given: List<(Slot, i16, List<quality.Concern>)>,
) {
  var with_poor = State.new(), with_still = State.new(), poor = 0
  slots = Map.of(given, ((slot, units, concerns)) => (slot, (Flux.units(units), copy concerns)))
  for slot, (flux, concerns) in slots {
    is_poor =
      concerns.any(concern => concern is :unsteady | :delay_assumed | :extreme | :light_wind)
    (start, outcome) = (midnight() + 30m * slot, measured(flux, concerns))
    close(edit with_poor, start, outcome)
    close(edit with_still, start, if is_poor { still_air } else { outcome })
    if is_poor { poor += 1 }
  }

  (dates, now) = ("2027-01-08 2027-01-10", midnight() + 240h)
  var expected = cells(ask(with_still, "TOTAL {dates}", now)[2])
  expected[7] = "{poor}"
  expect cells(ask(with_poor, "TOTAL {dates}", now)[2]) == expected

  // These are each row's status, uptake, flux and days_used.
  expect ask(with_poor, "PERIODS {dates}", now)[2..].map(row => picked(row, [2, 3, 4, 12]))
    == ask(with_still, "PERIODS {dates}", now)[2..].map(row => picked(row, [2, 3, 4, 12]))
}

// Seven half hours, of which the last is waiting for its second mark.
fn net_morning() -> State {
  var state = State.new()
  outcomes = [measured(-20, [:drifting]), measured(5, [:steep, :unsteady]), still_air, measured(6)]
  for index, outcome in outcomes { close(edit state, midnight() + 30m * index, outcome) }
  for index in [4, 6] {
    close(edit state, midnight() + 30m * index, measured(1, [:unsteady]))
  }

  for index, levels in [levels_a, levels_b, levels_a, [900.0; 4], [900.0; 4]] {
    close_mark(edit state, midnight() + 30m * index, levels)
  }

  // These fill in the second half hour's net flux, and the fifth's plain one.
  close(edit state, midnight() - 24h + 30m, measured(10))
  close_mark(edit state, midnight() - 24h + 30m, levels_a)
  close_mark(edit state, midnight() - 23h, levels_b)
  close(edit state, midnight() - 22h, measured(10))
  state
}

test "a net row has the flux only if it's measured, and the storage whenever there's one" {
  lines = ask(net_morning(), "NET PERIODS 2027-01-08", midnight() + 215m)
  expect lines.size == 50
    and lines[..9] == [
      "OK 48",
      "date,start,status,uptake,net_flux,flux,storage,grade,notes,days_used",
      "2027-01-08,00:00,measured,0.5753,-26.61,-20.00,-6.61,fair,drifting,",
      "2027-01-08,00:30,filled,-0.0733,3.39,,6.61,poor,steep unsteady,1",
      "2027-01-08,01:00,missing,,,,429.84,,still_air extreme_storage,",
      "2027-01-08,01:30,measured,-0.1297,6.00,6.00,0.00,good,,",
      "2027-01-08,02:00,missing,,,,,poor,unsteady no_storage,",
      "2027-01-08,02:30,missing,,,,,,no_samples no_storage,",
      "2027-01-08,03:00,pending,,,,,,,",
    ]
}

test "a net total adds up the net rows, and counts a poor one unless it's pending" {
  now = midnight() + 215m
  expect ask(net_morning(), "NET DAYS 2027-01-07 2027-01-08", now) == [
    "OK 2",
    totals_header,
    "2027-01-07,2027-01-07,incomplete,,-0.0733,0.4456,1,0,2,45,0",
    "2027-01-08,2027-01-08,incomplete,,0.4456,-0.0733,2,2,1,3,42",
  ]
  expect ask(net_morning(), "NET TOTAL 2027-01-07 2027-01-08", now)
    == ["OK 1", totals_header, "2027-01-07,2027-01-08,incomplete,,0.3723,0.3723,3,2,3,48,42"]
}

test "gas that builds up on a still night counts twice in a plain total, and once in a net one" {
  // The forest gives off 6 by night and takes in 10 by day. On the second night 5.38 of that stays
  // under the canopy, which raises every level by 6 a half hour, and the morning flushes it out.
  var state = State.new(), level = 400.0
  for index in 0..96 {
    start = midnight() + 30m * index
    close_mark(edit state, start, [Co2(level); 4])
    (outcome, rise) = match index {
      48..=59 => (still_air, 6.0)
      60..=71 => (measured(-4.62), -6.0)
      _ if 12 <= index % 48 < 36 => (measured(-10), 0.0)
      else => (measured(6), 0.0)
    }

    close(edit state, start, outcome)
    level += rise
  }

  close_mark(edit state, midnight() + 48h, [Co2(level); 4])
  uptakes = ["DAYS", "NET DAYS"].map(request => {
    ask(state, "{request} 2027-01-08 2027-01-09", midnight() + 72h)[2..]
      .map(day => picked(day, [2, 3]).join(" "))
  })

  expect uptakes[0] == ["measured 2.0760", "includes_filled 0.6804"]
  expect uptakes[1] == ["measured 2.0760", "includes_filled 2.0760"]
}

type Minute = Int where -5 <= it < 125

test "no profile changes a plain answer, and unknown storage is never counted" (
  fluxes: [i16?; 4],
  readings: List<(Minute, Bool, u8)>,
) {
  var state = State.new()
  for index, flux in fluxes {
    start = midnight() + 30m * index
    close(
      edit state,
      start,
      if flux is some(units) { measured(Flux.units(units)) } else { still_air },
    )
  }

  (now, site) = (midnight() + 48h, history.with_profile("2,40"))
  requests = ["PERIODS", "DAYS", "TOTAL"].map(request => "{request} 2027-01-08 2027-01-09")
  plain = requests.map(request => ask(state, request, now))
  for (minute, is_top, rise) in readings {
    height: Height = if is_top { 40 } else { 2 }
    state.receive(
      reading_at(midnight() + 1m * minute, height, Co2(400.0 + F64(rise))),
      now - 1h,
      :for_all,
    )
  }

  for mark in state.ready_marks(now, site) { state.close_mark(mark, now, site) }
  expect requests.map(request => ask(state, request, now, site)) == plain

  for index, line in ask(state, "NET PERIODS 2027-01-08", now, site)[2..6] {
    is_known = [index, index + 1].all(mark => [false, true].all(wanted => {
      readings.any(((minute, is_top, _)) => is_top == wanted and -5 <= minute - 30 * mark < 5)
    }))

    is_sound = is_known and fluxes[index] is not none and not line.contains("extreme_storage")
    expect cells(line)[6].is_empty() == not is_known
    expect (cells(line)[2] == "measured") == is_sound
  }
}

test "the export has what was measured, and leaves out estimates and an extreme storage" {
  lines = ask(net_morning(), "EXPORT 2027-01-08", midnight() + 215m)
  expect lines.size == 50
    and lines[..9] == [
      "OK 48",
      "TIMESTAMP_START,TIMESTAMP_END,FC,SC,NEE,USTAR",
      "202701080000,202701080030,-20.00,-6.61,-26.61,0.500",
      "202701080030,202701080100,-9999,6.61,-9999,0.500",  // Both fluxes are filled in.
      "202701080100,202701080130,-9999,-9999,-9999,0.100",
      "202701080130,202701080200,6.00,0.00,6.00,0.500",
      "202701080200,202701080230,-9999,-9999,-9999,0.500",  // The plain flux is filled in.
      "202701080230,202701080300,-9999,-9999,-9999,-9999",
      "202701080300,202701080330,-9999,-9999,-9999,0.500",  // The net row is pending.
    ]
}

test "a measured flux is exported even if it's zero, and its net flux is only an estimate" {
  var state = net_morning()
  close(edit state, midnight() + 24h, measured(0))
  now = midnight() + 48h
  expect picked(ask(state, "NET PERIODS 2027-01-09", now)[2], [2, 4]) == ["filled", "-26.61"]
  expect ask(state, "EXPORT 2027-01-09", now)[2]
    == "202701090000,202701090030,0.00,-9999,-9999,0.500"
}

test "a storage of exactly 100 is exported, and one beyond that isn't" {
  (rise, ending) = each(
    (111.55, "1.00,100.00,101.00,0.500"),
    (111.56, "1.00,-9999,-9999,0.500"),
    (-111.55, "1.00,-100.00,-99.00,0.500"),
    (-111.56, "1.00,-9999,-9999,0.500"),
  )
  var state = State.new()
  close(edit state, midnight(), measured(1))
  close_mark(edit state, midnight(), [400.0; 4])
  close_mark(edit state, midnight() + 30m, [Co2(400.0 + rise); 4])
  expect ask(state, "EXPORT 2027-01-08", midnight() + 1h)[2] == "202701080000,202701080030,{ending}"
}

test "each exported row ends where the next begins, across a leap day and a year's end" {
  site = Site { utc_offset: each(-12, 14) }
  rows = ask(State.new(), "EXPORT 2028-01-01 2028-12-31", midnight(), site)[2..]
  expect rows.size == 17_568
  for index, row in rows {
    stamps = [index, index + 1].map(step => {
      local = time.format_ms(at("2028-01-01T00:00:00Z") + 30m * step)
      "{local[..4]}{local[5..7]}{local[8..10]}{local[11..13]}{local[14..16]}"
    })

    expect row == "{stamps.join(",")},-9999,-9999,-9999,-9999"
  }
}

test "the first and last dates can be exported, in any time zone" {
  site = Site { utc_offset: each(-12, 14) }
  expect ask(State.new(), "EXPORT 0000-01-01", midnight(), site)[2]
    == "000001010000,000001010030,-9999,-9999,-9999,-9999"
  expect ask(State.new(), "EXPORT 9999-12-31", midnight(), site)[49..]
    == ["999912312330,1000001010000,-9999,-9999,-9999,-9999"]
}

fn picked(line: Str, columns: [Int]) -> List<Text> { columns.map(column => cells(line)[column]) }

fn cells(line: Str) -> List<Text> { line.split(',').map(cell => "{cell}") }
