import time
import ./arrivals { gas_at, reading_at, wind_at }
import ./coverage { Coverage }
import ./datagram
import ./history { with_profile }
import ./inlets { Height }

// This is the start of a half hour.
const now = Moment.from_ms(1_800_000_000_000)

// Receives it with ample room in memory.
fn State.add(edit self, arrival: Arrival, at: Moment) { @receive(arrival, at, :for_all) }

test "a sample from a clock that's far out is refused" {
  var state = State {}
  is_wind = each(false, true)
  for at in [now - 24h * 7 - 1ms, now - 24h * 7, now + 1m, now + 1m + 1ms] {
    state.add(if is_wind { wind_at(at) } else { gas_at(at) }, now)
  }

  expect state.fates == Map.of_pairs([(Fate.too_old, 1), (Fate.kept, 2), (Fate.in_future, 1)])
}

test "a flood can't fill a second without limit, or crowd out the other instrument" {
  var state = State {}
  for ms in 0..1000 { state.add(gas_at(now + 1ms * ms), now) }
  expect state.fates == Map.of_pairs([(Fate.kept, 100), (Fate.crowded, 900)])
  for ms in 0..1001 { state.add(wind_at(now + 1ms * ms), now) }
  expect state.fates == Map.of_pairs([(Fate.kept, 201), (Fate.crowded, 1800)])
}

const last_period = Period { start: now - 30m }

const some_outcome = Outcome.rejected(:still_air(Coverage { present: 1800, expected: 1800 }, 0.1))
const too_few = Outcome.rejected(:too_few_samples(Coverage { present: 1, expected: 1800 }))

fn State.close_all(edit self, at: Moment, outcome: Outcome = some_outcome) {
  for (period, seen) in @ready_periods(at, Site {}) { @close_period(period, seen, outcome) }
}

test "samples come out once each and in order, however they arrived" (offsets: List<u8>) {
  var state = State {}
  times = offsets.map(offset => last_period.start + 1m + 100ms * Int(offset))
  for at in times + times.reversed() { state.add(gas_at(at), now) }
  expect state.samples_of(last_period).gas.map(sample => sample.at) == Set.of(times).keys().sorted()
}

test "of two samples with one time, the first is kept" {
  var state = State {}
  for reading in [401.0, 402.0] { state.add(gas_at(now - 1m, reading), now) }
  expect state.samples_of(last_period).gas == [Sample { at: now - 1m, reading: 401.0 }]
}

test "gas that may have been in the tube goes to both half hours, whichever closes first" {
  var state = State {}
  for at in [now + 29_999ms, now + 30s] { state.add(gas_at(at), now) }
  (first, second) = each((last_period, Period { start: now }), (Period { start: now }, last_period))
  state.close_period(first, state.open.get(first) else panic("it's open"), some_outcome)
  expect state.samples_of(first).gas.is_empty()
  expect state.samples_of(second).gas.size == if second == last_period { 1 } else { 2 }
}

test "gas that's late for its own half hour is kept only if the one before can still use it" {
  var state = State {}
  state.add(gas_at(now + 1m), now + 1m)
  state.close_all(now + 1h)
  for at in [now + 29_999ms, now + 30s] { state.add(gas_at(at), now + 1h) }
  expect state.fates == Map.of_pairs([(Fate.kept, 2), (Fate.late, 1)])
  expect state.samples_of(last_period).gas.map(sample => sample.at) == [now + 29_999ms]
}

fn is_allowed(change: fn(edit State)) -> Bool {
  var before = State {}
  before.closed.put(last_period, some_outcome)
  var after = copy before, tx = saved_state.fake_tx("", now)
  change(edit after)
  saved_state.run_rules(before, after, edit tx)
  tx.broken_rule is none
}

test "a change that alters or removes a closed half hour is refused" {
  expect is_allowed(state => state.closed.put(Period { start: now }, too_few))
  expect not is_allowed(state => state.closed.put(last_period, too_few))
  expect not is_allowed(state => state.closed.remove(last_period))
}

test "a half hour closes once it has ended and gone quiet, and then takes no more samples" {
  var state = State {}
  state.add(gas_at(now - 10m), now - 10m)
  expect state.ready_periods(now + 150s - 1ms, Site {}).is_empty()
  expect state.ready_periods(now + 150s, Site {}).size == 1

  state.add(gas_at(now - 9m), now + 1h)
  expect state.ready_periods(now + 1h + 2m - 1ms, Site {}).is_empty()
  state.close_all(now + 1h + 2m)
  state.add(gas_at(now - 8m), now + 2h)
  expect state.fates.get(:late) == 1
  expect state.closed.size() == 1 and state.open.size() == 0 and state.seconds.size() == 0
}

test "a sample that arrives during the calculation keeps its half hour open" {
  var state = State {}
  state.add(gas_at(now - 10m), now)
  (period, seen) = state.ready_periods(now + 1h, Site {})[0]
  state.add(gas_at(now - 9m), now)
  state.close_period(period, seen, some_outcome)
  expect state.closed.size() == 0 and state.samples_of(period).gas.size == 2
}

test "a half hour with too few samples waits a day for the rest" {
  var state = State {}
  state.add(gas_at(now - 10m), now + 1h)
  state.close_all(now + 2h, too_few)
  expect state.ready_periods(now + 25h - 1ms, Site {}).is_empty()
  expect state.ready_periods(now + 25h, Site {}).size == 1

  // A site that always waits longer than that still does.
  expect state.ready_periods(now + 31h - 1ms, Site { settle: 30h }).is_empty()

  // More samples bring another try, without waiting for the day to pass.
  state.add(gas_at(now - 9m), now + 3h)
  expect state.ready_periods(now + 3h + 2m, Site {}).size == 1
  state.close_all(now + 4h, too_few)
  expect state.samples_of(last_period).gas.size == 2

  state.close_all(now + 27h, too_few)
  expect state.closed.get(last_period) == too_few and state.seconds.size() == 0
}

// Times where a digit could matter: the edges of a half hour, of the gas that two of them share,
// and of what's too old or too far ahead.
const edges = [now - 30m, now - 30m + longest_delay, now - max_age, now + max_lead]

type Digit = u8 where it <= 9
type Edge = Size where it < 4
type Nudge = Int where -2 <= it <= 1  // ms
type ZoneMinutes = Int where -1439 <= it <= 1439

data Stamp { is_wind: Bool, edge: Edge, nudge: Nudge, finer: List<Digit>, zone: ZoneMinutes }

fn Stamp.at(self) -> Moment { edges[@edge] + 1ms * @nudge }

fn Stamp.line(self) -> Text {
  local = time.format_ms(@at() + 1m * @zone).trim_suffix("Z")
  digits = @finer.map(digit => "{digit}").join("")
  sign = if @zone < 0 { "-" } else { "+" }
  text = "{local}{digits}{sign}{(@zone.abs() / 60).zero_pad(2)}:{(@zone.abs() % 60).zero_pad(2)}"
  if @is_wind { "wind {text} 3 0 0 27" } else { "gas {text} 400" }
}

test "however a time is written, its sample is treated as that millisecond's" (stamps: [Stamp]) {
  var state = State {}, expected = State {}
  for stamp in stamps {
    for arrival in datagram.parse(stamp.line()) { state.add(arrival, now) }
    expected.add(if stamp.is_wind { wind_at(stamp.at()) } else { gas_at(stamp.at()) }, now)
  }

  expect state.fates == expected.fates
  expect state.open.all().to_list() == expected.open.all().to_list()
  for (period, _) in state.open.all().to_list() {
    expect periods.of_day(time.date(period.start), 0).has(period)
    expect state.samples_of(period) == expected.samples_of(period)
  }
}

// ## Marks

test "a reading's stamp is held to a sample's limits, before it's found to be between marks" {
  var state = State {}
  for offset in [-168h - 15m, -168h - 1ms, -168h, -15m, 1m, 1m + 1ms, 15m] {
    state.add(reading_at(now + offset), now)
  }

  expect state.fates == Map.of_pairs([
    (Fate.kept, 2),
    (Fate.too_old, 2),
    (Fate.in_future, 2),
    (Fate.between_marks, 1),
  ])
}

test "all heights share a second's 100 places, and take none from wind or gas" {
  var state = State {}
  for ms in 0..51 {
    for height in [Height(2), 10, 2] { state.add(reading_at(now + 1ms * ms, height), now) }
  }

  expect state.fates == Map.of_pairs([(Fate.kept, 100), (Fate.repeated, 50), (Fate.crowded, 3)])
  for arrival in [reading_at(now + 1s), gas_at(now), wind_at(now)] { state.add(arrival, now) }
  expect state.fates.get(:kept) == 103
}

test "a reading doesn't open a half hour, or keep one open" {
  var state = State {}
  state.add(gas_at(now - 10m), now)
  state.add(reading_at(now + each(-30m, -1m, 1m)), now + 149s)
  expect state.open.size() == 1 and state.ready_periods(now + 150s, Site {}).size == 1
}

const a_mark = Mark { at: now }

fn State.levels(self) -> List<F64> {
  some(:complete(profile)) = @closed_marks.get(a_mark) else return []
  profile.levels.map(level => F64(level.co2))
}

test "a mark closes once its 5 minutes are over and it has gone quiet, and then takes no more" {
  var state = State {}
  site = with_profile("2")
  state.add(reading_at(now - 1m), now - 1m)
  expect state.ready_marks(now + 7m - 1ms, site).is_empty()
  expect state.ready_marks(now + 7m, site) == [a_mark]

  // A new reading starts the wait again, even if the mark was found to be ready. A repeat doesn't.
  state.add(reading_at(now, 2, 410.0), now + 1h)
  state.add(reading_at(now, 2, 999.0), now + 61m)
  state.close_mark(a_mark, now + 62m - 1ms, site)
  expect state.closed_marks.size() == 0

  state.close_mark(a_mark, now + 62m, site)
  state.add(reading_at(now + 1m, 2, 900.0), now + 2h)
  state.close_mark(a_mark, now + 3h, site)
  expect state.fates.get(:late) == 1 and state.levels() == [410.0]
  expect state.open_marks.size() == 0 and state.mark_seconds.size() == 0
}

test "a mark that lacks a height waits a day for it" {
  var state = State {}
  site = with_profile("2,10")
  state.add(reading_at(now), now + 1h)
  expect state.ready_marks(now + 25h - 1ms, site).is_empty()
  expect state.ready_marks(now + 31h - 1ms, Site { ..site, settle: 30h }).is_empty()

  if each(false, true) {
    state.add(reading_at(now, 10, 390.0), now + 20h)
    state.close_mark(a_mark, now + 20h + 2m, site)
    expect state.levels() == [400.0, 390.0]
  } else {
    state.close_mark(a_mark, now + 25h, site)
    state.add(reading_at(now, 10), now + 26h)
    expect state.closed_marks.get(a_mark) is some(:lacking) and state.fates.get(:late) == 1
  }
}

test "an open mark is closed under the heights that are listed by then" {
  var state = State {}
  for arrival in [reading_at(now, 2, 420.0), reading_at(now, 10)] { state.add(arrival, now) }
  (site, wait, levels) = each(
    (with_profile("2"), 2m, List.filled(1, 420.0)),
    (with_profile("2,12"), 24h, List<F64>()),
    (Site {}, 24h, List<F64>()),
  )
  expect state.ready_marks(now + 5m + wait - 1ms, site).is_empty()
  state.close_mark(a_mark, now + 5m + wait, site)
  expect state.closed_marks.has(a_mark) and state.levels() == levels
}

test "a mark and its half hours close independently" {
  var state = State {}
  for at in [now - 1m, now + 1m] { state.add(gas_at(at), now) }
  state.add(reading_at(now - 30m, 2, 900.0), now)
  state.add(reading_at(now - 1m), now)
  state.close_all(now + 1h)
  state.add(reading_at(now + 1m, 2, 410.0), now + 1h)
  state.add(gas_at(now + 59m), now + 62m)
  state.close_mark(a_mark, now + 62m, with_profile("2"))
  expect state.levels() == [410.0] and state.readings_of(Mark { at: now - 30m }).size == 1
}

test "a change that alters or removes a closed mark is refused" {
  var before = State {}
  before.closed_marks.put(a_mark, :lacking)
  var after = copy before, tx = saved_state.fake_tx("", now)
  if each(false, true) {
    after.closed_marks.remove(a_mark)
  } else {
    after.closed_marks.put(a_mark, profiles.calculate([Level { height: 2, co2: 400.0 }], [2], 90.0))
  }

  saved_state.run_rules(before, after, edit tx)
  expect tx.broken_rule is not none
}

// ## Room

test "as memory fills, readings are dropped first, and an open half hour's samples last" {
  (room, fates) = each(
    (Room.for_all, [Fate.kept, :kept, :kept]),
    (Room.for_samples, [Fate.dropped, :kept, :kept]),
    (Room.for_open_periods, [Fate.dropped, :dropped, :kept]),
    (Room.for_nothing, [Fate.dropped, :dropped, :dropped]),
  )
  for index, arrival in [reading_at(now), wind_at(now - 40m), gas_at(now - 9m)] {
    var state = State {}
    state.add(wind_at(now - 10m), now)
    state.receive(arrival, now, room)
    expect state.count(fates[index]) == if fates[index] is :kept { 2 } else { 1 }
  }
}

test "only what would have been kept is dropped, and that doesn't keep a half hour open" {
  var state = State {}
  state.add(gas_at(now - 40m), now)
  state.close_all(now + 1h)
  state.add(gas_at(now - 10m), now + 1h)
  sent = [gas_at(now - 10m), gas_at(now - 41m), gas_at(now + 2h), reading_at(now - 15m)]
  for arrival in sent[..] + [gas_at(now - 9m)] { state.receive(arrival, now + 61m, :for_nothing) }
  for fate in [Fate.repeated, :late, :in_future, :between_marks, :dropped] {
    expect state.count(fate) == 1
  }

  expect state.ready_periods(now + 62m, Site {}).size == 1
}

test "gas that only one of its half hours has room for is dropped, and is kept when it's sent again" {
  var state = State {}
  state.add(wind_at(now + each(-1m, 1m)), now)
  state.receive(gas_at(now), now, :for_open_periods)
  expect state.fates == Map.of_pairs([(Fate.kept, 1), (Fate.dropped, 1)])
  state.add(gas_at(now), now)
  expect state.count(:kept) == 2
  for period in [last_period, Period { start: now }] {
    expect state.samples_of(period).gas.size == 1
  }
}
