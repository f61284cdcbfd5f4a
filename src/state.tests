const now = Moment.from_ms(1_800_000_000_000)

fn gas_at(at: Moment, reading: Co2 = 400.0) -> Arrival { :gas(Sample { at, reading }) }

test "a sample from a clock that's far out is refused" {
  var state = State {}
  for at in [now - 24h * 7 - 1ms, now - 24h * 7, now + 1m, now + 61s] {
    state.receive(gas_at(at), now)
  }

  expect state.fates == Map.of_pairs([(Fate.too_old, 1), (Fate.kept, 2), (Fate.in_future, 1)])
}

test "a flood can't fill a second without limit" {
  var state = State {}
  for ms in 0..1000 { state.receive(gas_at(now + 1ms * ms), now) }
  expect state.fates == Map.of_pairs([(Fate.kept, 100), (Fate.crowded, 900)])
}
