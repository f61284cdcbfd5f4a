import random

fn at_10_hertz<T: Plain>(readings: [T]) -> List<Sample<T>> {
  List.filled_by(readings.size, i => Sample { at: Moment.from_ms(100 * i), reading: readings[i] })
}

fn noisy_gas(count: Size) -> List<Sample<Co2>> {
  var rng = random.new(1)
  at_10_hertz(List.filled_by(count, _ => Co2(400.0 + rng.normal())))
}

test "ordinary turbulence is left alone" {
  gas = noisy_gas(each(0, 1, 2, 18_000))
  expect clean_gas(gas) == gas
}

test "a spike of up to three samples is removed, wherever it is, and the rest keep their times" {
  var gas = noisy_gas(600)
  length = each(1..=3)
  first = each(0, 250, 600 - length)
  for index in first..first + length { gas[index].reading = 450.0 }
  expect clean_gas(gas) == gas[..first] + gas[first + length..]
}

test "a longer puff of gas is real" {
  var gas = noisy_gas(600)
  for index in 250..254 { gas[index].reading += 50.0 }
  expect clean_gas(gas) == gas
}

test "a spike in any of the wind's values removes that sample" {
  var rng = random.new(2)
  var wind = at_10_hertz(List.filled_by(600, _ => Wind {
    u: 2.0 + rng.float(),
    v: rng.float(),
    w: rng.float(),
    temperature: 28.0 + rng.float(),
  }))

  was = wind[99].reading
  wind[99].reading = each(
    Wind { ..was, u: -20.0 },
    Wind { ..was, v: 20.0 },
    Wind { ..was, w: 20.0 },
    Wind { ..was, temperature: 50.0 },
  )
  expect clean_wind(wind) == wind[..99] + wind[100..]
}

test "a reading that's stuck for ten seconds is removed" {
  var gas = noisy_gas(600)
  for index in 200..300 { gas[index].reading = 400.0 }
  expect clean_gas(gas) == gas
  gas[300].reading = 400.0
  expect clean_gas(gas) == gas[..200] + gas[301..]
}
