fn present(times_ms: [Int], rate: Rate = 10) -> Int {
  of(times_ms.map(ms => Moment.from_ms(ms)), Moment.epoch(), rate).present
}

test "a whole half hour is complete, at any rate and any phase" {
  rate = each(1, 3, 10, 50)
  phase = each(0, 500, 900)
  expect present(List.filled_by(1800 * rate, i => (1000 * i + phase) / rate), rate) == 1800 * rate
}

test "jitter loses nothing" {
  expect present(List.filled_by(18_000, i => 100 * i + 45 + 10 * (i % 2))) == 18_000
}

test "each lost sample is counted, at the ends too" {
  all = List.filled_by(18_000, i => 100 * i)
  expect present(all[1..]) == 17_999 and present(all[..17_999]) == 17_999
  expect present(all[..500] + all[2300..]) == 16_200
  expect present(all.filter(ms => ms % 1000 != 300)) == 16_200
  expect present([]) == 0
}

test "twice the rate for half the time is only half" {
  expect present(List.filled_by(18_000, i => 50 * i)) == 9000
}

test "an instrument that runs slow falls short" {
  expect present(List.filled_by(14_400, i => 125 * i)) == 14_400
}

expect Coverage { present: 16_199, expected: 18_000 }.percent() == 89.9
