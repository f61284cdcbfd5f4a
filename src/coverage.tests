import random

fn present(times_ms: [Int], rate: Rate = 10) -> Int {
  of(times_ms.map(ms => Moment.from_ms(ms)), Moment.epoch(), rate).present
}

test "a whole half hour is complete, at any rate and any phase" {
  rate = each(1, 3, 10, 50)
  phase = each(0, 500, 900)
  expect present(List.filled_by(1800 * rate, i => (1000 * i + phase) / rate), rate) == 1800 * rate
}

test "jitter loses nothing" {
  expect present(List.filled_by(18_000, i => 100 * i + 45 + 10 * (i % 2))) == 18_000
}

test "each lost sample is counted, at the ends too" {
  all = List.filled_by(18_000, i => 100 * i)
  expect present(all[1..]) == 17_999 and present(all[..17_999]) == 17_999
  expect present(all[..500] + all[2300..]) == 16_200
  expect present(all.filter(ms => ms % 1000 != 300)) == 16_200
  expect present([]) == 0
}

test "a gap is a loss once it's over one and a half intervals" {
  (late, lost) = each((50, 0), (51, 1), (150, 1), (151, 2))
  times = List.filled_by(36_000, i => 50 * i).filter(ms => ms <= 1000 or ms > 1100 + late)
  expect present((times + [1100 + late]).sorted()) == 18_000 - lost
}

type Position = Size where it < 1800
type Length = Size where it <= 200

test "exactly the samples that arrive are counted, whichever are lost and however they jitter" (
  losses: [(Position, Length)],
  seed: u32,
) {
  var rng = random.new(seed), times = List<Int>()
  for second in 0..1800 {
    if not losses.any(((first, length)) => first <= second < first + length) {
      times.push(1000 * second + 260 + rng.below(480))
    }
  }

  expect present(times, 1) == times.size

  // With each sample there twice, only the gaps can say how many were lost.
  expect present(times.flat_map(ms => [ms, ms + 1]), 1) == times.size
}

test "twice the rate for half the time is only half" {
  expect present(List.filled_by(18_000, i => 50 * i)) == 9000
}

test "an instrument that runs slow falls short" {
  expect present(List.filled_by(14_400, i => 125 * i)) == 14_400
}

expect Coverage { present: 16_199, expected: 18_000 }.percent() == 89.9
