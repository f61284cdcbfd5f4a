import ./history { at, close_mark, levels_a, levels_b, levels_c, with_profile }
import ./samples { Co2 }
import ./site { Site }

fn noon() -> Moment { at("2027-01-08T12:00:00-04:00") }

fn between(
  first: [Co2],
  last: [Co2],
  site: Site = with_profile(),
  later: Site? = none,
) -> Storage? {
  var state = State.new()
  close_mark(edit state, noon(), first, site)
  close_mark(edit state, noon() + 30m, last, later else site)
  of(state, Period { start: noon() })
}

test "storage is each layer's rise, by its depth" {
  expect between(levels_a, levels_b) == -6.61
  expect between(levels_b, levels_c) == 25.44
  expect between(levels_c, levels_a) == -18.83
  expect between(levels_a, levels_a) == 0
  expect between([410.0], [400.0], with_profile("40.5")) == -9.08
  expect between(levels_a, levels_c, Site { ..with_profile(), pressure: 50.0 }) == 9.41
}

test "the largest rise and fall can be worked out" {
  site = Site { ..with_profile("400"), pressure: 110.0 }
  expect between([100.0], [5000.0], site) == 48_317.81
  expect between([5000.0], [100.0], site) == -48_317.81
}

test "there's none unless both marks closed with every height" {
  (first, last) = each((4, 3), (3, 4), (4, 0), (0, 4), (3, 3))
  expect between(levels_a[..first], levels_b[..last]) is none
}

test "there's none across a change of heights or pressure" {
  later = each(with_profile("2,10,30,45"), with_profile("2,10,30"), Site {
    ..with_profile(),
    pressure: 97.3,
  })

  expect between(levels_a, levels_b[..later.heights().size], later: later) is none
}

type Gap = Int where 1 <= it <= 3333  // cm from the inlet below
type Ppm = Int where 100 <= it <= 5000

// The model adds up each layer's own rise, and has its own figure for the moles in a m³ of air at
// 100 kPa and 25 °C.
test "it matches a plain model, for any inlets" (
  lowest: (Gap, Ppm, Ppm),
  others: List<(Gap, Ppm, Ppm)>,
) {
  all = List.filled(1, lowest) + others.first_items(11)
  cm = List.filled_by(all.size, i => all[..i + 1].sum(it => Int(it.0)))
  var expected = 0.0
  for i, (_, first, last) in all {
    below = if i == 0 { F64(cm[0]) } else { F64(cm[i] - cm[i - 1]) / 2.0 }
    above = if i == all.size - 1 { 0.0 } else { F64(cm[i + 1] - cm[i]) / 2.0 }
    expected += (below + above) / 100.0 * F64(last - first) * 40.339549 / 1800.0
  }

  site = with_profile(cm.map(it => "{it / 100}.{(it % 100).zero_pad(2)}").join(","))
  found = between(all.map(it => Co2(F64(it.1))), all.map(it => Co2(F64(it.2))), site)
  expect found is some(storage) and (F64(storage) - expected).abs() <= 0.005 + 2e-8 * expected.abs()
}

test "gas that builds up and leaves again adds to zero, beyond rounding" (steps: List<[Ppm; 4]>) {
  var state = State.new()
  for index, levels in steps {
    close_mark(edit state, noon() + 30m * (index + 1), levels.map(it => Co2(F64(it))))
  }

  count = steps.size + 1
  for index in [0, count] { close_mark(edit state, noon() + 30m * index, levels_a) }
  storages = List.filled_by(count, index => of(state, Period { start: noon() + 30m * index }))
  expect 2 * storages.sum(it => it else panic("there's no storage")).units.abs() <= count
}
