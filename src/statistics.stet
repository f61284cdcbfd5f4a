// Statistics of lists that aren't empty.
import math
import sorted

pub fn mean<T: Any>(items: [T], value: fn(T) -> F64) -> F64 {
  require not items.is_empty()

  math.sum_of(items, value) / F64(items.size)
}

// The means are taken out first, since gas varies by a thousandth of its level.
pub fn covariance<T: Any>(items: [T], x: fn(T) -> F64, y: fn(T) -> F64) -> F64 {
  require not items.is_empty()

  (mean_x, mean_y) = (mean(items, x), mean(items, y))
  mean(items, item => (x(item) - mean_x) * (y(item) - mean_y))
}

pub fn deviation<T: Any>(items: [T], value: readonly fn(T) -> F64) -> F64 {
  require not items.is_empty()

  covariance(items, value, value).sqrt()
}

// Of two middle values, this is the larger.
pub fn median(values: [F64]) -> F64 {
  require not values.is_empty()

  var ordered = copy values
  middle = values.size / 2
  sorted.select_nth(edit ordered, middle, (a, b) => a < b)
  ordered[middle]
}

// An estimate of the standard deviation that a few wild values don't move.
pub fn robust_deviation(values: [F64]) -> F64 {
  require not values.is_empty()

  center = median(values)
  1.4826 * median(values.map(value => (value - center).abs()))
}

expect covariance([(1.0, 402.0), (-1.0, 398.0)], pair => pair.0, pair => pair.1) == 2.0
expect median([9.0, 1.0, 5.0]) == 5.0
expect robust_deviation([1.0, 2.0, 3.0, 4.0, 1000.0]) == 1.4826
