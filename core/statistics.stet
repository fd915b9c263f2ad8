// Averages and other plain measures of a list of numbers.

import math

// Returns the values that are within `reach` of a position.
pub fn around(values: [F64], at: Size, reach: Size) -> [F64] {
  values[max(at - reach, 0)..min(at + reach + 1, values.size)]
}

pub fn largest_around(values: [F64], at: Size, reach: Size) -> F64 {
  around(values, at, reach).max() else panic("a position is around itself")
}

pub fn mean(values: [F64]) -> F64 { math.sum(values) / F64(values.size) }

pub fn mean_of<T: Any>(items: [T], value: fn(T) -> F64) -> F64 {
  math.sum_of(items, value) / F64(items.size)
}

pub fn mean_square(values: [F64]) -> F64 { math.dot(values, values) / F64(values.size) }

pub fn variance(values: [F64]) -> F64 {
  average = mean(values)
  mean_of(values, value => (value - average).powi(2))
}

// Returns the value that this share of the others are below.
pub fn quantile(take values: List<F64>, share: F64) -> F64 {
  require not values.is_empty()

  var sorted = take values
  sorted.sort_by(value => value)
  sorted[(share * F64(sorted.size)).to_int_clamped(0, sorted.size - 1)]
}
