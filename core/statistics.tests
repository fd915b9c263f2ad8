test "what's around a position stops at the list's ends" {
  values = [5.0, 1.0, 2.0, 4.0, 3.0]
  expect around(values, 0, 1) == [5.0, 1.0] and around(values, 4, 2) == [2.0, 4.0, 3.0]
  expect largest_around(values, 2, 1) == 4.0 and largest_around(values, 2, 9) == 5.0
}

test "the averages of a short list are as they'd be worked out by hand" {
  values = [1.0, 7.0, 3.0, 5.0]
  expect mean(values) == 4.0 and mean_of(values, value => 2.0 * value) == 8.0
  expect mean_square(values) == 21.0 and variance(values) == 5.0
  expect [0.0, 0.5, 1.0].map(share => quantile(values, share)) == [1.0, 5.0, 7.0]
}
