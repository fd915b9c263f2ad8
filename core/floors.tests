fn floors_of(sizes: [F64], window_size: Size) -> List<F64> {
  highest_floors(sizes.size, window_size, (first, end) => quantile(sizes[first..end], 0.0))
}

test "a level only counts toward a floor if it lasts through a whole window" {
  expect floors_of([1.0, 9.0, 9.0, 2.0, 5.0, 6.0, 7.0], 3) == [1.0, 2.0, 2.0, 2.0, 5.0, 5.0, 5.0]
}

test "what's shorter than a window has one floor, unless it's empty" {
  expect floors_of([4.0, 3.0], 3) == [3.0, 3.0] and floors_of([], 3) == []
}
