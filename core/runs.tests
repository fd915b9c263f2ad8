test runs {
  []                               => []
  [false, false]                   => []
  [true, true, true]               => [Run { start: 0, end: 3 }]
  [true, false, true, true, false] => [Run { start: 0, end: 1 }, Run { start: 2, end: 4 }]
}

test "runs are in order, with a gap between each and the next" (flags: List<Bool>) {
  found = runs(flags)
  expect found.sum(run => run.end - run.start) == flags.count(flag => flag)
  for at in 1..found.size { expect found[at - 1].end < found[at].start }
}
