// Finds the unbroken runs in a list of flags.

// The positions from `start` up to, but not including, `end`.
pub data Run { start: Size, end: Size } where start < end

// Returns each longest run of true flags, in order.
pub fn runs(flags: [Bool]) -> List<Run> {
  claim every run in result {
    run.end <= flags.size and every at in run.start..run.end { flags[at] }
  }

  claim every at in 0..flags.size {
    if flags[at] {
      any run in result { run.start <= at < run.end }
    }
  }

  claim every at in 1..result.size { result[at - 1].end < result[at].start }

  var found = List<Run>(), start: Size = 0
  for at, flag in flags {
    if not flag {
      if start < at { found.push(Run { start, end: at }) }
      start = at + 1
    }
  }

  if start < flags.size { found.push(Run { start, end: flags.size }) }
  found
}
