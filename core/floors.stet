// Finds a band's floor, which is the level that it keeps up for as long as hum lasts.

import ./bands { hops_per_second, independent }
import ./statistics { quantile }

// A tone has to sound for nearly all of this long to count as hum. That outlasts a singer's breath.
pub const persistence = 16 * hops_per_second

// The share of that time for which it may drop out.
const dropout_share = 0.05

// There's one floor for each block of this many hops.
pub const floor_block_size = hops_per_second / 2

// Returns for each block the highest amplitude that the band keeps up through some long window
// around it.
pub fn lasting_floors(amplitudes: [F64], share_below: F64 = dropout_share) -> List<F64> {
  blocks = amplitudes.size.ceil_div(floor_block_size)
  highest_floors(blocks, persistence / floor_block_size, (first, end) => {
    window = amplitudes[first * floor_block_size..min(end * floor_block_size, amplitudes.size)]
    quantile(independent(window), share_below)
  })
}

// Returns, for each of `count` positions, the highest floor of the windows that hold it. `floor_of`
// is given a window's start and end. If there's too little for one window, it's judged as a whole.
pub fn highest_floors(
  count: Size,
  window_size: Size,
  floor_of: fn(Size, Size) -> F64,
) -> List<F64> {
  var floors = List.filled(count, 0.0)
  if floors.is_empty() { return floors }

  size = min(window_size, count)
  for first in 0..count - size + 1 {
    floor = floor_of(first, first + size)
    for edit highest in floors[first..first + size] { highest = max(highest, floor) }
  }

  floors
}
