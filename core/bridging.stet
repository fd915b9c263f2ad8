// Gives a speed to the stretches where the hum couldn't be followed, without inventing any wobble.

import math { pi }
import ./bands { band_reach, hops_per_second }
import ./runs { Run, runs }
import ./statistics { mean }

// A weak stretch takes the average speed of this many followed hops on each side.
const hold_reach = 4 * hops_per_second

// The correction fades over this many hops beside a weak stretch, so that the pitch doesn't jump.
pub const fade_size = 5

// The speed is 1.02 where the tape played 2% too fast.
pub data Track { speeds: List<F64>, is_weak: List<Bool> }

// Gives each weak stretch one constant speed.
pub fn bridge(followed: [F64?]) -> Track {
  known = followed.filter_map(speed => speed)
  is_weak = followed.map(speed => speed is none)
  var speeds = followed.map(speed => speed else F64.nan()), weak_hops = 0
  for gap in runs(is_weak) {
    known_before = gap.start - weak_hops
    nearby = known[max(known_before - hold_reach, 0)..min(known_before + hold_reach, known.size)]
    held = if nearby.is_empty() { 1.0 } else { mean(nearby) }
    speeds[gap.start..gap.end].fill(held)
    fade_toward(held, gap, is_weak, edit speeds)
    weak_hops += gap.end - gap.start
  }

  Track { speeds, is_weak }
}

fn fade_toward(held: F64, gap: Run, is_weak: [Bool], edit speeds: [F64]) {
  for distance in 1..=fade_size {
    share = 0.5 + 0.5 * (pi * F64(distance) / F64(fade_size + 1)).cos()
    for hop in [gap.start - distance, gap.end - 1 + distance] {
      if is_weak.get(hop) == false { speeds[hop] += share * (held - speeds[hop]) }
    }
  }
}

// A fade in the speeds that the bands are tuned to would look like a jolt. This keeps the fades out
// of the bands' hearing.
pub fn carry_into_gaps(edit speeds: [F64?]) {
  for gap in runs(speeds.map(speed => speed is none)) {
    reach = min(fade_size + band_reach, gap.end - gap.start)
    if gap.start > 0 {
      speeds[gap.start..gap.start + reach].fill(speeds[gap.start - 1])
    }

    if gap.end < speeds.size { speeds[gap.end - reach..gap.end].fill(speeds[gap.end]) }
  }
}
