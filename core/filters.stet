// The two shapes that the library's filters are made from.

import math { pi }

// Nuttall's window, which falls from 1 at the middle to 0 at -1 and 1. Its side lobes are 93 dB
// down, which is what lets faint hum be heard beside loud singing.
pub fn taper(x: F64) -> F64 {
  angle = pi * x
  0.355768
    + 0.487396 * angle.cos()
    + 0.144232 * (2.0 * angle).cos()
    + 0.012604 * (3.0 * angle).cos()
}

// A tap of a low-pass filter, `offset` samples from its middle. The filter reaches `reach` samples
// each way, and `cutoff` is a share of the highest frequency that the samples can hold.
pub fn low_pass_tap(offset: F64, reach: Int, cutoff: F64) -> F64 {
  cutoff * sinc(cutoff * offset) * taper(offset / F64(reach))
}

fn sinc(x: F64) -> F64 {
  if x == 0.0 { return 1.0 }

  // The zeros are exact, so that a tape that needs no correction is copied exactly.
  if x == x.round() { 0.0 } else { (pi * x).sin() / (pi * x) }
}
