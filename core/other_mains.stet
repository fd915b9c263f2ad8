// Notices when the hum that was followed belongs to the other mains frequency, as it can if the
// caller named the wrong one. Following it would put the pitch 10% to 20% off.

import math
import ./format { Mains }

// 50 Hz that's played 8% fast is also 60 Hz that's played 10% slow, and wow takes it to and fro
// across any limit on a moment's speed. So this goes by the average of all the followed speeds, and
// returns whether the tape would be nearer its true speed with the other frequency.
pub fn fits_other_mains(followed: [F64?], mains: Mains) -> Bool {
  speeds = followed.filter_map(speed => speed)
  if speeds.is_empty() { return false }

  hertz = mains.hertz * math.sum(speeds) / F64(speeds.size)
  Mains.all.any(other => (hertz / other.hertz - 1.0).abs() < (hertz / mains.hertz - 1.0).abs())
}
