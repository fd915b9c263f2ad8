// Pools what the harmonics of the hum say about the tape's speed.

import math { tau }
import ./bands { Phasor, hops_per_second }

// A tone that would put the tape's speed further off than this is something else, such as the hum
// of the other mains frequency.
const max_speed_error = 0.1

// The higher harmonics are so close together that one could be taken for its neighbor. They only
// count where they agree with lower ones.
pub const highest_anchor = 3

// A band is accepted or not for a block at a time, by how it agrees on both sides of that block.
const block_size = hops_per_second / 2
const agreement_reach = 2 * hops_per_second
const min_shared_hops = 15
const max_disagreement = 0.005

// The tape's speed in one hop. The weight is 1 over the variance of the timing error, in hops
// squared, and is 0 if nothing was heard.
pub data Measurement { speed: F64 = 0.0, weight: F64 = 0.0 }

// Returns what one band says of each hop. It was tuned to `speeds`, and its harmonic makes
// `turns_per_hop` at the true speed.
pub fn measure(
  phasors: [Phasor],
  clarities: [F64],
  speeds: [F64],
  turns_per_hop: F64,
) -> List<Measurement> {
  require phasors.size == speeds.size + 1, clarities.size == phasors.size

  List.filled_by(speeds.size, hop => Measurement {
    speed: speeds[hop] + phasors[hop + 1].turns_from(phasors[hop]) / turns_per_hop,
    // The variance of a phase, in radians squared, is 1 over twice the clarity.
    weight: 2.0 * min(clarities[hop], clarities[hop + 1]) * (tau * turns_per_hop).powi(2),
  })
}

// Adds a band's measurements to the pool, wherever they can be believed. Add the lowest harmonics
// first, since they're the least likely to be a voice or a motor.
pub fn add_band(edit pool: [Measurement], band: [Measurement], harmonic: Size) {
  require band.size == pool.size

  verdicts = List.filled_by(band.size.ceil_div(block_size), block => {
    start = max(block * block_size - agreement_reach, 0)
    end = min((block + 1) * block_size + agreement_reach, band.size)
    is_believable(pool[start..end], band[start..end], harmonic)
  })

  for hop, heard in band {
    if heard.weight > 0.0 and verdicts[hop / block_size] {
      edit pooled = pool[hop]
      pooled.weight += heard.weight
      pooled.speed += (heard.speed - pooled.speed) * heard.weight / pooled.weight
    }
  }
}

fn is_believable(pool: [Measurement], band: [Measurement], harmonic: Size) -> Bool {
  var heard_hops = 0, speed_error = 0.0, shared_hops = 0, disagreement = 0.0
  for hop, heard in band {
    if heard.weight == 0.0 { continue }
    heard_hops += 1
    speed_error += heard.speed - 1.0
    if pool[hop].weight > 0.0 {
      shared_hops += 1
      disagreement += heard.speed - pool[hop].speed
    }
  }

  if shared_hops >= min_shared_hops {
    disagreement.abs() <= max_disagreement * F64(shared_hops)
  } else {
    harmonic <= highest_anchor and speed_error.abs() <= max_speed_error * F64(heard_hops)
  }
}
