// Judges where a band holds hum, and how clearly.
//
// Hum goes on for minutes, at much the same level. Hiss flickers, and a singer breathes and changes
// note. So this looks only at a band's amplitude. It never sees the phase, which gives the speed,
// and so a wrong guess at the speed can't make itself look right.

import ./bands { Phasor, band_reach, hops_per_second, independent, overlap }
import ./floors { floor_block_size, lasting_floors }
import ./statistics { around, mean_square, quantile }

// Hum is faint. A tone within 30 dB of full scale is music, such as a chant, however long it lasts.
pub const max_share_of_full_scale = 0.03

// A recorder's automatic gain moves the hum's level, so it may be this many times its floor.
const max_swell = 3.0

// The level is the median of the independent values within about a quarter of a second.
const level_reach = 4

// A value that's off its level by this share, beyond the noise, is where the hum starts or stops.
const max_deviation = 1.0 / 3.0

// The noise is measured afresh for each floor's block, from the tape on both sides of it.
const noise_reach = 2 * hops_per_second

// A quiet level is at most this many times the floor. That has to take in all of the hiss, since a
// narrow slice of it would look steady.
const max_quiet = 10.0

// The noise is only known if this many independent values are free of loud sounds.
const min_quiet_values = 10

// Hiss alone has a clarity of about 2. Below 10, the phase starts to slip whole turns.
const min_usual_clarity = 10.0

// A band that's usually clear is kept through chance dips, since each time that a band is dropped
// or taken up again, its noise leaves a lasting error in the timing.
const min_clarity = 5.0

// Hum with no noise at all would have an infinite clarity.
const max_clarity = 1e8

// Returns the ratio of the hum's power to the noise's at each phasor, or 0 where there's no hum.
// Noise moves the phase as much as it moves the amplitude, so one shows how far to trust the other.
pub fn clarity(phasors: [Phasor], full_scale: F64) -> List<F64> {
  amplitudes = phasors.map(phasor => phasor.amplitude())
  levels = running_levels(amplitudes)
  deviations = List.filled_by(amplitudes.size, at => (amplitudes[at] - levels[at]).abs())
  bends = bends_of(amplitudes)
  var ratios = List.filled(amplitudes.size, 0.0)
  for block, floor in lasting_floors(amplitudes) {
    if floor > max_share_of_full_scale * full_scale { continue }
    start = block * floor_block_size
    middle = start + floor_block_size / 2
    near_levels = around(levels, middle, noise_reach)
    near_deviations = around(deviations, middle, noise_reach)
    near_bends = around(bends, middle, noise_reach)
    usual = usual_variance(near_levels, near_deviations, near_bends, floor) else continue
    for at in start..min(start + floor_block_size, amplitudes.size) {
      if not (floor / 2.0 < levels[at] <= max_swell * floor) { continue }
      if deviations[at] > max_deviation * levels[at] + usual.sqrt() { continue }

      // So few values often have twice the usual variance by chance. Only more is a disturbance.
      variance = max(usual, mean_square(around(deviations, at, band_reach)) / 2.0)
      ratio = signal_to_noise(levels[at], variance)
      if ratio >= min_clarity { ratios[at] = ratio }
    }
  }

  ratios
}

fn running_levels(amplitudes: [F64]) -> List<F64> {
  sparse = independent(amplitudes)
  medians = List.filled_by(sparse.size, at => quantile(around(sparse, at, level_reach), 0.5))
  List.filled_by(amplitudes.size, at => medians[min((at + overlap / 2) / overlap, sparse.size - 1)])
}

// Returns the size of the second difference of independent values, or 0 at the ends.
fn bends_of(amplitudes: [F64]) -> List<F64> {
  List.filled_by(amplitudes.size, at => {
    if not (overlap <= at < amplitudes.size - overlap) { return 0.0 }
    (amplitudes[at - overlap] - 2.0 * amplitudes[at] + amplitudes[at + overlap]).abs()
  })
}

// Returns the variance of the amplitude around its level, where the band is quiet.
// Returns none if what's there is usually unclear, since a moment of hiss can be clear by chance.
fn usual_variance(levels: [F64], deviations: [F64], bends: [F64], floor: F64) -> F64? {
  var quiet_levels = List<F64>(), quiet_deviations = List<F64>(), quiet_bends = List<F64>()
  for at in 0..levels.size by overlap {
    if floor / 2.0 < levels[at] <= max_quiet * floor {
      quiet_levels.push(levels[at])
      quiet_deviations.push(deviations[at])
      quiet_bends.push(bends[at])
    }
  }

  if quiet_levels.size < min_quiet_values { return none }

  // For normal noise the factor would be 1.48, but a running median follows some of the noise.
  // While the hum swells or sinks it follows nearly all, and then only the bends show the noise.
  // Their factor would be 0.6, but is lower so that the larger of the two isn't too high by chance.
  variance = max(1.6 * quantile(quiet_deviations, 0.5), 0.45 * quantile(quiet_bends, 0.5)).powi(2)
  if signal_to_noise(quantile(quiet_levels, 0.5), variance) >= min_usual_clarity {
    variance
  } else {
    none
  }
}

fn signal_to_noise(level: F64, variance: F64) -> F64 {
  min(level * level / (2.0 * variance), max_clarity)
}
