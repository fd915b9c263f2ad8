// Judges where a band holds hum, and how clearly.
//
// Hum keeps one level for minutes. Hiss flickers, and a singer breathes and changes note. So this
// looks only at a band's amplitude. It never sees the phase, which gives the speed, and so a wrong
// guess at the speed can't make itself look right.

import ./bands { Phasor, band_reach, hops_per_second }

// A tone has to sound for nearly all of this long to count as hum. That outlasts a singer's breath.
const persistence = 16 * hops_per_second

// The share of that time for which it may drop out.
const dropout_share = 0.05

// The hum's level is measured afresh for each block, from the tape on both sides of it.
const block_size = hops_per_second / 2
const level_reach = 2 * hops_per_second

// A band's neighboring values overlap, so only one in this many is independent.
pub const overlap = 3

// The level is only believed if this many independent values are free of loud sounds.
const min_quiet_values = 10

// Hiss alone has a clarity of about 2. Below 10, the phase starts to slip whole turns.
const min_clarity = 10.0

// Hum with no noise at all would have an infinite clarity.
const max_clarity = 1e8

// The hum's amplitude, and the variance of the noise in that amplitude.
data Level { amplitude: F64, variance: F64 }

// Returns the ratio of the hum's power to the noise's at each phasor, or 0 where there's no hum.
pub fn clarity(phasors: [Phasor]) -> List<F64> {
  amplitudes = phasors.map(phasor => phasor.amplitude())
  var ratios = List.filled(amplitudes.size, 0.0)
  for block, floor in lasting_floors(amplitudes) {
    start = block * block_size
    level = hum_level(around(amplitudes, start + block_size / 2, level_reach), floor) else continue
    for at in start..min(start + block_size, amplitudes.size) {
      ratios[at] = level.clarity_of(around(amplitudes, at, band_reach))
    }
  }

  ratios
}

// Returns the values that are within `reach` of a position.
pub fn around(values: [F64], at: Size, reach: Size) -> [F64] {
  values[max(at - reach, 0)..min(at + reach + 1, values.size)]
}

// Returns for each block the highest amplitude that the band keeps up through some long window
// around it. A recording that's shorter than such a window is judged as a whole.
fn lasting_floors(amplitudes: [F64]) -> List<F64> {
  var floors = List.filled(amplitudes.size.ceil_div(block_size), 0.0)
  window_blocks = min(persistence / block_size, floors.size)
  for first in 0..floors.size - window_blocks + 1 {
    end = min((first + window_blocks) * block_size, amplitudes.size)
    floor = quantile(independent(amplitudes[first * block_size..end]), dropout_share) else continue
    for edit highest in floors[first..first + window_blocks] { highest = max(highest, floor) }
  }

  floors
}

// Returns none if what the band mostly holds here is well above its floor, and so isn't hum.
fn hum_level(amplitudes: [F64], floor: F64) -> Level? {
  // This limit is wide enough to keep all of the hiss, which would look steady without its peaks.
  quiet = independent(amplitudes).filter(amplitude => amplitude < 10.0 * floor)
  if quiet.size < min_quiet_values { return none }

  amplitude = try quantile(quiet, 0.5)
  if amplitude == 0.0 or amplitude > 2.0 * floor { return none }

  // The standard deviation of normal noise is 1.48 times its median deviation.
  deviation = 1.48 * try quantile(quiet.map(each => (each - amplitude).abs()), 0.5)
  Level { amplitude, variance: deviation * deviation }
}

// Noise moves the phase as much as it moves the amplitude, so one shows how far to trust the other.
fn Level.clarity_of(self, nearby: [F64]) -> F64 {
  var squares = 0.0
  for amplitude in nearby { squares += (amplitude - @amplitude).powi(2) }

  // So few values often have twice the usual variance by chance, and only more is a disturbance.
  variance = max(@variance, squares / F64(nearby.size) / 2.0)
  ratio = min(@amplitude * @amplitude / (2.0 * variance), max_clarity)
  if ratio >= min_clarity { ratio } else { 0.0 }
}

fn independent(values: [F64]) -> List<F64> {
  List.filled_by(values.size.ceil_div(overlap), at => values[at * overlap])
}

// Returns the value that this share of the others are below.
fn quantile(take values: List<F64>, share: F64) -> F64? {
  var sorted = take values
  sorted.sort_by(value => value)
  sorted.get((share * F64(sorted.size)).to_int_clamped())
}
