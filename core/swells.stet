// Follows the level of the player's hum, where it swells or the transfer is faded.
//
// A circle is fitted to many seconds of sound, so it lags behind such a change, and what's left
// over pulls the pitch toward the player's. But all of the harmonics change together. So those
// that have no other tone in their bands show how loud the others are.

import parallel
import ./bands { Band, Phasor, band_reach, hops_per_second }
import ./drift { piece_size }
import ./shakes { shakes_of }
import ./statistics { around, largest_around, mean, quantile }

// A level is measured within this many hops, and compared with what's usual within this many
// pieces.
const reach = 6
const usual_reach = 16

// A band's noise is at least what it stays below for this share of the time. The tape's hum is
// noise here, and it can be in line with the player's for a moment.
const calm_share = 0.2

// A second difference of noise has this many times its variance.
const bend_gain = 6.0

// Even with no noise, a level is only trusted to this share of itself.
const min_error = 0.005

// A swell is plain if it's this many standard errors beyond the harmless share. For this many hops
// around it, a slighter one is believed too.
const min_errors = 4.0
const harmless_share = 0.01
const swell_reach = hops_per_second

// Where the hum's gain is under the least factor, it's too faint to be measured afresh. What's over
// the most is a note.
const min_factor = 0.25
const max_factor = 2.0

// The hum is at `factor` times its usual level. Another `doubt` times that may have been missed.
pub data Gain { factor: F64 = 1.0, doubt: F64 = 0.0 }

// Returns the band as it would be if the hum had kept its usual level.
pub fn leveled(band: Band, gains: [Gain]) -> Band {
  Band {
    ..band,
    phasors: List.filled_by(
      gains.size,
      edge => band.phasors[edge] / max(gains[edge].factor, min_factor),
    ),
  }
}

// Returns the gain at each edge of one channel, given the `hum` that was found in the bands.
pub fn gains_in(heard: [Band], hum: [Band], channel: Size) -> List<Gain> {
  by_band = parallel.filled_by(hum.size, at => {
    if hum[at].channel == channel { readings_of(heard[at].phasors, hum[at].phasors) } else { [] }
  })

  var pools = List.filled(hum[0].phasors.size, Pool {})
  for readings in by_band {
    for edge, reading in readings { pools[edge].add(reading) }
  }

  swells = pools.map(pool => pool.swell())
  plain = swells.map(swell => if swell.is_plain() { swell.size.abs() } else { 0.0 })
  List.filled_by(swells.size, edge => swells[edge].gain(largest_around(plain, edge, swell_reach)))
}

// What one band says of the swell. The weight is 1 over its variance.
data Reading { size: F64 = 0.0, weight: F64 = 0.0 }

// A swell moves a band in line with the hum. Any other sound moves it as far across that line.
fn readings_of(heard: [Phasor], hum: [Phasor]) -> List<Reading> {
  amplitudes = hum.map(phasor => phasor.amplitude())
  margin = min(band_reach + 1, (hum.size - 1) / 2)
  turned = List.filled_by(hum.size, edge => {
    // The bands hear the recording's start and end as a fade.
    at = edge.clamp(margin, hum.size - 1 - margin)
    if amplitudes[at] == 0.0 { Phasor {} } else { heard[at] * hum[at].mirrored() / amplitudes[at] }
  })

  along = averaged(turned.map(phasor => phasor.re))
  across = averaged(averaged(turned.map(phasor => phasor.im)).map(size => size * size))

  // A click can be in line with the hum too, but it's far quicker than a swell.
  shakes = averaged(shakes_of(turned)).map(shake => shake / bend_gain)
  (levels, least_noises) = (usual_by_piece(amplitudes, 0.5), usual_by_piece(across, calm_share))
  List.filled_by(hum.size, edge => {
    level = levels[edge / piece_size]
    if amplitudes[edge] == 0.0 or along[edge].abs() >= max_factor * level { return Reading {} }
    noise = max(least_noises[edge / piece_size], max(across[edge], shakes[edge]))
    Reading {
      size: along[edge] / level - 1.0,
      weight: 1.0 / (noise / level.powi(2) + min_error.powi(2)),
    }
  })
}

fn averaged(values: [F64]) -> List<F64> {
  List.filled_by(values.size, edge => mean(around(values, edge, reach)))
}

// Returns for each piece the average that this share of the pieces nearby are below.
fn usual_by_piece(values: [F64], share: F64) -> List<F64> {
  means = values.chunks(piece_size).map(piece => mean(piece))
  List.filled_by(means.size, piece => quantile(around(means, piece, usual_reach), share))
}

// The weighted sums of the readings at one edge.
data Pool { weight: F64 = 0.0, total: F64 = 0.0, squares: F64 = 0.0 }

fn Pool.add(edit self, reading: Reading) {
  @weight += reading.weight
  @total += reading.weight * reading.size
  @squares += reading.weight * reading.size.powi(2)
}

// The error grows if the bands disagree, as they do where one beats with the hum of a true tape.
fn Pool.swell(self) -> Swell {
  if @weight == 0.0 { return Swell {} }
  size = @total / @weight
  Swell { size, error: (max(@squares - size * @total, 1.0) / @weight).sqrt() }
}

// How much louder than usual the hum is, where 0.2 is a fifth, and the standard error of that.
data Swell { size: F64 = 0.0, error: F64 = 0.0 }

fn Swell.is_plain(self) -> Bool { @size.abs() > min_errors * @error + harmless_share }

// `nearby` is the size of the largest plain swell around this one.
fn Swell.gain(self, nearby: F64) -> Gain {
  if nearby == 0.0 { return Gain {} }
  trust = if @is_plain() { 1.0 } else { 1.0 / (1.0 + (min_errors * @error / nearby).powi(2)) }
  factor = max(1.0 + trust * @size, 0.0)
  doubt = min(@error + (1.0 - trust) * @size.abs(), nearby)
  Gain { factor, doubt: if factor < min_factor { factor + doubt } else { doubt } }
}
