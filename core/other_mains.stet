// Notices when the hum that was followed belongs to the other mains frequency, as it can if the
// caller named the wrong one. Following it would put the pitch 10% off.

import ./bands { LowBand }
import ./bridging { bridge }
import ./evidence { Heard, hear }
import ./format { Mains }
import ./runs { Run, runs }

// The other harmonics of a 50 Hz hum are sought up to this one.
const highest_witness = 7

// On a slow tape, the fourth harmonic of 50 Hz passes for the third of 60 Hz on a fast one. This
// drops the followed runs where it may have. `bands` are the ones that were followed.
pub fn drop_other_mains(edit followed: [F64?], bands: [Heard], low: LowBand, mains: Mains) {
  if mains != :sixty_hertz { return }
  suspects =
    runs(followed.map(speed => speed is not none)).filter(run => rests_on_third(bands, run))
  if suspects.is_empty() { return }

  // If that tone is a fourth harmonic, the others waver along with it, where 60 Hz has none.
  // Singing may hide them in some runs, so what's found in one counts against all.
  other_speeds = bridge(followed).speeds.map(speed => speed * (3.0 * 60.0) / (4.0 * 50.0))
  has_witness = hear(low, :fifty_hertz, other_speeds, highest_witness)
    .any(band => band.harmonic != 4 and band.keeps_to(other_speeds, suspects))

  if has_witness {
    for run in suspects { followed[run.start..run.end].fill(none) }
  }
}

// Returns whether the first two harmonics are missing from most of a run.
fn rests_on_third(bands: [Heard], run: Run) -> Bool {
  var vouched_hops = 0
  for hop in run.start..run.end {
    if bands.any(band => band.harmonic < 3 and band.tones[hop].weight > 0.0) { vouched_hops += 1 }
  }

  2 * vouched_hops < run.end - run.start
}
