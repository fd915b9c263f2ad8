// Judges where a run of hum was heard too poorly for its speed to be believed.

import math
import ./bands { band_reach }
import ./pooling { max_hidden_hops }
import ./runs { runs }
import ./smoothing { Estimate, Timing }
import ./statistics { quantile, variance }

// A scrap of hum between two doubtful stretches has to give its own speed this well.
const max_piece_speed_error = 4e-4

// The hum is followed through a disturbance if the speed's standard error stays below these. They
// keep the pitch within 0.3% on a tape that seems steady, and within 0.5% on one that plainly
// wavers.
const max_steady_error = 0.0006
const max_wavering_error = 0.00125

// A clap that may have moved the speed further than this leaves it in doubt.
const max_clap_sway = 0.003

// Disturbances are rare if they take up less than this share of a run.
const rare_share = 0.1

// Returns whether the sound leaves it unsettled, in each hop of a run, how the tape moved.
pub fn doubtful_hops(run: [Timing], estimates: [Estimate], min_weight: F64) -> List<Bool> {
  max_error = allowed_error(run, estimates)
  is_covered = run.map(timing => timing.is_disturbed or timing.weight <= min_weight)
  var is_doubtful = List.filled_by(estimates.size, hop => {
    if estimates[hop].clap_sway > max_clap_sway { return true }

    // A run's ends are always unsure, but the correction fades there.
    band_reach <= hop < estimates.size - band_reach
      and estimates[hop].error > max_error
      and is_covered[hop - 1..hop + 3].has(true)
  })

  // In a long gap, or where the hum starts again, the tape may have moved, however steady it seems.
  is_unheard = List.filled_by(estimates.size, hop => {
    min(run[hop].weight, run[hop + 1].weight) <= min_weight or run[hop + 1].is_restart
  })

  for gap in runs(is_unheard) {
    has_restart = run[gap.start + 1..gap.end + 1].any(timing => timing.is_restart)
    if has_restart or gap.end - gap.start > max_hidden_hops {
      is_doubtful[gap.start..gap.end].fill(true)
    }
  }

  for piece in runs(is_doubtful.map(doubtful => not doubtful)) {
    if run_speed_error(run[piece.start..piece.end + 1]) > max_piece_speed_error {
      is_doubtful[piece.start..piece.end].fill(true)
    }
  }

  is_doubtful
}

// Faint hum is always unsure, and a rare disturbance only counts there if it makes things worse.
fn allowed_error(run: [Timing], estimates: [Estimate]) -> F64 {
  is_rare = F64(run.count(timing => timing.is_disturbed)) < rare_share * F64(run.size)
  undisturbed_error = quantile(estimates.map(estimate => estimate.error), 0.1)
  wow = variance(estimates.map(estimate => estimate.speed))
  disturbed_error = (wow.sqrt() / 2.0).clamp(max_steady_error, max_wavering_error)
  max(disturbed_error, if is_rare { 1.5 * undisturbed_error } else { 0.0 })
}

// Returns the standard error of a run's average speed, as the slope of a line through its timings.
pub fn run_speed_error(run: [Timing]) -> F64 {
  (12.0 / math.sum_of(run, timing => timing.weight)).sqrt() / F64(run.size)
}
