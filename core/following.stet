// Turns the hum's timings into the tape's speeds, a run of hum at a time.

import ./bands { hops_per_second }
import ./bridging { carry_into_gaps }
import ./doubt { doubtful_hops, run_speed_error }
import ./evidence { max_speed, min_speed }
import ./joins { smooth_between_joins }
import ./runs { Run, runs }
import ./smoothing { Timing }

// A shorter run of steady sound could be chance.
const min_run = hops_per_second * 3 / 5

// A short run of faint hum gives a noisy speed, and following that would invent wobble.
const max_run_speed_error = 1e-4

// Returns the smoothed speed of each hop, or none where the hum is too weak or leaves it in doubt.
// A timing is only heard if it has over `min_weight`.
pub fn followed_speeds(timings: [Timing], min_weight: F64) -> List<F64?> {
  speeds_in_runs(timings, min_weight, keeps_doubtful: false)
}

// Returns speeds to tune the bands to. These take any hum, since it may lead to clearer harmonics,
// and a doubtful speed is still the best one to go by.
pub fn rough_speeds(timings: [Timing]) -> List<F64?> {
  var speeds = speeds_in_runs(timings, min_weight: 0.0, keeps_doubtful: true)
  carry_into_gaps(edit speeds)
  speeds
}

fn speeds_in_runs(timings: [Timing], min_weight: F64, keeps_doubtful: Bool) -> List<F64?> {
  var speeds = List<F64?>.filled(timings.size - 1, none)
  for run in runs_across_gaps(timings.map(timing => timing.weight > min_weight)) {
    var part = copy timings[run.start..run.end]
    heard = part.count(timing => timing.weight > min_weight)
    if heard <= min_run or run_speed_error(part) > max_run_speed_error { continue }

    estimates = smooth_between_joins(edit part)
    is_doubtful = doubtful_hops(part, estimates, min_weight)
    for at, estimate in estimates {
      if min_speed <= estimate.speed <= max_speed and (keeps_doubtful or not is_doubtful[at]) {
        speeds[run.start + at] = estimate.speed
      }
    }
  }

  speeds
}

// Returns the runs of hum, which go on through any gap that's shorter than a run has to be.
fn runs_across_gaps(is_heard: [Bool]) -> List<Run> {
  var is_linked = copy is_heard
  for gap in runs(is_heard.map(heard => not heard)) {
    if gap.start > 0 and gap.end < is_heard.size and gap.end - gap.start < min_run {
      is_linked[gap.start..gap.end].fill(true)
    }
  }

  runs(is_linked)
}
