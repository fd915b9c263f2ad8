// Follows the hum through a recording, to find the tape's speed in each hop.

import math { pi }
import ./bands { LowBand, band_reach, harmonic_count, hops_per_second, overlap }
import ./buzz { drop_buzz, drop_still }
import ./claps { shares_under_claps }
import ./crossfades { crossfades }
import ./disturbance { distrust_disturbed }
import ./evidence { Heard, drop_unbelievable, hear, highest_anchor, max_speed, min_speed }
import ./format { Mains }
import ./joins { smooth_between_joins }
import ./motors { drop_motors }
import ./other_mains { mistaken_runs }
import ./player { PlayerHum }
import ./pooling { max_hidden_hops, pool_timings }
import ./runs { Run, runs }
import ./smoothing { Estimate, Timing }
import ./statistics { mean, quantile, variance }
import ./tunes { Tune, tunes_in }

// Each pass tunes the bands to the last one's speeds. That brings higher harmonics into their
// bands. The final pass hears them all.
const harmonics_by_early_pass = [highest_anchor, 6, harmonic_count]

// Hum that can't time the tape this well, in seconds, is too weak to follow. The early passes take
// any hum, since it may lead them to clearer harmonics.
const max_timing_error = 250e-6

// A shorter run of steady sound could be chance.
const min_run = hops_per_second * 3 / 5

// A short run of faint hum gives a noisy speed, and following that would invent wobble.
const max_run_speed_error = 1e-4

// A scrap of hum between two doubtful stretches has to give its own speed this well.
const max_piece_speed_error = 4e-4

// The hum is followed through a disturbance if the speed's standard error stays below these. They
// keep the pitch within 0.3% on a tape that seems steady, and within 0.5% on one that plainly
// wavers.
const max_steady_error = 0.0006
const max_wavering_error = 0.00125

// A clap that may have moved the speed further than this leaves it in doubt.
const max_clap_sway = 0.003

// Disturbances are rare if they take up less than this share of a run.
const rare_share = 0.1

// A tone that's further than this from the speed its band was tuned to is heard well below its own
// level, so it may be a note that's too loud to be hum.
const max_mistuning = 0.03

// A weak stretch takes the average speed of this many followed hops on each side.
const hold_reach = 4 * hops_per_second

// The correction fades over this many hops beside a weak stretch, so that the pitch doesn't jump.
const fade_size = 5

// The speed is 1.02 where the tape played 2% too fast.
pub data Track { speeds: List<F64>, is_weak: List<Bool> }

// If a player was named, its hum has been taken out of the recording already.
pub fn track(low: LowBand, mains: Mains, player: PlayerHum? = none) -> Track {
  var speeds = List.filled(low.hop_count, 1.0), tunes = List<Tune>()
  for pass, harmonics in harmonics_by_early_pass {
    bands = listen(low, mains, player, speeds, harmonics, is_tuned: pass > 0, edit tunes)
    timings = pool_timings(bands, speeds, is_tuned: pass > 0)
    speeds = bridge(followed_speeds(timings, min_weight: 0.0, is_final: false)).speeds
  }

  bands = listen(low, mains, player, speeds, harmonic_count, is_tuned: true, edit tunes)
  var timings = pool_timings(bands, speeds, is_tuned: true)
  for edge, share in shares_under_claps(bands, timings.map(timing => timing.weight)) {
    timings[edge].share_under_clap = share
  }

  min_weight = (low.seconds_per_hop / max_timing_error).powi(2) / F64(overlap)
  var followed = followed_speeds(timings, min_weight, is_final: true)
  crossfaded = crossfades(bands, followed)
  for hops in crossfaded {
    for edit timing in timings[hops.start..hops.end] { timing.weight = 0.0 }
    timings[hops.end - 1].is_restart = true
  }

  if not crossfaded.is_empty() {
    followed = followed_speeds(timings, min_weight, is_final: true)
  }

  for hop, edit speed in followed {
    if speed is some(found) and (found - speeds[hop]).abs() > max_mistuning { speed = none }
  }

  for run in mistaken_runs(low, mains, bands, followed, bridge(followed).speeds) {
    followed[run.start..run.end].fill(none)
  }

  bridge(followed)
}

// `tunes` are those that the passes have found so far.
fn listen(
  low: LowBand,
  mains: Mains,
  player: PlayerHum?,
  speeds: [F64],
  harmonics: Size,
  is_tuned: Bool,
  edit tunes: List<Tune>,
) -> List<Heard> {
  var bands = hear(low, mains, speeds, harmonics)

  if player is some(named) {
    named.drop_unseparated(mains, edit bands)
    if named.mains == mains { drop_still(edit bands, speeds) }
  }

  // A tune may only show in some passes, and mustn't be followed in the others.
  tunes.append(tunes_in(bands, speeds))
  for tune in tunes { bands[tune.band].drop(tune.edges) }

  // Until the bands are tuned, the wow itself would look like a disturbance.
  if is_tuned { distrust_disturbed(edit bands) }

  // The unsettled tones are dropped after the vote, so that a motor still loses it.
  unsettled = drop_buzz(edit bands, speeds)
  drop_motors(edit bands, speeds)
  for edit band in bands {
    for edges in unsettled { band.drop(edges) }
  }

  drop_unbelievable(edit bands, speeds)
  bands
}

// Returns the smoothed speed of each hop, or none where the hum is too weak. A doubtful speed is
// still the best one to tune the bands to, so it's only left out of the final pass.
fn followed_speeds(timings: [Timing], min_weight: F64, is_final: Bool) -> List<F64?> {
  var speeds = List<F64?>.filled(timings.size - 1, none)
  for run in runs_across_gaps(timings.map(timing => timing.weight > min_weight)) {
    var part = copy timings[run.start..run.end]
    heard = part.count(timing => timing.weight > min_weight)
    if heard <= min_run or run_speed_error(part) > max_run_speed_error { continue }

    estimates = smooth_between_joins(edit part)
    is_doubtful = doubtful_hops(part, estimates, min_weight)
    for at, estimate in estimates {
      if min_speed <= estimate.speed <= max_speed and not (is_final and is_doubtful[at]) {
        speeds[run.start + at] = estimate.speed
      }
    }
  }

  if not is_final { carry_into_gaps(edit speeds) }
  speeds
}

// A fade in the speeds that the bands are tuned to would look like a jolt. This keeps the fades out
// of the bands' hearing.
fn carry_into_gaps(edit speeds: [F64?]) {
  for gap in runs(speeds.map(speed => speed is none)) {
    reach = min(fade_size + band_reach, gap.end - gap.start)
    if gap.start > 0 {
      speeds[gap.start..gap.start + reach].fill(speeds[gap.start - 1])
    }

    if gap.end < speeds.size { speeds[gap.end - reach..gap.end].fill(speeds[gap.end]) }
  }
}

// Returns the runs of hum, which go on through any gap that's shorter than a run has to be.
fn runs_across_gaps(is_heard: [Bool]) -> List<Run> {
  var is_linked = copy is_heard
  for gap in runs(is_heard.map(heard => not heard)) {
    if gap.start > 0 and gap.end < is_heard.size and gap.end - gap.start < min_run {
      is_linked[gap.start..gap.end].fill(true)
    }
  }

  runs(is_linked)
}

// Returns the standard error of a run's average speed, as the slope of a line through its timings.
fn run_speed_error(run: [Timing]) -> F64 {
  (12.0 / math.sum_of(run, timing => timing.weight)).sqrt() / F64(run.size)
}

// Returns whether the sound leaves it unsettled, in each hop of a run, how the tape moved.
fn doubtful_hops(run: [Timing], estimates: [Estimate], min_weight: F64) -> List<Bool> {
  max_error = allowed_error(run, estimates)
  is_covered = run.map(timing => timing.is_disturbed or timing.weight <= min_weight)
  var is_doubtful = List.filled_by(estimates.size, hop => {
    if estimates[hop].clap_sway > max_clap_sway { return true }

    // A run's ends are always unsure, but the correction fades there.
    band_reach <= hop < estimates.size - band_reach
      and estimates[hop].error > max_error
      and is_covered[hop - 1..hop + 3].has(true)
  })

  // In a long gap, or where the hum starts again, the tape may have moved, however steady it seems.
  is_unheard = List.filled_by(estimates.size, hop => {
    min(run[hop].weight, run[hop + 1].weight) <= min_weight or run[hop + 1].is_restart
  })

  for gap in runs(is_unheard) {
    has_restart = run[gap.start + 1..gap.end + 1].any(timing => timing.is_restart)
    if has_restart or gap.end - gap.start > max_hidden_hops {
      is_doubtful[gap.start..gap.end].fill(true)
    }
  }

  for piece in runs(is_doubtful.map(doubtful => not doubtful)) {
    if run_speed_error(run[piece.start..piece.end + 1]) > max_piece_speed_error {
      is_doubtful[piece.start..piece.end].fill(true)
    }
  }

  is_doubtful
}

// Faint hum is always unsure, and a rare disturbance only counts there if it makes things worse.
fn allowed_error(run: [Timing], estimates: [Estimate]) -> F64 {
  is_rare = F64(run.count(timing => timing.is_disturbed)) < rare_share * F64(run.size)
  undisturbed_error = quantile(estimates.map(estimate => estimate.error), 0.1)
  wow = variance(estimates.map(estimate => estimate.speed))
  disturbed_error = (wow.sqrt() / 2.0).clamp(max_steady_error, max_wavering_error)
  max(disturbed_error, if is_rare { 1.5 * undisturbed_error } else { 0.0 })
}

// Gives each weak stretch one constant speed.
fn bridge(followed: [F64?]) -> Track {
  known = followed.filter_map(speed => speed)
  is_weak = followed.map(speed => speed is none)
  var speeds = followed.map(speed => speed else F64.nan()), weak_hops = 0
  for gap in runs(is_weak) {
    known_before = gap.start - weak_hops
    nearby = known[max(known_before - hold_reach, 0)..min(known_before + hold_reach, known.size)]
    held = if nearby.is_empty() { 1.0 } else { mean(nearby) }
    speeds[gap.start..gap.end].fill(held)
    fade_toward(held, gap, is_weak, edit speeds)
    weak_hops += gap.end - gap.start
  }

  Track { speeds, is_weak }
}

fn fade_toward(held: F64, gap: Run, is_weak: [Bool], edit speeds: [F64]) {
  for distance in 1..=fade_size {
    share = 0.5 + 0.5 * (pi * F64(distance) / F64(fade_size + 1)).cos()
    for hop in [gap.start - distance, gap.end - 1 + distance] {
      if is_weak.get(hop) == false { speeds[hop] += share * (held - speeds[hop]) }
    }
  }
}
