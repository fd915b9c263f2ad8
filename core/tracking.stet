// Follows the hum through a recording, to find the tape's speed in each hop.

import math { pi }
import parallel
import ./bands { LowBand, harmonic_count, hops_per_second }
import ./clarity { overlap }
import ./evidence { Heard, drop_unbelievable, highest_anchor }
import ./format { Mains }
import ./pooling { pool_timings }
import ./runs { Run, runs }
import ./smoothing { Timing, likeliest_wobble, smooth }

// Each pass tunes the bands to the last one's speeds. That brings higher harmonics into their
// bands.
const harmonics_by_pass = [highest_anchor, 6, harmonic_count, harmonic_count]

// Hum that can't time the tape this well, in seconds, is too weak to follow. The early passes take
// any hum, since it may lead them to clearer harmonics.
const max_timing_error = 250e-6

// A shorter run of steady sound could be chance.
const min_run = hops_per_second * 3 / 5

// A short run of faint hum gives a noisy speed, and following that would invent wobble.
const max_run_speed_error = 1e-4

// No deck is this far off, so such a speed means that the hum was lost.
const min_speed = 0.85
const max_speed = 1.15

// A weak stretch takes the average speed of this many followed hops on each side.
const hold_reach = 4 * hops_per_second

// The correction fades over this many hops beside a weak stretch, so that the pitch doesn't jump.
const fade_size = 5

// The speed is 1.02 where the tape played 2% too fast.
pub data Track { speeds: List<F64>, is_weak: List<Bool> }

pub fn track(low: LowBand, mains: Mains) -> Track {
  var found = bridge(List.filled(low.hop_count, none))
  for pass, harmonics in harmonics_by_pass {
    timings = listen(low, mains, found.speeds, harmonics, is_tuned: pass > 0)
    is_last = pass == harmonics_by_pass.size - 1
    min_weight = if is_last { (low.seconds_per_hop / max_timing_error).powi(2) } else { 0.0 }
    found = bridge(followed_speeds(timings, min_weight / F64(overlap)))
  }

  found
}

fn listen(
  low: LowBand,
  mains: Mains,
  speeds: [F64],
  harmonics: Size,
  is_tuned: Bool,
) -> List<Timing> {
  var bands = parallel.map(low.bands(mains, speeds, harmonics), band => {
    Heard(band, mains.hertz * low.seconds_per_hop, low.full_scale)
  })

  drop_unbelievable(edit bands, speeds)
  pool_timings(bands, speeds, is_tuned)
}

// Returns the smoothed speed of each hop, or none where the hum is too weak.
fn followed_speeds(timings: [Timing], min_weight: F64) -> List<F64?> {
  var speeds = List<F64?>.filled(timings.size - 1, none)
  for run in runs(timings.map(timing => timing.weight > min_weight)) {
    part = timings[run.start..run.end]
    if part.size <= min_run or run_speed_error(part) > max_run_speed_error { continue }

    for at, estimate in smooth(part, likeliest_wobble(part)) {
      if min_speed <= estimate.speed <= max_speed { speeds[run.start + at] = estimate.speed }
    }
  }

  speeds
}

// Returns the standard error of a run's average speed, as the slope of a line through its timings.
fn run_speed_error(run: [Timing]) -> F64 {
  (12.0 / math.sum_of(run, timing => timing.weight)).sqrt() / F64(run.size)
}

// Gives each weak stretch one constant speed.
fn bridge(followed: [F64?]) -> Track {
  known = followed.filter_map(speed => speed)
  is_weak = followed.map(speed => speed is none)
  var speeds = followed.map(speed => speed else F64.nan()), weak_hops = 0
  for gap in runs(is_weak) {
    known_before = gap.start - weak_hops
    nearby = known[max(known_before - hold_reach, 0)..min(known_before + hold_reach, known.size)]
    held = if nearby.is_empty() { 1.0 } else { math.sum(nearby) / F64(nearby.size) }
    speeds[gap.start..gap.end].fill(held)
    fade_toward(held, gap, is_weak, edit speeds)
    weak_hops += gap.end - gap.start
  }

  Track { speeds, is_weak }
}

fn fade_toward(held: F64, gap: Run, is_weak: [Bool], edit speeds: [F64]) {
  for distance in 1..=fade_size {
    share = 0.5 + 0.5 * (pi * F64(distance) / F64(fade_size + 1)).cos()
    for hop in [gap.start - distance, gap.end - 1 + distance] {
      if is_weak.get(hop) == false { speeds[hop] += share * (held - speeds[hop]) }
    }
  }
}
