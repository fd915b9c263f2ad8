// Follows the hum through a recording, to find the tape's speed in each hop.

import ./bands { LowBand, harmonic_count, overlap }
import ./bridging { Track, bridge }
import ./buzz { drop_buzz, drop_still }
import ./claps { shares_under_claps }
import ./crossfades { crossfades }
import ./disturbance { distrust_disturbed }
import ./evidence { Heard, drop_unbelievable, hear, highest_anchor }
import ./following { followed_speeds, rough_speeds }
import ./format { Mains }
import ./motors { drop_motors }
import ./other_mains { mistaken_runs }
import ./player { PlayerHum }
import ./pooling { pool_timings }
import ./tunes { Tune, tunes_in }

// Each pass tunes the bands to the last one's speeds. That brings higher harmonics into their
// bands. The final pass hears them all.
const harmonics_by_early_pass = [highest_anchor, 6, harmonic_count]

// Hum that can't time the tape this well, in seconds, is too weak to follow.
const max_timing_error = 250e-6

// A tone that's further than this from the speed its band was tuned to is heard well below its own
// level, so it may be a note that's too loud to be hum.
const max_mistuning = 0.03

// If a player was named, its hum has been taken out of the recording already.
pub fn track(low: LowBand, mains: Mains, player: PlayerHum? = none) -> Track {
  var speeds = List.filled(low.hop_count, 1.0), tunes = List<Tune>()
  for pass, harmonics in harmonics_by_early_pass {
    bands = listen(low, mains, player, speeds, harmonics, is_tuned: pass > 0, edit tunes)
    timings = pool_timings(bands, speeds, is_tuned: pass > 0)
    speeds = bridge(rough_speeds(timings)).speeds
  }

  bands = listen(low, mains, player, speeds, harmonic_count, is_tuned: true, edit tunes)
  var timings = pool_timings(bands, speeds, is_tuned: true)
  for edge, share in shares_under_claps(bands, timings.map(timing => timing.weight)) {
    timings[edge].share_under_clap = share
  }

  min_weight = (low.seconds_per_hop / max_timing_error).powi(2) / F64(overlap)
  var followed = followed_speeds(timings, min_weight)
  crossfaded = crossfades(bands, followed)
  for hops in crossfaded {
    for edit timing in timings[hops.start..hops.end] { timing.weight = 0.0 }
    timings[hops.end - 1].is_restart = true
  }

  if not crossfaded.is_empty() { followed = followed_speeds(timings, min_weight) }

  for hop, edit speed in followed {
    if speed is some(found) and (found - speeds[hop]).abs() > max_mistuning { speed = none }
  }

  for run in mistaken_runs(low, mains, bands, followed, bridge(followed).speeds) {
    followed[run.start..run.end].fill(none)
  }

  bridge(followed)
}

// `tunes` are those that the passes have found so far.
fn listen(
  low: LowBand,
  mains: Mains,
  player: PlayerHum?,
  speeds: [F64],
  harmonics: Size,
  is_tuned: Bool,
  edit tunes: List<Tune>,
) -> List<Heard> {
  var bands = hear(low, mains, speeds, harmonics)

  if player is some(named) {
    named.drop_unseparated(mains, edit bands)
    if named.mains == mains { drop_still(edit bands, speeds) }
  }

  // A tune may only show in some passes, and mustn't be followed in the others.
  tunes.append(tunes_in(bands, speeds))
  for tune in tunes { bands[tune.band].drop(tune.edges) }

  // Until the bands are tuned, the wow itself would look like a disturbance.
  if is_tuned { distrust_disturbed(edit bands) }

  // The unsettled tones are dropped after the vote, so that a motor still loses it.
  unsettled = drop_buzz(edit bands, speeds)
  drop_motors(edit bands, speeds)
  for edit band in bands {
    for edges in unsettled { band.drop(edges) }
  }

  drop_unbelievable(edit bands, speeds)
  bands
}
