// Follows the hum through a recording, to find the tape's speed in each hop.
//
// This file only says which steps are taken, and why they come in that order.

import ./bands { LowBand, harmonic_count, overlap }
import ./bridging { Track, bridge }
import ./buzz { drop_buzz, drop_still }
import ./claps { allow_for_claps }
import ./crossfades { crossfades, cut_out }
import ./disturbance { distrust_disturbed }
import ./evidence { Heard, drop_unbelievable, hear, highest_anchor }
import ./following { followed_speeds, rough_speeds }
import ./format { Mains }
import ./motors { drop_motors }
import ./other_mains { drop_other_mains }
import ./player { PlayerHum }
import ./pooling { pool_timings }
import ./tunes { Tune, drop_tunes }

// Each pass tunes the bands to the last one's speeds. That brings higher harmonics into their
// bands. The final pass hears them all.
const harmonics_by_early_pass = [highest_anchor, 6, harmonic_count]

// Hum that can't time the tape this well, in seconds, is too weak to follow.
const max_timing_error = 250e-6

// A tone that's further than this from the speed its band was tuned to is heard well below its own
// level, so it may be a note that's too loud to be hum.
const max_mistuning = 0.03

// If a player was named, its hum has been taken out of the recording already.
pub fn track(low: LowBand, mains: Mains, player: PlayerHum? = none) -> Track {
  var listener = Listener { low, mains, player }
  tuning = listener.find_tuning()
  bands = listener.listen(tuning, harmonic_count, is_tuned: true)
  var followed = follow(bands, tuning, low.seconds_per_hop)

  // These come after `follow`, which needs a crossfade's lurch to be there to find it. The other
  // mains is sought last, so that it's only judged from speeds that would be kept.
  drop_mistuned(edit followed, tuning)
  drop_other_mains(edit followed, bands, low, mains)
  bridge(followed)
}

// What each pass listens to. `tunes` are those that the passes have found so far.
type Listener { low: read LowBand, mains: Mains, player: read PlayerHum?, tunes: List<Tune> = [] }

// Returns the speeds that the final pass is to tune its bands to.
fn Listener.find_tuning(edit self) -> List<F64> {
  var speeds = List.filled(@low.hop_count, 1.0)
  for pass, harmonics in harmonics_by_early_pass {
    bands = @listen(speeds, harmonics, is_tuned: pass > 0)
    speeds = bridge(rough_speeds(pool_timings(bands, speeds, is_tuned: pass > 0))).speeds
  }

  speeds
}

// Returns what's heard in bands that are tuned to `speeds`, less all that may not be the tape's
// hum. Each step only hears the tones that the earlier ones have left.
fn Listener.listen(edit self, speeds: [F64], harmonics: Size, is_tuned: Bool) -> List<Heard> {
  var bands = hear(@low, @mains, speeds, harmonics)

  // What's left of a named player's hum goes first, so that it has no say in any later step.
  if @player is some(named) { drop_player(edit bands, speeds, named, @mains) }

  // A tune's steps are jolts, so they have to be found before what's jolted is distrusted.
  drop_tunes(edit bands, speeds, edit @tunes)

  // This comes before the votes, so that a ringing note has none. But until the bands are tuned,
  // the wow itself would look like a disturbance.
  if is_tuned { distrust_disturbed(edit bands) }
  drop_buzz_and_motors(edit bands, speeds)

  // This is last, since it believes the lowest tone that's left, and drops those that disagree.
  drop_unbelievable(edit bands, speeds)
  bands
}

fn drop_player(edit bands: [Heard], speeds: [F64], player: PlayerHum, mains: Mains) {
  player.drop_unseparated(mains, edit bands)
  if player.mains == mains { drop_still(edit bands, speeds) }
}

// The buzz goes first, so that it can't outvote the hum. The tones that it leaves unsettled are
// dropped after the vote, so that a motor still loses it.
fn drop_buzz_and_motors(edit bands: [Heard], speeds: [F64]) {
  unsettled = drop_buzz(edit bands, speeds)
  drop_motors(edit bands, speeds)
  for edit band in bands {
    for edges in unsettled { band.drop(edges) }
  }
}

// Returns the speed of each hop, or none where the hum in these bands can't be followed.
fn follow(bands: [Heard], tuning: [F64], seconds_per_hop: F64) -> List<F64?> {
  var timings = pool_timings(bands, tuning, is_tuned: true)

  // The smoother has to know of the claps, or it would take one for a rough patch.
  allow_for_claps(edit timings, bands)
  min_weight = (seconds_per_hop / max_timing_error).powi(2) / F64(overlap)
  followed = followed_speeds(timings, min_weight)

  // A crossfade only shows once there are speeds, as a lurch in them. By then the smoother has
  // spread that lurch into the speeds beside it, so they're worked out again without its timings.
  found = crossfades(bands, followed)
  if found.is_empty() { return followed }
  for hops in found { cut_out(edit timings, hops) }
  followed_speeds(timings, min_weight)
}

fn drop_mistuned(edit followed: [F64?], tuning: [F64]) {
  for hop, edit speed in followed {
    if speed is some(found) and (found - tuning[hop]).abs() > max_mistuning { speed = none }
  }
}
