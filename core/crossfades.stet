// Finds where two takes were crossfaded.
//
// The hum slides from one point of its cycle to another, just as if the tape had lurched. But a
// real lurch leaves the hum's level alone, while two hums that are out of step partly cancel. So a
// lurch is taken for a crossfade if the level changes with it.

import math
import parallel
import ./bands { hops_per_second, overlap }
import ./evidence { Heard, Tone }
import ./runs { Run, runs }
import ./smoothing { Timing }
import ./statistics { around, mean, quantile }

// A lurch is sought within each of these numbers of hops of its middle, and compared with twice as
// many on each side. It has to move the speed by this much.
const reaches = [2, 3, 5, 8, 12, 18, 27]
const min_lurch = 0.0015

// It has to be this many times what's usual within `usual_reach`. A bad tape's own lurches are
// often as large, so a plain one needs less evidence.
const min_excess = 1.5
const plain_excess = 6.0
const usual_reach = 6 * hops_per_second

// The hum has to be followed within this many hops on each side.
const take_reach = 2 * hops_per_second

// The level in a lurch is compared with that of this many hops on each side. Even with no noise,
// it's only trusted to this share of itself.
const flank = 15
const min_error = 0.01

// Evidence is a sum of squared standard errors. Each band's noise may give `chance` of it.
const chance = 4.0
const min_evidence = 12.0

// Two hums can't add up to this many times the louder's level, so that takes another sound.
const max_rise = 1.8

// Returns the hops of each crossfade, given the speeds that were `followed` through it.
pub fn crossfades(bands: [Heard], followed: [F64?]) -> List<Run> {
  leads = leads_of(followed)
  lurches =
    parallel.map(reaches[..], reach => lurches_in(leads, followed, reach)).flat_map(found => found)

  // One lurch shows at several reaches, and has a lesser one on each side.
  var is_explained = List.filled(followed.size, false), found = List<Run>()
  for lurch in lurches.sorted_by(lurch => -lurch.size * F64(lurch.reach).sqrt()) {
    if is_explained[lurch.middle] or not lurch.is_between_takes(followed) { continue }
    changes = bands.filter_map(band => change_in(band, lurch))
    is_uneven = changes.any(change => changes.any(other => change.sags_beyond(other)))
    if not (is_uneven or lurch.is_plain) { continue }

    is_explained[lurch.middle - 3 * lurch.reach..lurch.middle + 3 * lurch.reach].fill(true)
    if is_uneven or math.sum_of(changes, change => change.evidence) > min_evidence {
      found.push(lurch.hops())
    }
  }

  found
}

// Drops the timings in a crossfade's hops, after which the hum starts afresh.
pub fn cut_out(edit timings: [Timing], hops: Run) {
  for edit timing in timings[hops.start..hops.end] { timing.weight = 0.0 }
  timings[hops.end - 1].is_restart = true
}

// Returns the hops that the tape has gained by each edge. In a gap, its speed changes evenly.
fn leads_of(followed: [F64?]) -> List<F64> {
  var speeds = followed.map(speed => speed else 1.0)
  for gap in runs(followed.map(speed => speed is none)) {
    before = if gap.start > 0 { followed[gap.start - 1] } else { none }
    after = if gap.end < followed.size { followed[gap.end] } else { none }
    (from, to) = (before else after else 1.0, after else before else 1.0)
    for hop in gap.start..gap.end {
      speeds[hop] = from + (to - from) * F64(hop + 1 - gap.start) / F64(gap.end + 1 - gap.start)
    }
  }

  var leads: List<F64> = [0.0]
  for hop, speed in speeds { leads.push(leads[hop] + speed - 1.0) }
  leads
}

// Within `reach` of the edge at its `middle`, the speed differs by `size` from that beside it.
data Lurch { middle: Size, reach: Size, size: F64, is_plain: Bool }

// A crossfade is quickest in its middle, so it lasts longer than its lurch.
fn Lurch.hops(self) -> Run {
  half = @reach * 3 / 2 + 3
  Run { start: @middle - half, end: @middle + half }
}

// Where the hum just starts or stops, its level changes too.
fn Lurch.is_between_takes(self, followed: [F64?]) -> Bool {
  followed[..@hops().start].last_items(take_reach).any(speed => speed is not none)
    and followed[@hops().end..].first_items(take_reach).any(speed => speed is not none)
}

fn lurches_in(leads: [F64], followed: [F64?], reach: Size) -> List<Lurch> {
  outer = 3 * reach
  sizes = List.filled_by(leads.size, edge => {
    if not (outer <= edge < leads.size - outer) { return 0.0 }
    within = leads[edge + reach] - leads[edge - reach]
    beside = leads[edge + outer] - leads[edge - outer] - within
    (within / F64(2 * reach) - beside / F64(4 * reach)).abs()
  })

  var found = List<Lurch>()
  for middle, size in sizes {
    if size <= min_lurch or around(sizes, middle, reach).any(other => other > size) { continue }
    var nearby = List<F64>()
    end = min(middle + usual_reach, followed.size - outer)
    for hop in max(middle - usual_reach, outer)..end by overlap {
      if followed[hop] is not none { nearby.push(sizes[hop]) }
    }

    if nearby.is_empty() { continue }
    usual = quantile(nearby, 0.5)
    if size > min_excess * usual {
      found.push(Lurch { middle, reach, size, is_plain: size > plain_excess * usual })
    }
  }

  found
}

// What a lurch does to one band's level. There's `evidence` that the level isn't the same before,
// in and after it. In it, the level's log is `sag` below that on both sides, give or take `error`.
data Change { harmonic: Size, evidence: F64, sag: F64, error: F64 }

// Poor contact with the tape makes all harmonics sag alike. A crossfade shifts each by another
// share of its cycle, so they sag unevenly.
fn Change.sags_beyond(self, other: Change) -> Bool {
  @harmonic != other.harmonic
    and other.sag > 4.0 * other.error
    and @sag > 1.5 * other.sag + 3.0 * (@error + other.error)
}

// Returns none if the band has no hum beside the lurch, or another sound in it.
fn change_in(band: Heard, lurch: Lurch) -> Change? {
  (tones, hops, inner) = (band.tones, lurch.hops(), lurch.reach * 2 / 3)
  before = tones[..hops.start].last_items(flank).filter(tone => tone.weight > 0.0)
  after = tones[hops.end..].first_items(flank).filter(tone => tone.weight > 0.0)
  sides = [before, after].filter(side => side.size >= 2 * overlap)
  if sides.is_empty() { return none }

  noise = mean(sides.flat_map(side => side.map(tone => 1.0 / tone.weight)))
  var levels = sides.map(side => Level.of(side, noise)).sorted_by(level => level.log)
  (low, high) = (levels[0].log, levels[levels.size - 1].log)
  if tones[hops.start..hops.end].any(tone => tone.level > high + max_rise.ln()) { return none }

  within = Level.of(tones[lurch.middle - inner..lurch.middle + inner + 1], noise)
  levels.push(within)
  shared = math.sum_of(levels, level => level.log / level.variance)
    / math.sum_of(levels, level => 1.0 / level.variance)
  misfit = math.sum_of(levels, level => (level.log - shared).powi(2) / level.variance)
  Change {
    harmonic: band.harmonic,
    evidence: max(misfit - chance, 0.0),
    sag: low - within.log,
    error: within.variance.sqrt(),
  }
}

// The log of a band's amplitude over some edges.
data Level { log: F64, variance: F64 }

// `noise` is the variance of one tone's level.
fn Level.of(tones: [Tone], noise: F64) -> Level {
  Level {
    log: mean(tones.map(tone => tone.level)),
    variance: noise * F64(overlap) / F64(max(tones.size, overlap)) + min_error.powi(2),
  }
}
