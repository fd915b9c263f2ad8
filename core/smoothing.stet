// Turns measured timings into speeds, and smooths them as much as their noise calls for.
//
// The true speed's bends (its second differences) are taken to be random, with a variance that we
// call the wobble. Of a range of wobbles, we use the one that best explains the measurements. So a
// wavering tape is followed closely, and a steady one isn't given the noise as wobble. This is a
// smoothing spline tuned by marginal likelihood. It's worked out as Durbin and Koopman's Kalman
// smoother, which can pass over edges where nothing was heard, and says how sure it is.

import math

// The wobbles to try, as shares of the timings' variance. The least passes about 0.2 Hz, and the
// most leaves the speeds almost as they are.
const least_wobble = 1e-10
const wobble_ratio = 4.0
const most_wobble = 20.0

// Flutter is no smaller where the timings are surer, so the wobbles always reach this one too.
// Without it, each swing of a clean tape's flutter would be so surprising as to pass for a join.
const flutter_wobble = 1e-5

// Each rise in wobble has to lower the surprise by this much. Without that, a short run of noisy
// measurements is too often explained as wobble by chance.
const cost_of_rise = 1.0

// The wobble may change after each block of this many timings, if that lowers the surprise by this
// much. A lower cost lets other sounds pass for rough patches, and a higher one misses slight ones.
const wobble_block_size = 10
const cost_of_change = 25.0

// As a disturbance dies away, the lead swings back as if the tape had lurched. So for this many
// hops, the timings have only this share of their weight in finding rough patches.
const settling_time = 8
const settling_share = 0.1

// Other sounds can make a whole tape seem to waver. So its wobble is at most this many times the
// one that's found when they're discounted.
const max_wobble_excess = 16.0

// With a much smaller variance than this, the equations would lose their precision.
const min_variance = 1e-10

// What the hum says at one edge of a hop.
pub data Timing {
  // How many hops the tape has gained, by running faster than its true speed.
  lead: F64,
  // This is 1 over the lead's variance, or 0 if nothing was heard.
  weight: F64,
  // The hum came back at another point of its cycle, so earlier leads say nothing of this one.
  is_restart: Bool = false,
  // Another sound has spoiled most of what the bands would have said.
  is_disturbed: Bool = false,
  // The share of the weight that's left if what seemed to be a clap here was one.
  share_under_clap: F64 = 1.0,
}

// What's known of one hop. `error` is the speed's standard error. `jump` is how much it would lower
// the surprise if the lead could jump in this hop. In a rough patch, `clap_sway` is how far a clap
// may have moved the speed.
pub data Estimate { speed: F64, error: F64, jump: F64, clap_sway: F64 = 0.0 }

fn wobbles_to_try(timings: [Timing]) -> List<F64> {
  heard = timings.count(timing => timing.weight > 0.0)
  variance = F64(heard) / math.sum_of(timings, timing => timing.weight) + min_variance
  var wobble = least_wobble * variance, wobbles: List<F64> = [wobble]
  while wobble < max(most_wobble * variance, flutter_wobble) {
    wobble *= wobble_ratio
    wobbles.push(wobble)
  }

  wobbles
}

pub fn likeliest_wobble(timings: [Timing]) -> F64 {
  wobbles = wobbles_to_try(timings)
  var best = wobbles[0], least_surprise = F64.infinity(), best_rises = 0
  for rises, wobble in wobbles {
    found = surprise(timings, wobble)
    if found + cost_of_rise * F64(rises - best_rises) < least_surprise {
      (best, least_surprise, best_rises) = (wobble, found, rises)
    }
  }

  // The rises are coarse, so the best one may have overshot.
  if best_rises > 0 and surprise(timings, best / 2.0) < least_surprise { best / 2.0 } else { best }
}

// Returns an estimate for each hop, with the wobble of its own passage of the tape.
pub fn smooth_by_passage(timings: [Timing], overall: F64) -> List<Estimate> {
  wobbles = local_wobbles(timings, overall)
  var estimates = smooth(timings, wobbles)
  if wobbles.all(wobble => wobble <= overall) { return estimates }

  // A rough patch is followed so closely that a clap in it is followed too.
  wary = timings.map(timing => Timing { ..timing, weight: timing.share_under_clap * timing.weight })
  for hop, other in smooth(wary, wobbles) {
    edit estimate = estimates[hop]
    if wobbles[hop] > overall { estimate.clap_sway = (estimate.speed - other.speed).abs() }
  }

  estimates
}

// Returns a wobble for each timing. A tape can be steady for minutes and then creased for a second,
// and no one wobble suits both. If the tape is all alike, it keeps the `overall` one.
fn local_wobbles(timings: [Timing], overall: F64) -> List<F64> {
  passages = likeliest_passages(discount_disturbed(timings))
  if passages.size == 1 {
    return List.filled(timings.size, min(overall, max_wobble_excess * passages[0].wobble))
  }

  var wobbles = List.filled(timings.size, 0.0)
  for passage in passages {
    // A rough patch swells and dies away, so it's wider than the part that stands out.
    (start, end) = (
      max(passage.start - wobble_block_size, 0),
      min(passage.end + wobble_block_size, timings.size),
    )
    for edit wobble in wobbles[start..end] { wobble = max(wobble, passage.wobble) }
  }

  wobbles
}

fn discount_disturbed(timings: [Timing]) -> List<Timing> {
  List.filled_by(timings.size, at => {
    is_settling = timings[max(at - settling_time, 0)..at + 1].any(timing => timing.is_disturbed)
    share = min(timings[at].share_under_clap, if is_settling { settling_share } else { 1.0 })
    Timing { ..timings[at], weight: share * timings[at].weight }
  })
}

// The timings from `start` up to `end`. The cost is that of explaining them and all before them.
data Passage { wobble: F64, start: Size = 0, end: Size = 0, cost: F64 = 0.0 }

// Cuts the timings into the passages that best explain them, by Viterbi's algorithm, and returns
// those from last to first.
fn likeliest_passages(timings: [Timing]) -> List<Passage> {
  var latest = wobbles_to_try(timings).map(wobble => Passage { wobble })
  var filters = latest.map(passage => Filter(timings, passage.wobble))
  var best = latest[0], best_before = List<Passage>()
  for block in timings.chunks(wobble_block_size) {
    best_before.push(best)
    for at, edit passage in latest {
      if best.cost + cost_of_change < passage.cost {
        (passage.start, passage.cost) = (best.end, best.cost + cost_of_change)
      }

      passage.end += block.size
      passage.cost += filters[at].surprise(block)
    }

    best = latest.min_by(passage => passage.cost) else panic("there are wobbles to try")
  }

  var passages: List<Passage> = [best]
  while best.start > 0 {
    best = best_before[best.start / wobble_block_size]
    passages.push(best)
  }

  passages
}

fn surprise(timings: [Timing], wobble: F64) -> F64 {
  var filter = Filter(timings, wobble)
  filter.surprise(timings)
}

// This is -2 times the log of the next timings' likelihood, less a constant.
fn Filter.surprise(edit self, timings: [Timing]) -> F64 {
  var total = 0.0
  for timing in timings {
    step = @advance(timing)
    if step.weight > 0.0 {
      total += step.miss * step.miss * step.weight - step.weight.ln()
    }
  }

  total
}

// Returns how far each lead is from what the earlier ones predict, in standard errors.
pub fn misses(timings: [Timing], wobble: F64) -> List<F64> {
  steps(timings, List.filled(timings.size, wobble)).map(step => step.miss * step.weight.sqrt())
}

// Returns an estimate for each hop between two of the timings, each of which has its own wobble.
pub fn smooth(timings: [Timing], wobbles: [F64]) -> List<Estimate> {
  require not timings.is_empty(), wobbles.size == timings.size

  claim result.size == timings.size - 1

  // `pull` is the way in which the later timings would move the motion, and `firmness` is how much
  // they know of it.
  var pull = Motion {}, firmness = Matrix {}
  var estimates = List.filled(timings.size - 1, Estimate { speed: 1.0, error: 0.0, jump: 0.0 })
  for at, step in reverse steps(timings, wobbles) {
    jump = if firmness.lead.lead > 0.0 { pull.lead * pull.lead / firmness.lead.lead } else { 0.0 }
    (pull, firmness) = (pull.backward(), firmness.backward())
    shared = firmness.times(step.gain)
    pull.lead += step.miss * step.weight - step.gain.dot(pull)
    firmness.lead -= shared
    firmness.lead.lead += step.gain.dot(shared) - shared.lead + step.weight
    firmness = firmness.mirrored()

    variance = step.speed_spread.speed - step.speed_spread.dot(firmness.times(step.speed_spread))
    if at < estimates.size {
      estimates[at] = Estimate {
        speed: 1.0 + step.speed + step.speed_spread.dot(pull),
        error: max(variance, 0.0).sqrt(),
        jump,
      }
    }

    if timings[at].is_restart {
      pull.lead = 0.0
      firmness = Matrix { ..firmness, lead: Motion {} }.mirrored()
    }
  }

  estimates
}

fn steps(timings: [Timing], wobbles: [F64]) -> List<Step> {
  var filter = Filter(timings, wobbles[0]), found = List<Step>()
  for at, timing in timings {
    filter.wobble = wobbles[at]
    found.push(filter.advance(timing))
  }

  found
}

// What the filter did at one edge. It missed the lead by `miss`, whose variance is 1 over `weight`,
// and moved the motion by `gain` times that. The speed and its covariances are from before then.
data Step { miss: F64, weight: F64, gain: Motion, speed: F64, speed_spread: Motion }

// The motion that the timings so far predict, and its covariances.
type Filter { wobble: F64, motion: Motion, spread: Matrix }

const unknown_lead = Motion { lead: 1.0 }

fn Filter.new(timings: [Timing], wobble: F64) -> Filter {
  Filter {
    wobble,
    motion: Motion { lead: timings[0].lead },
    spread: Matrix {
      lead: unknown_lead,
      speed: Motion { speed: 1.0 },
      slope: Motion { slope: 1e-3 },
    },
  }
}

inline fn Filter.advance(edit self, timing: Timing) -> Step {
  (@motion, @spread) = (@motion.forward(), @spread.forward())
  @spread.slope.slope += @wobble
  if timing.is_restart {
    @motion.lead = timing.lead
    @spread = Matrix { ..@spread, lead: unknown_lead }.mirrored()
  }

  with_lead = @spread.lead
  weight = timing.weight / (1.0 + timing.weight * (with_lead.lead + min_variance))
  step = Step {
    miss: timing.lead - @motion.lead,
    weight,
    gain: with_lead * weight,
    speed: @motion.speed,
    speed_spread: @spread.speed,
  }

  @motion += step.gain * step.miss
  @spread.lead -= with_lead * step.gain.lead
  @spread.speed -= with_lead * step.gain.speed
  @spread.slope -= with_lead * step.gain.slope
  step
}

// The lead at an edge, how much it gains in the next hop, and how much more in the one after.
data Motion { lead: F64 = 0.0, speed: F64 = 0.0, slope: F64 = 0.0 }
Motion is vector

fn Motion.dot(self, other: Motion) -> F64 {
  @lead * other.lead + @speed * other.speed + @slope * other.slope
}

// Moves on by one hop.
fn Motion.forward(self) -> Motion {
  Motion { lead: @lead + @speed, speed: @speed + @slope, slope: @slope }
}

// This is the transpose of `forward`.
fn Motion.backward(self) -> Motion {
  Motion { lead: @lead, speed: @speed + @lead, slope: @slope + @speed }
}

// A symmetric matrix, with a row and a column for each part of a motion.
data Matrix { lead: Motion = Motion {}, speed: Motion = Motion {}, slope: Motion = Motion {} }

fn Matrix.times(self, motion: Motion) -> Motion {
  Motion { lead: @lead.dot(motion), speed: @speed.dot(motion), slope: @slope.dot(motion) }
}

fn Matrix.forward(self) -> Matrix {
  Matrix {
    lead: (@lead + @speed).forward(),
    speed: (@speed + @slope).forward(),
    slope: @slope.forward(),
  }.mirrored()
}

fn Matrix.backward(self) -> Matrix {
  Matrix {
    lead: @lead.backward(),
    speed: (@speed + @lead).backward(),
    slope: (@slope + @speed).backward(),
  }.mirrored()
}

// Copies what's above the diagonal to below it. Rounding would otherwise pull the two halves apart.
fn Matrix.mirrored(self) -> Matrix {
  Matrix {
    lead: @lead,
    speed: Motion { ..@speed, lead: @lead.speed },
    slope: Motion { lead: @lead.slope, speed: @speed.slope, slope: @slope.slope },
  }
}
