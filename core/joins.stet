// Finds the joins in a tape, where recording stopped and started again.
//
// The hum comes back at another point of its cycle, so its lead jumps. A tape that's jerked gains
// or loses time too, but not all at once. So we fit steps of several widths, and see which is best.

import math
import ./smoothing { Estimate, Timing, likeliest_wobble, misses, smooth, smooth_by_passage }

// Joins make the tape seem to waver more, which hides the slighter ones until the others are cut.
const max_rounds = 3

// A join is judged by the tape within this many hops of it.
const reach = 30

// The bands blur a jump into a step that's this many hops wide. The tape's own steps are wider.
const join_width = 0.85
const jerk_widths = [1.4, 2.2, 3.5]

// Each of these is a drop in surprise. A hop is looked at if a jump there would give `min_hint`.
// It's a join if a sharp step gives `min_evidence`, and no wide one gives `jerk_margin` more.
const min_hint = 9.0
const min_evidence = 25.0
const jerk_margin = 6.0

// A step of less than this many hops, which is 0.1 ms, moves the pitch by under 0.3%.
const min_size = 0.005

// Under another sound a step's shape can't be seen, so there less will do, and less again for a
// step that would be a plain lurch.
const min_hidden_hint = 1.5
const min_hidden_evidence = 9.0
const min_lurch_evidence = 2.0
const lurch_size = 0.025

// Makes the timings restart at each join, and returns their smoothed speeds.
pub fn smooth_between_joins(edit timings: [Timing]) -> List<Estimate> {
  // Joins are sought with one wobble for the whole run, since a local one would explain them away.
  var wobble = likeliest_wobble(timings)
  for _ in 0..max_rounds {
    var has_cut = false
    for hop in suspects(timings, smooth(timings, List.filled(timings.size, wobble))) {
      start = max(hop - reach, 0)
      if is_join(timings[start..min(hop + 2 + reach, timings.size)], hop - start) {
        cut(edit timings, hop)
        has_cut = true
      }
    }

    if not has_cut { break }
    wobble = likeliest_wobble(timings)
  }

  smooth_by_passage(timings, wobble)
}

// Returns the hops where a jump would explain more than it would beside them, the likeliest first.
fn suspects(timings: [Timing], estimates: [Estimate]) -> List<Size> {
  var found = List<Size>()
  for hop, estimate in estimates {
    hint = if is_hidden(timings, hop) { min_hidden_hint } else { min_hint }
    if estimate.jump > hint
        and estimates[max(hop - 2, 0)..hop].all(other => other.jump < estimate.jump)
        and estimates[hop..].first_items(3).all(other => other.jump <= estimate.jump) {
      found.push(hop)
    }
  }

  found.sorted_by(hop => -estimates[hop].jump)
}

fn is_hidden(timings: [Timing], hop: Size) -> Bool {
  timings[hop].is_disturbed or timings[hop + 1].is_disturbed
}

// Drops the timings that hear both sides of a join in this hop.
fn cut(edit timings: [Timing], hop: Size) {
  for edit timing in timings[max(hop - 1, 0)..min(hop + 3, timings.size)] { timing.weight = 0.0 }
  timings[hop + 1].is_restart = true
}

fn is_join(timings: [Timing], hop: Size) -> Bool {
  var beside = copy timings
  cut(edit beside, hop)
  if beside.all(timing => timing.weight == 0.0) { return false }
  wobble = likeliest_wobble(beside)
  excerpt = Excerpt { timings, wobble, misses: misses(timings, wobble) }

  if is_hidden(timings, hop) {
    step = excerpt.fit(edge => if edge > hop { 1.0 } else { 0.0 })
    if step.size > min_size and step.evidence > min_hidden_evidence { return true }
    if step.size > lurch_size and step.evidence > min_lurch_evidence { return true }
  }

  sharp = excerpt.best_step(hop, join_width)
  sharp.size > min_size and sharp.evidence > min_evidence and jerk_widths.all(width => {
    excerpt.best_step(hop, width).evidence < sharp.evidence + jerk_margin
  })
}

// The timings around a suspect, with the wobble of the tape beside it.
type Excerpt { timings: [Timing], wobble: F64, misses: List<F64> }

// A step in the lead, of `size` hops either way. It lowers the surprise by `evidence`.
data Step { size: F64 = 0.0, evidence: F64 = 0.0 }

// Tries a step at each quarter of a hop, in and around this one.
fn Excerpt.best_step(self, hop: Size, width: F64) -> Step {
  var best = Step {}
  for quarter in -2..=6 {
    middle = F64(hop) + F64(quarter) / 4.0

    // This is close to a normal distribution's curve, with `width` as its standard deviation.
    step = @fit(edge => 0.5 * (0.85 * (F64(edge) - middle) / width).tanh())
    if step.evidence > best.evidence { best = step }
  }

  best
}

// Finds how much of a shape is in the leads, by least squares.
fn Excerpt.fit(self, shape: fn(Size) -> F64) -> Step {
  shaped = List.filled_by(@timings.size, edge => Timing { ..@timings[edge], lead: shape(edge) })
  shape_misses = misses(shaped, @wobble)
  (shared, power) = (math.dot(shape_misses, @misses), math.dot(shape_misses, shape_misses))
  if power == 0.0 { return Step {} }
  Step { size: (shared / power).abs(), evidence: shared * shared / power }
}
