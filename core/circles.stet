// Finds a tone that holds still, in a band that it may share with one that doesn't.
//
// The moving tone keeps its amplitude, so the band's phasor runs along a circle, and the still tone
// is that circle's center. An average would miss it, since the hum of a wavering tape may only rock
// to and fro on one side. With no moving tone, the circle shrinks to a spot of hiss.
//
// Along a circle, a phasor's power is a linear function of the phasor. This fits that function by
// least squares, as Kåsa did.

import math { tau }
import ./bands { Phasor, overlap }

// A circle isn't fitted to fewer independent values than this.
const min_values = 6.0

// Hum is never quite constant. So even with no hiss, a phasor is only trusted to this share of its
// size.
const min_hiss_share = 0.002

// This power is far below any hum's, and gives digital silence a circle too.
const silence = 1e-70

// A still tone has to be this many standard errors from silence. It also needs this share of the
// moving one, whose circle the band bends a little.
const min_errors = 4.0
const min_share_of_radius = 0.03

// The standard error leaves out that the still tone may have changed by this share of itself. It
// also leaves out that a blurred arc's center is off, by about this share of its radius at a blur
// of 1.
const doubted_share = 0.01
const blur_harm = 0.2

// The weighted sums over a piece of a band. Those of several pieces can be added up, and then each
// piece has a radius of its own, since a recorder's automatic gain moves the level of its hum.
pub data Sums {
  weight: F64 = 0.0,
  // The number of independent values, less the one that each radius takes.
  values: F64 = 0.0,
  total: Phasor = Phasor {},
  power: F64 = 0.0,
  // These are of the departures from each piece's own averages. They're the power of the phasor's
  // departure, its square, its product with the power's departure, and the square of that one.
  spread: F64 = 0.0,
  stretch: Phasor = Phasor {},
  pull: Phasor = Phasor {},
  power_spread: F64 = 0.0,
  // The spread of a tone of amplitude 1 that turns as fast as a still one may.
  still_spread: F64 = 0.0,
}

pub Sums is vector

// How many turns a still tone makes in each hop. It may make `leeway` more or fewer.
pub data Turning { expected: F64, leeway: F64 }

// A weight is from 0 to 1.
pub fn Sums.of_piece(phasors: [Phasor], weights: [F64], turning: Turning) -> Sums {
  require phasors.size == weights.size

  step = Phasor.of_turns(-turning.expected)
  var sums = Sums {}, back = Phasor { re: 1.0 }, hops = 0.0, squared_hops = 0.0
  for at, weight in weights {
    phasor = phasors[at] * back
    power = phasor.power()
    sums.weight += weight
    sums.total += phasor * weight
    sums.power += power * weight
    sums.stretch += phasor * phasor * weight
    sums.pull += phasor * (power * weight)
    sums.power_spread += power * power * weight
    hops += F64(at) * weight
    squared_hops += F64(at * at) * weight
    back = back * step
  }

  if sums.weight <= F64(overlap) { return Sums {} }
  (mean, mean_power) = (sums.total / sums.weight, sums.power / sums.weight)
  swing = (tau * turning.leeway).powi(2) * (squared_hops - hops * hops / sums.weight)
  Sums {
    ..sums,
    values: sums.weight / F64(overlap) - 1.0,
    spread: sums.power - mean.dot(sums.total),
    stretch: sums.stretch - mean * sums.total,
    pull: sums.pull - sums.total * mean_power,
    power_spread: sums.power_spread - sums.power * mean_power,
    still_spread: swing / (1.0 + swing / sums.weight),
  }.with_hiss(min_hiss_share.powi(2) * mean_power + silence)
}

// Returns the sums as they'd be if every phasor were turned back by this much.
pub fn Sums.turned_back(self, turns: F64) -> Sums {
  back = Phasor.of_turns(-turns)
  Sums { ..self, total: @total * back, stretch: @stretch * back * back, pull: @pull * back }
}

// Returns the sums as they'd be with more hiss, or less, of this variance in each part of a phasor.
fn Sums.with_hiss(self, variance: F64) -> Sums {
  Sums {
    ..self,
    power: @power + 2.0 * variance * @weight,
    spread: @spread + 2.0 * variance * @weight,
    pull: @pull + @total * (2.0 * variance),
    power_spread: @power_spread + 4.0 * variance * (@power + variance * @weight),
  }
}

fn Sums.center(self) -> Phasor {
  (@pull * @spread - @stretch * @pull.mirrored()) / (@spread * @spread - @stretch.power())
}

// Returns how badly the best circle fits, as -2 times the log of its likelihood, less a constant.
// A still tone may stray by this share of the leeway, and fit no worse.
pub fn Sums.surprise(self, share: F64) -> F64 {
  stray = share * share * @still_spread * @power / @weight.powi(2)
  misfit = @with_hiss(stray).misfit() else return 0.0
  @values * misfit.ln()
}

// Returns the variance that's left in the power, around the best circle, or none if there's too
// little to go on.
fn Sums.misfit(self) -> F64? {
  if @values < min_values { return none }
  (@power_spread - 2.0 * @center().dot(@pull)) / @weight
}

fn Sums.radius(self, center: Phasor) -> F64 {
  ((@power - 2.0 * center.dot(@total)) / @weight + center.power()).sqrt()
}

// `error` is the center's standard error. `blur` is the variance of the noise across the circle, as
// a share of that of the arc's own bend. Over about 1, it can't be told from a straight line.
pub data Circle { center: Phasor, radius: F64, error: F64, blur: F64, values: F64 }
pub Circle is vector

pub fn Sums.circle(self) -> Circle? {
  misfit = try @misfit()
  narrowest = (@spread - @stretch.amplitude()) / 2.0 / @weight
  squared_radius = @radius(@center()).powi(2)
  noise = misfit / (4.0 * squared_radius)
  if @spread - 2.0 * noise * @weight <= @still_spread * squared_radius { return @spot() }
  blur = noise / narrowest

  // Noise draws the center toward a short arc, so it's taken back out.
  center = @with_hiss(-narrowest * blur / (1.0 + blur)).center()
  error = (1.0 + blur) * (misfit / (4.0 * narrowest * (@values - 2.0))).sqrt()
  Circle { center, radius: @radius(center), error, blur, values: @values }
}

// A tone that creeps round the circle holds still too, so then all that's in the band does.
fn Sums.spot(self) -> Circle {
  center = @total / @weight
  radius = @radius(center)
  Circle { center, radius, error: radius / @values.sqrt(), blur: 0.0, values: @values }
}

// Returns whether there's a still tone, and not just the error in looking for one.
pub fn Circle.has_center(self) -> Bool {
  @center.amplitude() > min_errors * @error + min_share_of_radius * @radius
}

// Returns the standard error of the still tone's phase, in turns.
pub fn Circle.phase_error(self) -> F64 { @error / @center.amplitude() / tau }

// Returns how far the still tone may be from the center.
pub fn Circle.doubt(self) -> F64 {
  2.0 * @error + doubted_share * @center.amplitude() + blur_harm * @radius * @blur.powi(2)
}
