// Finds a tone that holds still, in a band that it may share with one that doesn't.
//
// The moving tone keeps its amplitude, so the band's phasor runs along a circle, and the still tone
// is that circle's center. An average would miss it, since the hum of a wavering tape may only rock
// to and fro on one side. With no moving tone, the circle shrinks to a spot of hiss.
//
// Along a circle, a phasor's power is a linear function of the phasor. This fits that function by
// least squares, as Kåsa did.

import ./bands { Phasor }
import ./clarity { overlap }

// A circle isn't fitted to fewer independent values than this.
const min_values = 6.0

// Hum is never quite constant. So even with no hiss, a phasor is only trusted to this share of its
// size.
const min_hiss_share = 0.002

// The weighted sums over a piece of a band. Those of several pieces can be added up, and then each
// piece has a radius of its own, since a recorder's automatic gain moves the level of its hum.
pub data Sums {
  weight: F64 = 0.0,
  // The number of independent values, less the one that each radius takes.
  values: F64 = 0.0,
  total: Phasor = Phasor {},
  power: F64 = 0.0,
  // These are of the departures from each piece's own averages. They're the power of the phasor's
  // departure, its square, its product with the power's departure, and the square of that one.
  spread: F64 = 0.0,
  stretch: Phasor = Phasor {},
  pull: Phasor = Phasor {},
  power_spread: F64 = 0.0,
}

pub Sums is vector

// The still tone may be turning slowly, by this much in each hop. A weight is from 0 to 1.
pub fn Sums.of_piece(phasors: [Phasor], weights: [F64], turns_per_hop: F64) -> Sums {
  require phasors.size == weights.size

  step = Phasor.of_turns(-turns_per_hop)
  var sums = Sums {}, back = Phasor { re: 1.0 }
  for at, weight in weights {
    phasor = phasors[at] * back
    power = phasor.dot(phasor)
    sums.weight += weight
    sums.total += phasor * weight
    sums.power += power * weight
    sums.stretch += phasor * phasor * weight
    sums.pull += phasor * (power * weight)
    sums.power_spread += power * power * weight
    back = back * step
  }

  if sums.weight <= F64(overlap) or sums.power == 0.0 { return Sums {} }
  (mean, mean_power) = (sums.total / sums.weight, sums.power / sums.weight)
  Sums {
    ..sums,
    values: sums.weight / F64(overlap) - 1.0,
    spread: sums.power - mean.dot(sums.total),
    stretch: sums.stretch - mean * sums.total,
    pull: sums.pull - sums.total * mean_power,
    power_spread: sums.power_spread - sums.power * mean_power,
  }.with_hiss(min_hiss_share.powi(2) * mean_power)
}

// Returns the sums as they'd be if every phasor were turned back by this much.
pub fn Sums.turned_back(self, turns: F64) -> Sums {
  back = Phasor.of_turns(-turns)
  Sums { ..self, total: @total * back, stretch: @stretch * back * back, pull: @pull * back }
}

// Returns the sums as they'd be with more hiss, or less, of this variance in each part of a phasor.
fn Sums.with_hiss(self, variance: F64) -> Sums {
  Sums {
    ..self,
    power: @power + 2.0 * variance * @weight,
    spread: @spread + 2.0 * variance * @weight,
    pull: @pull + @total * (2.0 * variance),
    power_spread: @power_spread + 4.0 * variance * (@power + variance * @weight),
  }
}

fn Sums.center(self) -> Phasor {
  (@pull * @spread - @stretch * @pull.mirrored()) / (@spread * @spread - @stretch.dot(@stretch))
}

// Returns the variance that's left in the power, around the best circle. Its log is the surprise of
// each value, less a constant. Returns none if there's too little to go on.
pub fn Sums.misfit(self) -> F64? {
  if @values < min_values { return none }
  (@power_spread - 2.0 * @center().dot(@pull)) / @weight
}

fn Sums.radius(self, center: Phasor) -> F64 {
  ((@power - 2.0 * center.dot(@total)) / @weight + center.dot(center)).sqrt()
}

// `error` is the center's standard error. `blur` is the variance of the noise across the circle, as
// a share of that of the arc's own bend. Over about 1, it can't be told from a straight line.
pub data Circle { center: Phasor, radius: F64, error: F64, blur: F64 }

pub fn Sums.circle(self) -> Circle? {
  misfit = try @misfit()
  narrowest = (@spread - @stretch.amplitude()) / 2.0 / @weight
  blur = misfit / (4.0 * @radius(@center()).powi(2) * narrowest)

  // Noise draws the center toward a short arc, so it's taken back out.
  center = @with_hiss(-narrowest * blur / (1.0 + blur)).center()
  error = (1.0 + blur) * (misfit / (4.0 * narrowest * (@values - 2.0))).sqrt()
  Circle { center, radius: @radius(center), error, blur }
}
