// Follows a band in which all that's heard holds still, but doesn't keep its level.
//
// The hum of a tape that runs true is within 0.1% of the mains too, and so counts as the player's.
// The two don't drift together, so they beat slowly, and no one still tone accounts for them. With
// nothing else in the band, they're what's left when it's smoothed.

import math { tau }
import ./bands { Phasor, is_inner }
import ./drift { lasting_pieces, piece_size, stays_at_mains }
import ./floors { floor_block_size, lasting_floors }
import ./runs { runs }
import ./shakes { calm_weight, shakes_of }
import ./smoothing { Timing, smooth }
import ./statistics { around, mean }

// The smoothing halves a tone that's this far off. It takes under 2% from one that holds still.
const cutoff = 0.0022

// The power of hiss is at most this many times the floor of its shakes.
const max_hiss = 12.0

// Even with no hiss, smoothing may miss this share of a still tone's power.
const missed_share = 1e-3

// The smoothed band is only used where it leaves under this share of the power that was left
// before, within this many pieces.
const max_share_left = 0.25
const judging_reach = 2

// Smoothing can swing wide beneath a note. So unless this share of the band is clear, it's only
// used where what was found before missed this share of the power.
const min_clear_share = 0.75
const far_off_share = 0.02

// A smoothed band, and whether it's a better account of the hum in each piece.
pub data Beats { phasors: List<Phasor>, is_better: List<Bool> }

// `hum` is what was found so far. The band's harmonic makes `turns_per_hop`, and no hum is louder
// than `loudest`.
pub fn Beats.new(heard: [Phasor], hum: [Phasor], turns_per_hop: F64, loudest: F64) -> Beats {
  shakes = shakes_of(heard)
  hiss = lasting_floors(shakes).map(floor => max_hiss * floor)
  weights = List.filled_by(heard.size, edge => {
    if not is_inner(edge, heard.size) or heard[edge].amplitude() > 2.0 * loudest { return 0.0 }
    calm_weight(shakes[edge], hiss[edge / floor_block_size], hum[edge])
  })

  phasors = smoothed(heard, weights, tau * cutoff * turns_per_hop)
  left = by_piece(weights, edge => (heard[edge] - phasors[edge]).power())
  left_before = by_piece(weights, edge => (heard[edge] - hum[edge]).power())
  powers = by_piece(weights, edge => phasors[edge].power())
  noises = by_piece(weights, edge => hiss[edge / floor_block_size])
  clear_hops = by_piece(weights, _ => 1.0)
  is_still = List.filled_by(left.size, piece => {
    left[piece] <= noises[piece] + missed_share * mean_around(powers, piece)
  })

  var is_better = List.filled(left.size, false)
  for run in runs(is_still) {
    tones = phasors[run.start * piece_size..min(run.end * piece_size, phasors.size)]
    is_lasting = run.end - run.start >= min(lasting_pieces, left.size)
    is_faint = math.sum_of(tones, tone => tone.power()) <= loudest.powi(2) * F64(tones.size)
    is_heard = math.sum(powers[run.start..run.end]) > math.sum(noises[run.start..run.end])
    if not (is_lasting and is_heard and is_faint and stays_at_mains(tones, turns_per_hop)) {
      continue
    }

    for piece in run.start..run.end {
      before = mean_around(left_before, piece)
      is_clear = mean_around(clear_hops, piece) > min_clear_share * F64(piece_size)
      was_far_off = before > mean_around(noises, piece) + far_off_share * mean_around(powers, piece)
      is_better[piece] =
        (is_clear or was_far_off) and mean_around(left, piece) < max_share_left * before
    }
  }

  Beats { phasors, is_better }
}

fn mean_around(values: [F64], piece: Size) -> F64 { mean(around(values, piece, judging_reach)) }

// Returns the weighted sum of a value over each piece.
fn by_piece(weights: [F64], value: fn(Size) -> F64) -> List<F64> {
  var sums = List.filled(weights.size.ceil_div(piece_size), 0.0)
  for edge, weight in weights { sums[edge / piece_size] += weight * value(edge) }
  sums
}

// Halves what turns by this many radians in each hop, and all but stops what's quicker.
fn smoothed(phasors: [Phasor], weights: [F64], radians: F64) -> List<Phasor> {
  power = math.sum_of_pairs(phasors, weights, (phasor, weight) => weight * phasor.power())
  if power == 0.0 { return List.filled(phasors.size, Phasor {}) }

  // The smoother is made for leads of about 1.
  scale = (power / math.sum(weights)).sqrt()
  re = spline(phasors.map(phasor => phasor.re / scale), weights, radians)
  im = spline(phasors.map(phasor => phasor.im / scale), weights, radians)
  List.filled_by(phasors.size, edge => Phasor { re: re[edge], im: im[edge] } * scale)
}

// The tape's smoother does the work, with the values as its leads. It only gives their slopes, but
// the curve has the same weighted sum as they do.
fn spline(values: [F64], weights: [F64], radians: F64) -> List<F64> {
  timings = List.filled_by(values.size, at => Timing { lead: values[at], weight: weights[at] })
  var curve: List<F64> = [0.0]
  for hop, estimate in smooth(timings, List.filled(values.size, radians.powi(6))) {
    curve.push(curve[hop] + estimate.speed - 1.0)
  }

  lift = (math.dot(values, weights) - math.dot(curve, weights)) / math.sum(weights)
  curve.map(value => value + lift)
}
