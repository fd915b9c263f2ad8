// Follows the slow drift of the mains that the player is plugged into.
//
// All of the player's harmonics drift together. So those that are clear show where the others
// stand, even while singing covers them.

import parallel
import ./bands { Phasor, hops_per_second }
import ./circles { Circle, Sums, Turning }
import ./floors { persistence }
import ./format { max_mains_error }
import ./weights { Weighed }

// The bands are cut into pieces of this many hops. The mains keeps one frequency through each.
pub const piece_size = hops_per_second

// Hum lasts through this many pieces. Those in which it starts and stops may have missed it.
pub const lasting_pieces = persistence / piece_size - 1

// The drift is judged from this many pieces at a time.
pub const window_size = 4

// The offsets that are tried are this many steps to each side of the mains' own frequency.
const steps = 6
const step_size = max_mains_error / F64(steps)

// The surprise of a change of one step, from one piece to the next.
const cost_of_step = 4.0

// A tone that's this close to the drift holds still, since the drift may be that far out.
const leeway = 0.0004

// An offset is smoothed over this many pieces on each side. The stiffness keeps the line level
// where there's only one reading.
const reach = 4
const stiffness = 0.1

// A correction counts for little if its standard error is over the worst, and in full if it's under
// the best.
const worst_error = 2e-4
const best_error = 2e-5

// A tone that's further than this from the mains isn't the player's. That's 0.1%, with room for a
// jump in its phase.
const max_stray = 0.0012

pub type Drift {
  // The turns that the first harmonic would make in a hop, if it didn't drift.
  pub readonly turns_per_hop: F64,
  // How fast the mains ran in each piece, where 0.001 is 0.1% fast.
  offsets: List<F64>,
  // The turns that the first harmonic had gained at the start of each piece.
  leads: List<F64>,
}

fn Drift.of_offsets(turns_per_hop: F64, take offsets: List<F64>) -> Drift {
  var leads = List<F64>(), lead = 0.0
  for offset in offsets {
    leads.push(lead)
    lead += offset * turns_per_hop * F64(piece_size)
  }

  Drift { turns_per_hop, offsets, leads }
}

// Returns the drift that best explains the bands, to within about a step.
pub fn Drift.new(bands: [Weighed], turns_per_hop: F64) -> Drift {
  count = bands[0].weights.size.ceil_div(piece_size)
  surprises = parallel.filled_by(2 * steps + 1, step => {
    steady = Drift.of_offsets(turns_per_hop, List.filled(count, offset_of(step)))
    var surprises = List.filled(count, 0.0)
    for band in bands {
      pieces = steady.pieces(band)
      for at, edit surprise in surprises {
        sums = total(pieces[max(at - window_size / 2, 0)..min(at + window_size / 2 + 1, count)])
        surprise += sums.surprise(step_size / 2.0 / leeway) / F64(window_size)
      }
    }

    surprises
  })

  path = likeliest_path(surprises).map(step => Reading { total: offset_of(step), weight: 1.0 })
  Drift.of_offsets(turns_per_hop, List.filled_by(count, piece => smoothed(path, piece)))
}

fn offset_of(step: Size) -> F64 { step_size * F64(step - steps) }

// Returns a step for each piece, by Viterbi's algorithm.
fn likeliest_path(surprises: [List<F64>]) -> List<Int> {
  var costs = List.filled(surprises.size, 0.0), origins = List<List<Int>>()
  for piece in 0..surprises[0].size {
    before = List.filled_by(costs.size, step => cheapest_origin(costs, step))
    costs = List.filled_by(costs.size, step => {
      cost_from(costs, before[step], step) + surprises[step][piece]
    })

    origins.push(before)
  }

  var step = costs.find_min_by(cost => cost) else panic("there are steps to try")
  var path = List.filled(origins.size, step)
  for piece, before in reverse origins { (path[piece], step) = (step, before[step]) }
  path
}

fn cheapest_origin(costs: [F64], to: Size) -> Int {
  var best = to
  for from in 0..costs.size {
    if cost_from(costs, from, to) < cost_from(costs, best, to) { best = from }
  }

  best
}

fn cost_from(costs: [F64], from: Size, to: Size) -> F64 {
  costs[from] + cost_of_step * F64(to - from).powi(2)
}

// Returns the turns that a harmonic has gained by this edge.
pub fn Drift.turns(self, harmonic: Size, edge: Size) -> F64 {
  piece = edge / piece_size
  F64(harmonic) * (@leads[piece] + @offsets[piece] * @turns_per_hop * F64(edge % piece_size))
}

// Returns the sums of each piece of a band, with the drift taken out.
pub fn Drift.pieces(self, weighed: Weighed) -> List<Sums> {
  (band, weights) = (weighed.band, weighed.weights)
  turns_per_hop = F64(band.harmonic) * @turns_per_hop
  List.filled_by(@offsets.size, piece => {
    (start, end) = (piece * piece_size, min((piece + 1) * piece_size, weights.size))
    turning = Turning { expected: @offsets[piece] * turns_per_hop, leeway: leeway * turns_per_hop }
    Sums.of_piece(band.phasors[start..end], weights[start..end], turning)
      .turned_back(@turns(band.harmonic, start))
  })
}

fn total(pieces: [Sums]) -> Sums {
  var sums = Sums {}
  for piece in pieces { sums += piece }
  sums
}

// Returns the circle of each run of this many pieces, or of them all if there are fewer.
pub fn circles_along(pieces: [Sums], size: Size) -> List<Circle?> {
  List.filled_by(
    max(pieces.size - size, 0) + 1,
    at => total(pieces[at..].first_items(size)).circle(),
  )
}

// An offset, times its weight.
data Reading { total: F64 = 0.0, weight: F64 = 0.0 }
Reading is vector

// Fits a line to the readings nearby, since an average would lag at the recording's ends.
fn smoothed(readings: [Reading], piece: Size) -> F64 {
  var sum = Reading {}, moment = Reading {}, inertia = 0.0
  for at in max(piece - reach, 0)..min(piece + reach + 1, readings.size) {
    distance = F64(at - piece)
    reading = readings[at] * (F64(reach + 1) - distance.abs())
    sum += reading
    moment += reading * distance
    inertia += reading.weight * (distance * distance + stiffness)
  }

  level = sum - moment * (moment.weight / inertia)
  level.total / level.weight
}

// Returns the drift, corrected by how the still tones turn once it has been taken out.
pub fn Drift.refined(self, bands: [Weighed]) -> Drift {
  by_band = parallel.map(bands, band => @slips(band))
  slips = List.filled_by(@offsets.size, piece => {
    var sum = Reading { weight: worst_error.powi(-2) }
    for slips in by_band { sum += slips[piece] }

    // The circles fit best where the drift is right already, and those pieces mustn't hold back the
    // others.
    sum / max(sum.weight * best_error.powi(2), 1.0)
  })

  Drift.of_offsets(@turns_per_hop, List.filled_by(slips.size, piece => {
    (@offsets[piece] + smoothed(slips, piece)).clamp(-max_mains_error, max_mains_error)
  }))
}

// Returns how much faster a band's still tone is than the drift, weighted by 1 over its variance.
fn Drift.slips(self, weighed: Weighed) -> List<Reading> {
  found = circles_along(@pieces(weighed), window_size)
  turns_per_piece = F64(weighed.band.harmonic) * @turns_per_hop * F64(piece_size)
  var slips = List.filled(@offsets.size, Reading {})
  for at in 1..found.size {
    (before, after) = (found[at - 1] else continue, found[at] else continue)
    if not (before.has_center() and after.has_center()) { continue }
    error = max(before.phase_error(), after.phase_error()) / turns_per_piece
    offset = after.center.turns_from(before.center) / turns_per_piece

    // This is the piece between the middles of the two windows.
    slips[at - 1 + window_size / 2] = Reading { total: offset, weight: 1.0 } / error.powi(2)
  }

  slips
}

// Returns whether these phasors of a harmonic keep, on average, within the range of the mains'
// drift.
pub fn stays_at_mains(phasors: [Phasor], turns_per_hop: F64) -> Bool {
  var turning = Phasor {}
  for edge in 1..phasors.size { turning += phasors[edge] * phasors[edge - 1].mirrored() }
  turning.turns_from(Phasor { re: 1.0 }).abs() <= max_stray * turns_per_hop
}
