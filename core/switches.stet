// Notices where the player's hum starts, stops or changes, as when a charger is unplugged.
//
// A circle is fitted to many seconds of sound, and passes over what doesn't suit it. So it could
// carry the hum on through a gap, where subtracting it would add a tone. But a switch moves several
// harmonics at once, and those that are clear can speak for those that singing covers.

import ./bands { Phasor }
import ./circles { Circle }
import ./drift { piece_size, window_size }
import ./runs { Run }
import ./weights { Weighed }

// A center has jumped if it moves by this share of itself from one piece to the next, beyond
// chance.
const min_jump = 0.2

// A tone is left over if it holds still for this many hops, with this share of the power, and has
// this many times the amplitude that's usual.
const moment_size = 10
const min_still_share = 0.9
const min_rise = 2.5

// Such a tone may reach this many hops further, since its start and its end shake the band.
const blurred_hops = 2 * moment_size

// Returns the runs of pieces between the switches in one channel, given each band's circles.
pub fn between_switches(bands: [List<Circle?>]) -> List<Run> {
  jumps = List.filled_by(bands[0].size, piece => {
    if piece == 0 {
      0
    } else {
      bands.count(found => has_jumped(found[piece - 1], found[piece]))
    }
  })

  var spans = List<Run>(), start = 0
  for piece, jumped in jumps {
    is_sharpest = jumps[piece..].first_items(window_size).all(later => later <= jumped)
    if jumped > 1 and is_sharpest and piece >= start + window_size - 1 {
      spans.push(Run { start, end: piece })
      start = piece
    }
  }

  spans.push(Run { start, end: jumps.size })
  spans
}

fn has_jumped(before: Circle?, after: Circle?) -> Bool {
  (from, to) = (before else return false, after else return false)
  larger = max(from.center.amplitude(), to.center.amplitude())
  (to.center - from.center).amplitude() > min_jump * larger + 3.0 * (from.error + to.error)
}

// Returns whether, in any moment of each piece, a still tone is left over once `hum` has been
// subtracted. That may be a gap or a burst which was too brief to be measured, if it's no louder
// than `loudest`. `radii` are the amplitudes that are usually left.
pub fn broken_pieces(weighed: Weighed, hum: [Phasor], radii: [F64], loudest: F64) -> List<Bool> {
  var is_broken = List.filled(radii.size, false)
  for start in 0..hum.size by moment_size {
    var weight = 0.0, total = Phasor {}, power = 0.0
    for edge in start..min(start + moment_size, hum.size) {
      (rest, calm) = (weighed.band.phasors[edge] - hum[edge], weighed.calm[edge])
      weight += calm
      total += rest * calm
      power += rest.power() * calm
    }

    if 2.0 * weight < F64(moment_size) { continue }
    (piece, mean) = (start / piece_size, total / weight)
    is_still = mean.power() > min_still_share * power / weight
    if is_still and min_rise * radii[piece] < mean.amplitude() <= loudest {
      (first, last) =
        (max(start - blurred_hops, 0), min(start + moment_size + blurred_hops, hum.size) - 1)
      is_broken[first / piece_size..last / piece_size + 1].fill(true)
    }
  }

  is_broken
}
