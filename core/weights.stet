// Judges how far each phasor of a band can be trusted to hold only hum, the player's and the
// tape's.
//
// The two hums beat, so the band's level isn't steady even where there's nothing else. But singing
// is louder than they ever are, or moves more quickly.

import ./bands { Band, Phasor, is_inner }
import ./floors { floor_block_size, lasting_floors }
import ./runs { runs }
import ./shakes { calm_weight, shakes_of }
import ./statistics { largest_around }

// A band holds a loud sound wherever it's over this many times its floor, or within two hops of
// that.
const max_swell = 3.0
const swell_reach = 2

// Shakes count against a phasor once they're over this many times their floor.
const max_shake = 30.0

// A floor is found from this share of the time, since a singer's breaths may leave no more clear.
const breath_share = 0.02

// A guess at the player's hum may miss this share of it. With no hiss, that would pass for singing.
const missed_share = 0.03

// Each weight is from 0 to 1. `calm` are the weights that don't depend on the band's level.
pub type Weighed {
  pub readonly band: Band,
  pub readonly weights: List<F64>,
  pub readonly calm: List<F64>,
}

pub fn Weighed.new(take band: Band) -> Weighed {
  shakes = shakes_of(band.phasors)
  floors = lasting_floors(shakes, breath_share)
  calm = List.filled_by(shakes.size, edge => {
    calm_weight(shakes[edge], max_shake * floors[edge / floor_block_size], band.phasors[edge])
  })

  // Where the two hums cancel, the floor is so low that the rest of their beat seems loud. But a
  // note shakes the band as it starts or stops, and a beat never does.
  var weights = where_quiet(calm, band.phasors.map(phasor => phasor.amplitude()))
  is_loud =
    List.filled_by(weights.size, edge => weights[edge] == 0.0 and is_inner(edge, weights.size))
  for loud in runs(is_loud) {
    if calm[loud.start..loud.end].all(weight => weight == 1.0) {
      weights[loud.start..loud.end].fill(1.0)
    }
  }

  Weighed { band, weights, calm }
}

// Weighs the band again, given a guess at the player's hum. Without that, it should hold only hiss,
// or a tone that keeps its amplitude.
pub fn Weighed.without(self, hum: [Phasor]) -> Weighed {
  rest = List.filled_by(hum.size, edge => {
    (@band.phasors[edge] - hum[edge]).amplitude() + missed_share * hum[edge].amplitude()
  })

  Weighed { ..self, weights: where_quiet(@calm, rest) }
}

pub fn Weighed.ignore(edit self, start: Size, end: Size) { @weights[start..end].fill(0.0) }

// Keeps the weights of the edges that are free of loud sounds.
fn where_quiet(weights: [F64], amplitudes: [F64]) -> List<F64> {
  peaks = List.filled_by(amplitudes.size, edge => largest_around(amplitudes, edge, swell_reach))
  floors = lasting_floors(peaks, breath_share)
  List.filled_by(peaks.size, edge => {
    is_quiet = peaks[edge] <= max_swell * floors[edge / floor_block_size]
    if is_quiet and is_inner(edge, peaks.size) { weights[edge] } else { 0.0 }
  })
}
