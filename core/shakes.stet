// Measures how quickly a band moves. Singing shakes it, and a still tone or a slow beat hardly
// does.

import ./bands { Phasor, is_inner }
import ./statistics { around, mean }

// Shakes are measured within this many hops.
const shake_reach = 3

// Even with no hiss, a still tone shakes its band by this share of its power.
const own_shake = 1e-8

// Returns the mean square of the band's second differences around each edge.
pub fn shakes_of(phasors: [Phasor]) -> List<F64> {
  bends = List.filled_by(phasors.size, edge => {
    if not is_inner(edge, phasors.size) { return 0.0 }
    (phasors[edge - 1] - phasors[edge] * 2.0 + phasors[edge + 1]).power()
  })

  List.filled_by(bends.size, edge => mean(around(bends, edge, shake_reach)))
}

// Returns a weight from 0 to 1, which falls once a shake is more than the `hiss` and a still `tone`
// can explain.
pub fn calm_weight(shake: F64, hiss: F64, tone: Phasor) -> F64 {
  allowed = hiss + own_shake * tone.power()
  if shake > allowed { (allowed / shake).powi(2) } else { 1.0 }
}
