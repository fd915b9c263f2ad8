// Finds what holds still in each piece of a band, and judges whether that's hum or a sung note.

import ./bands { Band, LowBand, Phasor }
import ./circles { Circle, Sums }
import ./clarity { max_share_of_full_scale }
import ./drift { Drift, circles_along, lasting_pieces, piece_size, window_size }
import ./floors { highest_floors }
import ./runs { Run }

// A long window sees through singing and hiss, and a short one fits between a start and a stop.
const window_sizes = [window_size, 4 * window_size, 12 * window_size]

// A window is needlessly long if it has more than this many independent values, which is about 20
// seconds of them. It could only smear a change.
const max_values = 330.0

// The player has no automatic gain, so a still tone that's further over its floor is a sung note.
const max_rise = 1.3

// What holds still in one piece of a band, once the drift has been taken out.
pub data Still {
  center: Phasor = Phasor {},
  // This is the center if that counts as hum, or else nothing.
  hum: Phasor = Phasor {},
  // The amplitude of what else the piece holds.
  radius: F64 = 0.0,
  is_note: Bool = false,
  doubt: F64 = F64.infinity(),
}

// `spans` are the runs of pieces between switches, which no window may cross.
pub fn stills_of(pieces: [Sums], spans: [Run], low: LowBand) -> List<Still> {
  found = spans.flat_map(span => surest_circles(pieces[span.start..span.end]))
  floors = lasting_sizes(found.map(circle => circle?.center.amplitude() else 0.0))
  clear_floors = lasting_sizes(List.filled_by(found.size, piece => {
    circle = found[piece] else return 0.0
    size = circle.center.amplitude()
    if circle.has_center() and size > low.leak(piece * piece_size) { size } else { 0.0 }
  }))

  List.filled_by(found.size, piece => {
    circle = found[piece] else return Still {}
    is_note = circle.center.amplitude() > max_rise * floors[piece] + 3.0 * circle.error
    is_faint = floors[piece] <= max_share_of_full_scale * low.full_scale
    hum = if clear_floors[piece] > 0.0 and is_faint and not is_note {
      circle.center
    } else {
      Phasor {}
    }

    // A start or a stop is only placed to within a piece.
    beside = found[max(piece - 1, 0)..min(piece + 2, found.size)].filter_map(other => other)
    miss = beside.map(other => (other.center - hum).amplitude()).max() else panic("it has its own")
    Still {
      center: circle.center,
      hum,
      radius: circle.radius,
      is_note,
      doubt: miss + circle.doubt(),
    }
  })
}

// Returns for each piece the largest size that's kept up through some long window around it.
fn lasting_sizes(sizes: [F64]) -> List<F64> {
  highest_floors(sizes.size, lasting_pieces, (first, end) => {
    sizes[first..end].min() else panic("a window has pieces")
  })
}

// Returns a circle for each piece, from the windows around it that fit best. One that spans a start
// or a stop fits badly, so the hum on one side isn't smeared into the other.
pub fn surest_circles(pieces: [Sums]) -> List<Circle?> {
  by_size = window_sizes.map(size => circles_along(pieces, size))
  List.filled_by(pieces.size, piece => {
    var nearby = List<Circle>()
    for at, found in by_size {
      for circle in found[max(piece + 1 - window_sizes[at], 0)..min(piece + 1, found.size)] {
        if circle is some(fitted) and fitted.values <= max_values { nearby.push(fitted) }
      }
    }

    blend(nearby)
  })
}

fn blend(fitted: [Circle]) -> Circle? {
  surest = try fitted.min_by(circle => circle.error)
  var sum = surest * 0.0, total = 0.0
  for circle in fitted {
    weight = (surest.error / circle.error).powi(4)
    sum += circle * weight
    total += weight
  }

  sum / total
}

// The hum moves in a straight line from the middle of one piece to the middle of the next.
pub fn phasors_of(stills: [Phasor], band: Band, drift: Drift) -> List<Phasor> {
  List.filled_by(band.phasors.size, edge => {
    (from, to, way) = between_pieces(edge, stills.size)
    still = stills[from] * (1.0 - way) + stills[to] * way
    still * Phasor.of_turns(drift.turns(band.harmonic, edge))
  })
}

// Returns the pieces whose middles an edge lies between, and how far it is on the way.
pub fn between_pieces(edge: Size, count: Size) -> (Size, Size, F64) {
  since = max(edge - piece_size / 2, 0)
  from = since / piece_size
  (from, min(from + 1, count - 1), F64(since % piece_size) / F64(piece_size))
}
