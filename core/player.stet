// Measures the hum of the player that made the transfer, once the caller has said that it hums.
//
// That hum holds still at the harmonics of the player's mains, however the tape runs. The tape's
// own hum may be in the same bands, and so may the singing.

import parallel
import ./bands { Band, LowBand, Phasor, harmonic_count }
import ./beats { Beats }
import ./circles { Circle, Sums }
import ./clarity {
  around, block_size, lasting_floors, max_share_of_full_scale, persistence, variance,
}
import ./dehum { Hum }
import ./drift {
  Drift, Weighed, circles_along, lasting_pieces, piece_size, stays_at_mains, window_size,
}
import ./evidence { Heard, is_inner }
import ./format { Format, Mains }

// A long window sees through singing and hiss, and a short one fits between a start and a stop.
const window_sizes = [window_size, persistence / piece_size]

// What's found in each round shows better where the band holds nothing else.
const rounds = 2

// A band holds singing wherever it's over this many times its floor, or within two hops of there.
const max_swell = 3.0
const swell_reach = 2

// A circle's radius is disturbed where its variance, within three hops, is over this many times its
// floor.
const max_unrest = 30.0
const unrest_reach = 3

// This share of the hum may be left in a band by a round. With no hiss, that would pass for
// singing.
const slack_share = 0.03

// The player has no automatic gain, so a still tone that's further over its floor is a sung note.
const max_rise = 1.3

// What's left of the player's hum pulls the pitch of the tape's toward its own. The tape's has to
// be this many times as loud.
const min_clearance = 5.0

// Subtracting the hum spills under this share of it into other bands. With no hiss, that's heard.
const spilled_share = 0.002

// For each piece of each band, `doubts` has the amplitude of what may be left of the hum.
pub type PlayerHum { pub readonly mains: Mains, pub readonly hum: Hum, doubts: List<List<F64>> }

pub fn PlayerHum.new(samples: [F32], format: Format, mains: Mains) -> PlayerHum {
  claim result.mains == mains and result.hum.channels == format.channels

  low = LowBand(samples, format)
  (bands, drift) = weighed_bands(low, mains)
  shares = parallel.map(bands, band => share_of(band, drift, low.full_scale))
  hum = Hum.of_bands(shares.map(share => share.hum), low, format, mains)
  spill = spilled_share * hum.level()
  PlayerHum { mains, hum, doubts: shares.map(share => share.doubts.map(doubt => doubt + spill)) }
}

// Drops the tones that don't stand well clear of what may be left of this hum. The bands are at the
// player's own harmonics.
pub fn PlayerHum.drop_unseparated(self, edit bands: [Heard]) {
  for at, edit band in bands {
    for edge, edit tone in band.tones {
      if tone.level < (min_clearance * @doubts[at][edge / piece_size]).ln() { tone.drop() }
    }
  }
}

// Returns a copy of the transfer without this hum.
pub fn PlayerHum.removed_from(self, samples: [F32]) -> List<F32> {
  require samples.size % @hum.channels.count == 0

  spec count = @hum.channels.count
  claim result.size == samples.size and every at in 0..samples.size {
    identical(result[at], @hum.taken_from(samples[at], at / count, at % count))
  }

  var rest = copy samples
  @hum.remove_from(edit rest)
  rest
}

fn weighed_bands(low: LowBand, mains: Mains) -> (List<Weighed>, Drift) {
  var bands = parallel.map(
    low.bands(mains, List.filled(low.hop_count, 1.0), harmonic_count),
    band => Weighed { band, weights: quiet_edges(band.phasors.map(phasor => phasor.amplitude())) },
  )

  var drift = Drift(bands, mains.hertz * low.seconds_per_hop)
  for _ in 0..rounds {
    drift = drift.refined(bands).refined(bands)
    bands = parallel.map(bands, band => reweighed(band, drift, low.full_scale))
  }

  drift = drift.refined(bands)
  (bands, drift)
}

// Returns a weight of 1 for each phasor that's free of loud sounds, and 0 for the others.
fn quiet_edges(amplitudes: [F64]) -> List<F64> {
  peaks = List.filled_by(amplitudes.size, edge => largest(around(amplitudes, edge, swell_reach)))
  floors = lasting_floors(peaks)
  List.filled_by(peaks.size, edge => {
    is_quiet = peaks[edge] <= max_swell * floors[edge / block_size]
    if is_quiet and is_inner(edge, peaks.size) { 1.0 } else { 0.0 }
  })
}

fn largest(values: [F64]) -> F64 { values.max() else panic("there are values") }

// Without the player's hum, a band should hold only hiss, or a tone that keeps its amplitude.
fn reweighed(weighed: Weighed, drift: Drift, full_scale: F64) -> Weighed {
  (band, stills) = (weighed.band, stills_of(weighed, drift, full_scale))
  hum = hum_of(band, stills, drift).phasors
  rest = List.filled_by(hum.size, edge => band.phasors[edge] - hum[edge])
  slack = hum.map(phasor => slack_share * phasor.amplitude())
  powers = rest.map(phasor => phasor.power())
  unrest = List.filled_by(powers.size, edge => variance(around(powers, edge, unrest_reach)))
  floors = lasting_floors(unrest)
  var weights = quiet_edges(List.filled_by(rest.size, edge => rest[edge].amplitude() + slack[edge]))
  for edge, edit weight in weights {
    allowed = max_unrest * floors[edge / block_size] + slack[edge].powi(4)
    if unrest[edge] > allowed { weight *= allowed / unrest[edge] }
    if stills[edge / piece_size].is_note { weight = 0.0 }
  }

  Weighed { band, weights }
}

// The player's share of a band, and how much of it may have been missed in each piece.
data Share { hum: Band, doubts: List<F64> }

fn share_of(weighed: Weighed, drift: Drift, full_scale: F64) -> Share {
  (band, turns_per_hop) = (weighed.band, F64(weighed.band.harmonic) * drift.turns_per_hop)
  var stills = stills_of(weighed, drift, full_scale)

  // With no player to follow, the drift is drawn to a tape that's just beyond its range.
  found = hum_of(band, stills, drift).phasors
  for piece, edit still in stills {
    start = max(piece - lasting_pieces / 2, 0) * piece_size
    nearby = found[start..].first_items(lasting_pieces * piece_size)
    if not stays_at_mains(nearby, turns_per_hop) { still = Still {} }
  }

  var hum = hum_of(band, stills, drift)
  beats = Beats(band.phasors, hum.phasors, turns_per_hop, max_share_of_full_scale * full_scale)
  shares = beats.is_better.map(is_better => if is_better { 1.0 } else { 0.0 })
  for edge, edit phasor in hum.phasors {
    (from, to, way) = between_pieces(edge, stills.size)
    phasor += (beats.phasors[edge] - phasor) * (shares[from] * (1.0 - way) + shares[to] * way)
  }

  // Where all that's heard holds still, there's no other tone to follow.
  doubts = List.filled_by(stills.size, piece => {
    if beats.is_better[piece] { F64.infinity() } else { stills[piece].doubt }
  })

  Share { hum, doubts }
}

// What holds still in one piece of a band, once the drift has been taken out.
data Still { hum: Phasor = Phasor {}, is_note: Bool = false, doubt: F64 = F64.infinity() }

fn stills_of(weighed: Weighed, drift: Drift, full_scale: F64) -> List<Still> {
  found = surest_circles(drift.pieces(weighed))
  floors = lasting_sizes(found.map(circle => circle?.center.amplitude() else 0.0))
  List.filled_by(found.size, piece => {
    circle = found[piece] else return Still {}
    is_note = circle.center.amplitude() > max_rise * floors[piece] + 3.0 * circle.error
    is_faint = floors[piece] <= max_share_of_full_scale * full_scale
    is_hum = circle.has_center() and is_faint and not is_note
    hum = if is_hum { circle.center } else { Phasor {} }

    // A start or a stop is only placed to within a piece.
    beside = found[max(piece - 1, 0)..min(piece + 2, found.size)].filter_map(other => other)
    miss = largest(beside.map(other => (other.center - hum).amplitude()))
    Still { hum, is_note, doubt: miss + circle.doubt() }
  })
}

// Returns for each piece the largest size that's kept up through some long window around it.
fn lasting_sizes(sizes: [F64]) -> List<F64> {
  window = min(lasting_pieces, sizes.size)
  var floors = List.filled(sizes.size, 0.0)
  for first in 0..sizes.size - window + 1 {
    floor = sizes[first..first + window].min() else panic("a window has pieces")
    for edit highest in floors[first..first + window] { highest = max(highest, floor) }
  }

  floors
}

// Returns a circle for each piece, from the windows around it that fit best. One that spans a start
// or a stop fits badly, so the hum on one side isn't smeared into the other.
fn surest_circles(pieces: [Sums]) -> List<Circle?> {
  by_size = window_sizes.map(size => circles_along(pieces, size))
  List.filled_by(pieces.size, piece => {
    var nearby = List<Circle>()
    for at, found in by_size {
      for circle in found[max(piece + 1 - window_sizes[at], 0)..min(piece + 1, found.size)] {
        if circle is some(fitted) { nearby.push(fitted) }
      }
    }

    blend(nearby)
  })
}

fn blend(fitted: [Circle]) -> Circle? {
  surest = try fitted.min_by(circle => circle.error)
  var sum = surest * 0.0, total = 0.0
  for circle in fitted {
    weight = (surest.error / circle.error).powi(4)
    sum += circle * weight
    total += weight
  }

  sum / total
}

// The hum moves in a straight line from the middle of one piece to the middle of the next.
fn hum_of(band: Band, stills: [Still], drift: Drift) -> Band {
  phasors = List.filled_by(band.phasors.size, edge => {
    (from, to, way) = between_pieces(edge, stills.size)
    still = stills[from].hum * (1.0 - way) + stills[to].hum * way
    still * Phasor.of_turns(drift.turns(band.harmonic, edge))
  })

  Band { channel: band.channel, harmonic: band.harmonic, phasors }
}

// Returns the pieces whose middles an edge lies between, and how far it is on the way.
fn between_pieces(edge: Size, count: Size) -> (Size, Size, F64) {
  since = max(edge - piece_size / 2, 0)
  from = since / piece_size
  (from, min(from + 1, count - 1), F64(since % piece_size) / F64(piece_size))
}
