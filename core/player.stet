// Measures the hum of the player that made the transfer, once the caller has said that it hums.
//
// That hum holds still at the harmonics of the player's mains, however the tape runs. The tape's
// own hum may be in the same bands, and so may the singing.

import parallel
import ./bands { Band, LowBand, Phasor, harmonic_count }
import ./beats { Beats }
import ./clarity { max_share_of_full_scale }
import ./dehum { Hum }
import ./drift { Drift, lasting_pieces, piece_size, stays_at_mains }
import ./evidence { Heard }
import ./format { Format, Mains }
import ./runs { runs }
import ./stills { Still, between_pieces, phasors_of, stills_of }
import ./weights { Weighed }

// What's left of the player's hum pulls the pitch of the tape's toward its own. The tape's has to
// be this many times as loud.
const min_clearance = 5.0

// Subtracting the hum spills under this share of it into other bands. With no hiss, that's heard.
const spilled_share = 0.002

// For each piece of each band, `doubts` has the amplitude of what may be left of the hum.
pub type PlayerHum { pub readonly mains: Mains, pub readonly hum: Hum, doubts: List<List<F64>> }

pub fn PlayerHum.new(samples: [F32], format: Format, mains: Mains) -> PlayerHum {
  claim result.mains == mains and result.hum.channels == format.channels

  low = LowBand(samples, format)
  (bands, drift) = weighed_bands(low, mains)
  shares = parallel.map(bands, band => share_of(band, drift, low.full_scale))
  hum = Hum.of_bands(shares.map(share => share.hum), low, format, mains)
  spill = spilled_share * hum.level()
  PlayerHum { mains, hum, doubts: shares.map(share => share.doubts.map(doubt => doubt + spill)) }
}

// Drops the tones that don't stand well clear of what may be left of this hum. The bands are at the
// player's own harmonics.
pub fn PlayerHum.drop_unseparated(self, edit bands: [Heard]) {
  for at, edit band in bands {
    for edge, edit tone in band.tones {
      if tone.level < (min_clearance * @doubts[at][edge / piece_size]).ln() { tone.drop() }
    }
  }
}

// Returns a copy of the transfer without this hum.
pub fn PlayerHum.removed_from(self, samples: [F32]) -> List<F32> {
  require samples.size % @hum.channels.count == 0

  spec count = @hum.channels.count
  claim result.size == samples.size and every at in 0..samples.size {
    identical(result[at], @hum.taken_from(samples[at], at / count, at % count))
  }

  var rest = copy samples
  @hum.remove_from(edit rest)
  rest
}

fn weighed_bands(low: LowBand, mains: Mains) -> (List<Weighed>, Drift) {
  var bands = parallel.map(
    low.bands(mains, List.filled(low.hop_count, 1.0), harmonic_count),
    band => Weighed(band),
  )

  var drift = Drift(bands, mains.hertz * low.seconds_per_hop)

  // Each guess at the hum shows better where a band holds nothing else. The first is too rough to
  // show what's a note.
  for finds_notes in [false, true] {
    drift = drift.refined(bands).refined(bands)
    bands = parallel.map(bands, band => reweighed(band, drift, low.full_scale, finds_notes))
  }

  drift = drift.refined(bands)
  (bands, drift)
}

fn reweighed(weighed: Weighed, drift: Drift, full_scale: F64, finds_notes: Bool) -> Weighed {
  stills = stills_of(weighed, drift, full_scale)
  is_note = stills.map(still => finds_notes and still.is_note)
  guesses =
    List.filled_by(stills.size, at => if is_note[at] { Phasor {} } else { stills[at].center })
  var better = weighed.without(phasors_of(guesses, weighed.band, drift))
  for note in runs(is_note) {
    better.ignore(note.start * piece_size, min(note.end * piece_size, better.weights.size))
  }

  better
}

// The player's share of a band, and how much of it may have been missed in each piece.
data Share { hum: Band, doubts: List<F64> }

fn share_of(weighed: Weighed, drift: Drift, full_scale: F64) -> Share {
  (band, turns_per_hop) = (weighed.band, F64(weighed.band.harmonic) * drift.turns_per_hop)
  var stills = stills_of(weighed, drift, full_scale)

  // With no player to follow, the drift is drawn to a tape that's just beyond its range.
  found = phasors_of(stills.map(still => still.hum), band, drift)
  for piece, edit still in stills {
    start = max(piece - lasting_pieces / 2, 0) * piece_size
    nearby = found[start..].first_items(lasting_pieces * piece_size)
    if not stays_at_mains(nearby, turns_per_hop) { still = Still {} }
  }

  var hum = Band { ..band, phasors: phasors_of(stills.map(still => still.hum), band, drift) }
  beats = Beats(band.phasors, hum.phasors, turns_per_hop, max_share_of_full_scale * full_scale)
  shares = beats.is_better.map(is_better => if is_better { 1.0 } else { 0.0 })
  for edge, edit phasor in hum.phasors {
    (from, to, way) = between_pieces(edge, stills.size)
    phasor += (beats.phasors[edge] - phasor) * (shares[from] * (1.0 - way) + shares[to] * way)
  }

  // Where all that's heard holds still, there's no other tone to follow.
  doubts = List.filled_by(stills.size, piece => {
    if beats.is_better[piece] { F64.infinity() } else { stills[piece].doubt }
  })

  Share { hum, doubts }
}
