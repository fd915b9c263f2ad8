// Finds the player's hum in each band, from many seconds of sound at a time. So this gives the hum
// at its usual level, and misses a quick change in that.

import parallel
import ./bands { Band, LowBand, Phasor }
import ./beats { Beats }
import ./circles { Circle }
import ./clarity { max_share_of_full_scale }
import ./drift { Drift, lasting_pieces, piece_size, stays_at_mains }
import ./format { Mains }
import ./runs { Run, runs }
import ./stills { Still, between_pieces, phasors_of, stills_of, surest_circles }
import ./switches { between_switches, broken_pieces }
import ./weights { Weighed }

// The player's hum in one band. For each piece, it has how much may have been missed, and whether a
// still tone is left over.
pub data BandHum { band: Band, doubts: List<F64>, is_broken: List<Bool> }

// Returns the hum in each band, which has all of the harmonics of the player's `mains`.
pub fn survey_bands(heard: [Band], low: LowBand, mains: Mains) -> List<BandHum> {
  var bands = parallel.map(heard, band => Weighed(band))
  var survey = Survey(low, mains, bands)

  // Each guess at the hum shows better where a band holds nothing else. The first is too rough to
  // show what's a note.
  for finds_notes in [false, true] {
    bands = parallel.map(bands, band => survey.reweighed(band, finds_notes))
    survey.drift = survey.drift.refined(bands).refined(bands)
  }

  parallel.map(bands, band => survey.hum_in(band))
}

// What all of the bands have in common. For each channel, `spans` has the runs between its
// switches.
type Survey { low: read LowBand, drift: Drift, spans: List<List<Run>> }

fn Survey.new(low: LowBand, mains: Mains, bands: [Weighed]) -> Survey {
  from low

  drift = Drift(bands, mains.hertz * low.seconds_per_hop).refined(bands).refined(bands)
  var by_channel = List.filled(low.channel_count(), List<List<Circle?>>())
  for at, circles in parallel.map(bands, band => surest_circles(drift.pieces(band))) {
    by_channel[bands[at].band.channel].push(circles)
  }

  Survey { low, drift, spans: by_channel.map(circles => between_switches(circles)) }
}

fn Survey.stills_in(self, weighed: Weighed) -> List<Still> {
  stills_of(@drift.pieces(weighed), @spans[weighed.band.channel], @low)
}

fn Survey.reweighed(self, weighed: Weighed, finds_notes: Bool) -> Weighed {
  stills = @stills_in(weighed)
  is_note = stills.map(still => finds_notes and still.is_note)
  guesses =
    List.filled_by(stills.size, at => if is_note[at] { Phasor {} } else { stills[at].center })
  var better = weighed.without(phasors_of(guesses, weighed.band, @drift))
  for note in runs(is_note) {
    better.ignore(note.start * piece_size, min(note.end * piece_size, better.weights.size))
  }

  better
}

fn Survey.hum_in(self, weighed: Weighed) -> BandHum {
  (band, turns_per_hop) = (weighed.band, F64(weighed.band.harmonic) * @drift.turns_per_hop)
  var stills = @stills_in(weighed)

  // With no player to follow, the drift is drawn to a tape that's just beyond its range.
  found = phasors_of(stills.map(still => still.hum), band, @drift)
  for piece, edit still in stills {
    start = max(piece - lasting_pieces / 2, 0) * piece_size
    nearby = found[start..].first_items(lasting_pieces * piece_size)
    if not stays_at_mains(nearby, turns_per_hop) { still = Still {} }
  }

  var hum = phasors_of(stills.map(still => still.hum), band, @drift)
  loudest = max_share_of_full_scale * @low.full_scale
  beats = Beats(band.phasors, hum, turns_per_hop, loudest)
  blend_in(beats, edit hum)

  // Where all that's heard holds still, there's no other tone to follow.
  is_broken = broken_pieces(weighed, hum, stills.map(still => still.radius), loudest)
  doubts = List.filled_by(stills.size, piece => {
    if beats.is_better[piece] or is_broken[piece] { F64.infinity() } else { stills[piece].doubt }
  })

  BandHum {
    band: Band { channel: band.channel, harmonic: band.harmonic, phasors: hum },
    doubts,
    is_broken,
  }
}

// Moves over to the smoothed band, through the pieces where that's the better account of the hum.
fn blend_in(beats: Beats, edit hum: [Phasor]) {
  weights = beats.is_better.map(is_better => if is_better { 1.0 } else { 0.0 })
  for edge, edit phasor in hum {
    (from, to, way) = between_pieces(edge, weights.size)
    phasor += (beats.phasors[edge] - phasor) * (weights[from] * (1.0 - way) + weights[to] * way)
  }
}
