// Measures the hum of the player that made the transfer, once the caller has said that it hums.
//
// That hum holds still at the harmonics of the player's mains, however the tape runs. The tape's
// own hum may be in the same bands, and so may the singing.

import parallel
import ./bands { Band, LowBand, Phasor, harmonic_count }
import ./beats { Beats }
import ./clarity { max_share_of_full_scale }
import ./dehum { Hum }
import ./drift { Drift, lasting_pieces, piece_size, stays_at_mains }
import ./evidence { Heard }
import ./format { Format, Mains }
import ./runs { Run, runs }
import ./silences { silences_in }
import ./stills { Still, between_pieces, phasors_of, stills_of, surest_circles }
import ./swells { Gain, gains_in, leveled }
import ./switches { between_switches, broken_pieces }
import ./weights { Weighed }

// What's left of the player's hum pulls the pitch of the tape's toward its own. The tape's has to
// be this many times as loud.
const min_clearance = 5.0

// Subtracting the hum spills under this share of it into other bands. With no hiss, that's heard.
const spilled_share = 0.002

// A ringing note and its overtone can leave still tones in two bands.
const min_broken_bands = 3

// For each piece of each band, `doubts` has the amplitude of what may be left of the hum, and for
// each edge, `gain_doubts` has what a swell or a fade may leave. Any band may have the `spill` too.
pub type PlayerHum {
  pub readonly mains: Mains,
  pub readonly hum: Hum,
  doubts: List<List<F64>>,
  gain_doubts: List<List<F64>>,
  spill: F64,
}

pub fn PlayerHum.new(samples: [F32], format: Format, mains: Mains) -> PlayerHum {
  claim result.mains == mains and result.hum.channels == format.channels

  low = LowBand(samples, format)
  heard = low.bands(mains, List.filled(low.hop_count, 1.0), harmonic_count)
  (shares, gains) = shares_and_gains(heard, low, mains)
  var bands = shares.map(share => share.hum)
  gain_doubts = bands.map(band => List.filled_by(band.phasors.size, edge => {
    gains[band.channel][edge].doubt * band.phasors[edge].amplitude()
  }))

  silences = parallel.filled_by(gains.size, channel => silences_in(heard, bands, channel))
  for edit band in bands {
    for edge, edit phasor in band.phasors { phasor *= gains[band.channel][edge].share }
    for silence in silences[band.channel] {
      band.phasors[silence.start..silence.end].fill(Phasor {})
    }
  }

  hum = Hum.of_bands(bands, low, format, mains)
  doubts = shares.map(share => List.filled_by(share.doubts.size, piece => {
    is_broken = is_broken_at(piece, share.hum.channel, shares)
    if is_broken { F64.infinity() } else { share.doubts[piece] }
  }))

  PlayerHum { mains, hum, doubts, gain_doubts, spill: spilled_share * hum.level() }
}

// Drops the tones that don't stand well clear of what may be left of this hum. The bands are at the
// harmonics of `mains`. If that isn't the player's, only its spill could pass for the tape's hum,
// or what's left of a fade, which is taken to be in the band with the same number.
pub fn PlayerHum.drop_unseparated(self, mains: Mains, edit bands: [Heard]) {
  for at, edit band in bands {
    for edge, edit tone in band.tones {
      doubt = if mains == @mains { @doubts[at][edge / piece_size] } else { 0.0 }
      if tone.level < (min_clearance * (max(doubt, @gain_doubts[at][edge]) + @spill)).ln() {
        tone.drop()
      }
    }
  }
}

// Returns a copy of some of the transfer without this hum. The samples begin at `first_hop`.
pub fn PlayerHum.removed_from(self, samples: [F32], first_hop: Size = 0) -> List<F32> {
  require samples.size % @hum.channels.count == 0

  spec count = @hum.channels.count
  spec first = first_hop * @hum.frames_per_hop
  claim result.size == samples.size and every at in 0..samples.size {
    identical(result[at], @hum.taken_from(samples[at], first + at / count, at % count))
  }

  var rest = copy samples
  @hum.remove_from(edit rest, first_hop)
  rest
}

// Returns each band's share of the hum at its usual level, and each channel's gain at each edge.
fn shares_and_gains(heard: [Band], low: LowBand, mains: Mains) -> (List<Share>, List<List<Gain>>) {
  shares = shares_of(heard, low, mains)
  found = shares.map(share => share.hum)
  gains = List.filled_by(heard.size / harmonic_count, channel => gains_in(heard, found, channel))
  if gains.all(channel => channel.all(gain => gain == Gain {})) { return (shares, gains) }
  var better = shares_of(heard.map(band => leveled(band, gains[band.channel])), low, mains)

  // Leveling can hide a switch, so a hum that was off stays off.
  for edge in 0..found[0].phasors.size {
    for channel in 0..gains.size {
      if found.any(band => band.channel == channel and band.phasors[edge] != Phasor {}) { continue }
      for edit share in better {
        if share.hum.channel == channel { share.hum.phasors[edge] = Phasor {} }
      }
    }
  }

  (better, gains)
}

fn shares_of(heard: [Band], low: LowBand, mains: Mains) -> List<Share> {
  var bands = parallel.map(heard, band => Weighed(band))
  var survey = Survey(low, mains, bands)

  // Each guess at the hum shows better where a band holds nothing else. The first is too rough to
  // show what's a note.
  for finds_notes in [false, true] {
    bands = parallel.map(bands, band => survey.reweighed(band, finds_notes))
    survey.drift = survey.drift.refined(bands).refined(bands)
  }

  parallel.map(bands, band => survey.share_of(band))
}

// What all of the bands have in common. For each channel, `spans` has the runs between its
// switches.
type Survey { low: read LowBand, drift: Drift, spans: List<List<Run>> }

fn Survey.new(low: LowBand, mains: Mains, bands: [Weighed]) -> Survey {
  from low

  drift = Drift(bands, mains.hertz * low.seconds_per_hop).refined(bands).refined(bands)
  found = parallel.map(bands, band => surest_circles(drift.pieces(band)))
  channels = bands.size / harmonic_count
  spans = List.filled_by(channels, channel => {
    between_switches(List.filled_by(harmonic_count, at => found[at * channels + channel]))
  })

  Survey { low, drift, spans }
}

fn Survey.stills_in(self, weighed: Weighed) -> List<Still> {
  stills_of(@drift.pieces(weighed), @spans[weighed.band.channel], @low)
}

fn Survey.reweighed(self, weighed: Weighed, finds_notes: Bool) -> Weighed {
  stills = @stills_in(weighed)
  is_note = stills.map(still => finds_notes and still.is_note)
  guesses =
    List.filled_by(stills.size, at => if is_note[at] { Phasor {} } else { stills[at].center })
  var better = weighed.without(phasors_of(guesses, weighed.band, @drift))
  for note in runs(is_note) {
    better.ignore(note.start * piece_size, min(note.end * piece_size, better.weights.size))
  }

  better
}

// The player's share of a band. For each piece, it has how much may have been missed, and whether a
// still tone is left over.
data Share { hum: Band, doubts: List<F64>, is_broken: List<Bool> }

fn Survey.share_of(self, weighed: Weighed) -> Share {
  (band, turns_per_hop) = (weighed.band, F64(weighed.band.harmonic) * @drift.turns_per_hop)
  var stills = @stills_in(weighed)

  // With no player to follow, the drift is drawn to a tape that's just beyond its range.
  found = phasors_of(stills.map(still => still.hum), band, @drift)
  for piece, edit still in stills {
    start = max(piece - lasting_pieces / 2, 0) * piece_size
    nearby = found[start..].first_items(lasting_pieces * piece_size)
    if not stays_at_mains(nearby, turns_per_hop) { still = Still {} }
  }

  var hum = phasors_of(stills.map(still => still.hum), band, @drift)
  loudest = max_share_of_full_scale * @low.full_scale
  beats = Beats(band.phasors, hum, turns_per_hop, loudest)
  shares = beats.is_better.map(is_better => if is_better { 1.0 } else { 0.0 })
  for edge, edit phasor in hum {
    (from, to, way) = between_pieces(edge, stills.size)
    phasor += (beats.phasors[edge] - phasor) * (shares[from] * (1.0 - way) + shares[to] * way)
  }

  // Where all that's heard holds still, there's no other tone to follow.
  is_broken = broken_pieces(weighed, hum, stills.map(still => still.radius), loudest)
  doubts = List.filled_by(stills.size, piece => {
    if beats.is_better[piece] or is_broken[piece] { F64.infinity() } else { stills[piece].doubt }
  })

  Share {
    hum: Band { channel: band.channel, harmonic: band.harmonic, phasors: hum },
    doubts,
    is_broken,
  }
}

// A gap or a burst doesn't show where the tape's hum is as loud, so the other bands speak for
// those.
fn is_broken_at(piece: Size, channel: Size, shares: [Share]) -> Bool {
  shares.count(share => share.hum.channel == channel and share.is_broken[piece]) >= min_broken_bands
}
