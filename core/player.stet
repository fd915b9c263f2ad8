// Measures the hum of the player that made the transfer, once the caller has said that it hums.
//
// That hum holds still at the harmonics of the player's mains, however the tape runs. The tape's
// own hum may be in the same bands, and so may the singing.

import parallel
import ./bands { Band, LowBand, Phasor, harmonic_count }
import ./dehum { Hum }
import ./drift { piece_size }
import ./evidence { Heard }
import ./format { Format, Mains }
import ./silences { silences_in }
import ./survey { BandHum, survey_bands }
import ./swells { Gain, gains_in, leveled }

// What's left of the player's hum pulls the pitch of the tape's toward its own. The tape's has to
// be this many times as loud.
const min_clearance = 5.0

// Subtracting the hum spills under this share of it into other bands. With no hiss, that's heard.
const spilled_share = 0.002

// A ringing note and its overtone can leave still tones in two bands.
const min_broken_bands = 3

// For each piece of each band, `doubts` has the amplitude of what may be left of the hum, and for
// each edge, `gain_doubts` has what a swell or a fade may leave. Any band may have the `spill` too.
pub type PlayerHum {
  pub readonly mains: Mains,
  pub readonly hum: Hum,
  doubts: List<List<F64>>,
  gain_doubts: List<List<F64>>,
  spill: F64,
}

pub fn PlayerHum.new(samples: [F32], format: Format, mains: Mains) -> PlayerHum {
  claim result.mains == mains and result.hum.channels == format.channels

  low = LowBand(samples, format)
  heard = low.bands(mains, List.filled(low.hop_count, 1.0), harmonic_count)
  (usual, gains) = hums_and_gains(heard, low, mains)
  var bands = usual.map(found => found.band)
  gain_doubts = bands.map(band => List.filled_by(band.phasors.size, edge => {
    gains[band.channel][edge].doubt * band.phasors[edge].amplitude()
  }))

  silences = parallel.filled_by(gains.size, channel => silences_in(heard, bands, channel))
  for edit band in bands {
    for edge, edit phasor in band.phasors { phasor *= gains[band.channel][edge].factor }
    for silence in silences[band.channel] {
      band.phasors[silence.start..silence.end].fill(Phasor {})
    }
  }

  hum = Hum.of_bands(bands, low, format, mains)
  doubts = usual.map(found => List.filled_by(found.doubts.size, piece => {
    is_broken = is_broken_at(piece, found.band.channel, usual)
    if is_broken { F64.infinity() } else { found.doubts[piece] }
  }))

  PlayerHum { mains, hum, doubts, gain_doubts, spill: spilled_share * hum.level() }
}

// Drops the tones that don't stand well clear of what may be left of this hum. The bands are at the
// harmonics of `mains`. If that isn't the player's, only its spill could pass for the tape's hum,
// or what's left of a fade, which is taken to be in the band with the same number.
pub fn PlayerHum.drop_unseparated(self, mains: Mains, edit bands: [Heard]) {
  for at, edit band in bands {
    for edge, edit tone in band.tones {
      doubt = if mains == @mains { @doubts[at][edge / piece_size] } else { 0.0 }
      if tone.level < (min_clearance * (max(doubt, @gain_doubts[at][edge]) + @spill)).ln() {
        tone.drop()
      }
    }
  }
}

// Returns a copy of some of the transfer without this hum. The samples begin at `first_hop`.
pub fn PlayerHum.removed_from(self, samples: [F32], first_hop: Size = 0) -> List<F32> {
  require samples.size % @hum.channels.count == 0

  spec count = @hum.channels.count
  spec first = first_hop * @hum.frames_per_hop
  claim result.size == samples.size and every at in 0..samples.size {
    identical(result[at], @hum.taken_from(samples[at], first + at / count, at % count))
  }

  var rest = copy samples
  @hum.remove_from(edit rest, first_hop)
  rest
}

// Returns each band's hum at its usual level, and each channel's gain at each edge.
fn hums_and_gains(heard: [Band], low: LowBand, mains: Mains) -> (List<BandHum>, List<List<Gain>>) {
  usual = survey_bands(heard, low, mains)
  bands = usual.map(found => found.band)
  gains = List.filled_by(heard.size / harmonic_count, channel => gains_in(heard, bands, channel))
  if gains.all(channel => channel.all(gain => gain == Gain {})) { return (usual, gains) }
  var better = survey_bands(heard.map(band => leveled(band, gains[band.channel])), low, mains)

  // Leveling can hide a switch, so a hum that was off stays off.
  for edge in 0..bands[0].phasors.size {
    for channel in 0..gains.size {
      if bands.any(band => band.channel == channel and band.phasors[edge] != Phasor {}) { continue }
      for edit found in better {
        if found.band.channel == channel { found.band.phasors[edge] = Phasor {} }
      }
    }
  }

  (better, gains)
}

// A gap or a burst doesn't show where the tape's hum is as loud, so the other bands speak for
// those.
fn is_broken_at(piece: Size, channel: Size, usual: [BandHum]) -> Bool {
  usual.count(found => found.band.channel == channel and found.is_broken[piece]) >= min_broken_bands
}
