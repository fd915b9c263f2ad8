// Measures the hum of the player that made the transfer, once the caller has said that it hums.
//
// That hum holds still at the harmonics of the player's mains, however the tape runs. The tape's
// own hum may be in the same bands, and so may the singing.

import parallel
import ./bands { Band, LowBand, Phasor, harmonic_count }
import ./dehum { Hum }
import ./drift { piece_size }
import ./evidence { Heard }
import ./format { Format, Mains }
import ./runs { Run, runs }
import ./silences { silences_in }
import ./survey { BandHum, survey_bands }
import ./swells { Gain, gains_in, leveled }

// What's left of the player's hum pulls the pitch of the tape's toward its own. The tape's has to
// be this many times as loud.
const min_clearance = 5.0

// Subtracting the hum spills under this share of it into other bands. With no hiss, that's heard.
const spilled_share = 0.002

// A ringing note and its overtone can leave still tones in two bands.
const min_broken_bands = 3

// Each band has a `Residue`, and any band may have the `spill` too.
pub type PlayerHum {
  pub readonly mains: Mains,
  pub readonly hum: Hum,
  residues: List<Residue>,
  spill: F64,
}

pub fn PlayerHum.new(samples: [F32], format: Format, mains: Mains) -> PlayerHum {
  claim result.mains == mains and result.hum.channels == format.channels

  low = LowBand(samples, format)
  heard = low.bands(mains, List.filled(low.hop_count, 1.0), harmonic_count)
  (usual, gains) = hums_and_gains(heard, low, mains)
  hum = Hum.of_bands(as_transferred(usual, gains, heard), low, format, mains)
  residues = usual.map(found => Residue(found, usual, gains[found.band.channel]))
  PlayerHum { mains, hum, residues, spill: spilled_share * hum.level() }
}

// Drops the tones that don't stand well clear of what may be left of this hum. The bands are at the
// harmonics of `mains`. If that isn't the player's, only its spill could pass for the tape's hum,
// or what's left of a fade, which is taken to be in the band with the same number.
pub fn PlayerHum.drop_unseparated(self, mains: Mains, edit bands: [Heard]) {
  for edit band in bands {
    residue = @residues.first_where(
      found => found.channel == band.channel and found.harmonic == band.harmonic
    ) else panic("every band was measured")
    for edge, edit tone in band.tones {
      missed = if mains == @mains { residue.from_survey[edge / piece_size] } else { 0.0 }
      left = max(missed, residue.from_gain[edge]) + @spill
      if tone.level < (min_clearance * left).ln() { tone.drop() }
    }
  }
}

// Returns a copy of some of the transfer without this hum. The samples begin at `first_hop`.
pub fn PlayerHum.removed_from(self, samples: [F32], first_hop: Size = 0) -> List<F32> {
  require samples.size % @hum.channels.count == 0

  spec count = @hum.channels.count
  spec first = first_hop * @hum.frames_per_hop
  claim result.size == samples.size and every at in 0..samples.size {
    identical(result[at], @hum.taken_from(samples[at], first + at / count, at % count))
  }

  var rest = copy samples
  @hum.remove_from(edit rest, first_hop)
  rest
}

// Returns each band's hum at its usual level, and each channel's gain at each edge.
fn hums_and_gains(heard: [Band], low: LowBand, mains: Mains) -> (List<BandHum>, List<List<Gain>>) {
  first = survey_bands(heard, low, mains)
  bands = first.map(found => found.band)
  gains = List.filled_by(low.channel_count(), channel => gains_in(heard, bands, channel))
  if gains.all(channel => channel.all(gain => gain == Gain {})) { return (first, gains) }

  // A swell or a fade blurs the survey, so it's made again with those leveled out. Leveling can
  // hide a switch, so a hum that was off stays off.
  var second = survey_bands(heard.map(band => leveled(band, gains[band.channel])), low, mains)
  offs = List.filled_by(low.channel_count(), channel => switched_off(bands, channel))
  for edit found in second { blank(edit found.band, offs[found.band.channel]) }
  (second, gains)
}

// Returns the runs of edges where no hum was found in any of a channel's bands.
fn switched_off(bands: [Band], channel: Size) -> List<Run> {
  runs(List.filled_by(bands[0].phasors.size, edge => {
    not bands.any(band => band.channel == channel and band.phasors[edge] != Phasor {})
  }))
}

// Returns the hum as the transfer has it, with its swells, fades and silences.
fn as_transferred(usual: [BandHum], gains: [List<Gain>], heard: [Band]) -> List<Band> {
  var bands = usual.map(found => found.band)

  // A silence is judged against the hum's usual level, so it's found before the gains are applied.
  silences = parallel.filled_by(gains.size, channel => silences_in(heard, bands, channel))
  for edit band in bands {
    for edge, edit phasor in band.phasors { phasor *= gains[band.channel][edge].factor }
    blank(edit band, silences[band.channel])
  }

  bands
}

fn blank(edit band: Band, edges: [Run]) {
  for run in edges { band.phasors[run.start..run.end].fill(Phasor {}) }
}

// The amplitude that may be left of the hum in one band, once it has been subtracted.
data Residue {
  channel: Size,
  harmonic: Size,
  // What the survey may have missed, in each piece.
  from_survey: List<F64>,
  // What a swell or a fade may leave, at each edge.
  from_gain: List<F64>,
}

// `found` is one of the `usual` bands, and `gains` are those of its channel.
fn Residue.new(found: BandHum, usual: [BandHum], gains: [Gain]) -> Residue {
  band = found.band
  from_survey = List.filled_by(found.doubts.size, piece => {
    if is_broken_at(piece, band.channel, usual) { F64.infinity() } else { found.doubts[piece] }
  })

  from_gain = List.filled_by(gains.size, edge => gains[edge].doubt * band.phasors[edge].amplitude())
  Residue { channel: band.channel, harmonic: band.harmonic, from_survey, from_gain }
}

// A gap or a burst doesn't show where the tape's hum is as loud, so the other bands speak for
// those.
fn is_broken_at(piece: Size, channel: Size, usual: [BandHum]) -> Bool {
  usual.count(found => found.band.channel == channel and found.is_broken[piece]) >= min_broken_bands
}
