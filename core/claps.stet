// Hears claps, and other short bursts of noise that fall on every band at once.
//
// A band shows its noise in its level, but a clap is over too soon for that to be sure. Now and
// then one leaves the hum's levels alone, and moves its phases just as a lurch of the tape would.
// It can't also miss the higher bands, which have little hum in them or none.

import parallel
import ./bands { hops_per_second, independent, overlap }
import ./evidence { Heard, channel_count, highest_anchor }
import ./smoothing { Timing }
import ./statistics { around, mean_square, quantile }

// Singing shakes many of the bands too, so the noise is read from the calmest share of them.
const calm_share = 0.25

// What's usual is what this share of the tape nearby stays below, so even quick claps stand out.
const usual_share = 1.0 / 3.0

// A band's usual amplitude is found for each second, from the tape within this many hops.
const amplitude_reach = 2 * hops_per_second

// A low note can shake all of the bands, but it lasts. So the usual noise is found from close by.
const noise_block_size = hops_per_second / 10
const noise_reach = hops_per_second * 3 / 10

// Hiss seldom gives more than this many times the usual noise.
const chance_noise = 4.0

// A clap gives a phasor about 3 times the variance that the calm bands show, and sometimes this.
const clap_harm = 8.0

// A timing keeps this share of its weight whatever is heard, in case that wasn't a clap.
const min_share = 0.01

// Gives each timing the share of its weight that's left once claps are allowed for. The timings
// were pooled from these bands, which have to be all of the harmonics.
pub fn allow_for_claps(edit timings: [Timing], bands: [Heard]) {
  channels = channel_count(bands)
  noises = List.filled_by(channels, channel => clap_noise(bands, channel))
  for edge, edit timing in timings {
    var total_weight = 0.0, total_noise = 0.0
    for band in bands {
      (tone, noise) = (band.tones[edge], noises[band.channel][edge])
      weight = tone.trust * band.sharpness()
      total_weight += weight
      if noise > 0.0 {
        total_noise += weight * tone.trust * noise / (2.0 * tone.level).exp()
      }
    }

    if total_noise == 0.0 { continue }
    lead_variance = F64(overlap * channels) * total_noise / total_weight.powi(2)
    timing.share_under_clap = max(1.0 / (1.0 + timing.weight * lead_variance), min_share)
  }
}

// Returns the variance that claps add to each part of a phasor, at each edge of this channel.
fn clap_noise(bands: [Heard], channel: Size) -> List<F64> {
  var higher = List<Size>()
  for at, band in bands {
    if band.channel == channel and band.harmonic > highest_anchor { higher.push(at) }
  }

  by_band = parallel.map(higher, at => squared_deviations(bands[at]))
  noise = parallel.filled_by(by_band[0].size, edge => {
    quantile(by_band.map(band => band[edge]), calm_share)
  })

  usual = parallel.filled_by(noise.size.ceil_div(noise_block_size), block => {
    middle = block * noise_block_size + noise_block_size / 2
    quantile(around(noise, middle, noise_reach), usual_share)
  })

  List.filled_by(noise.size, edge => {
    clap_harm * max(noise[edge] - chance_noise * usual[edge / noise_block_size], 0.0)
  })
}

// Returns the mean square of how far the amplitude is from its usual one, at and beside each edge.
fn squared_deviations(band: Heard) -> List<F64> {
  amplitudes = band.tones.map(tone => tone.level.exp())
  usual = List.filled_by(amplitudes.size.ceil_div(hops_per_second), second => {
    middle = second * hops_per_second + hops_per_second / 2
    quantile(independent(around(amplitudes, middle, amplitude_reach)), usual_share)
  })

  deviations =
    List.filled_by(amplitudes.size, edge => amplitudes[edge] - usual[edge / hops_per_second])
  List.filled_by(deviations.size, edge => mean_square(around(deviations, edge, 1)))
}
