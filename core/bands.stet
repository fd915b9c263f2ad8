// Listens to a narrow band around each harmonic of the hum.
//
// The recording is cut into hops of about 20 ms. At each edge of a hop, a band gives the amplitude
// and phase of what it holds, so a recording of n hops has n + 1 values in each band.

import math { tau }
import parallel
import ./filters { low_pass_tap, taper }
import ./format { Format, Mains }

pub const hops_per_second = 50

// The twelfth harmonic is at most 720 Hz, so it's in the low band even on a fast tape.
pub const harmonic_count = 12

// The low band has at least this many samples each second, and is flat up to 800 Hz.
const min_low_rate = 2000
const low_pass_reach = 20

// A band hears this many hops on each side. That passes wow, and shuts out what's 33 Hz away.
pub const band_reach = 3

// A band's neighboring values overlap, so only one in this many is independent.
pub const overlap = 3

// The filters let in 93 dB less of a sound that they shut out. This allows for two such sounds.
const leak_share = 5e-5

const low_samples_per_job = 2048
const edges_per_job = 64

// An amplitude and a phase, as a complex number.
pub data Phasor { re: F64 = 0.0, im: F64 = 0.0 }
pub Phasor is vector

pub fn Phasor.of_turns(turns: F64) -> Phasor {
  angle = tau * (turns - turns.floor())
  Phasor { re: angle.cos(), im: angle.sin() }
}

pub fn Phasor.times(self, other: Phasor) -> Phasor {
  Phasor { re: @re * other.re - @im * other.im, im: @re * other.im + @im * other.re }
}

pub fn Phasor.amplitude(self) -> F64 { (@re * @re + @im * @im).sqrt() }

pub fn Phasor.dot(self, other: Phasor) -> F64 { @re * other.re + @im * other.im }

pub fn Phasor.power(self) -> F64 { @dot(self) }

// The complex conjugate.
pub fn Phasor.mirrored(self) -> Phasor { Phasor { re: @re, im: -@im } }

// Returns how far this is ahead of the other, from -0.5 to 0.5 of a turn.
pub fn Phasor.turns_from(self, other: Phasor) -> F64 {
  change = self * other.mirrored()
  change.im.atan2(change.re) / tau
}

// The bass of a recording, at a low sample rate.
pub type LowBand {
  // Each channel has `band_reach` hops of silence at both ends.
  channels: List<List<F32>>,
  samples_per_hop: Size,
  // The largest sample in each hop, at any pitch.
  peaks: List<F32>,
  pub readonly frames_per_hop: Size,
  pub readonly seconds_per_hop: F64,
  pub readonly hop_count: Size,
  // This is 1, unless the recording has larger samples.
  pub readonly full_scale: F64,
}

// The low band keeps one frame in this many.
fn factor_for(format: Format) -> Size { Int(format.sample_rate) / min_low_rate }

// Returns the number of frames in a hop.
pub fn hop_size(format: Format) -> Size {
  factor = factor_for(format)
  Int(format.sample_rate) / factor / hops_per_second * factor
}

pub fn LowBand.new(samples: [F32], format: Format) -> LowBand {
  (factor, frames_per_hop) = (factor_for(format), hop_size(format))
  samples_per_hop = frames_per_hop / factor
  count = format.channels.count
  hop_count = samples.size / count / frames_per_hop + 1

  lead = band_reach * samples_per_hop
  var channels = List.filled(count, List.filled(hop_count * samples_per_hop + 2 * lead, F32(0)))

  // Less than a hop of sound has no hum to hear. The filter grows with the sample rate, so an
  // absurd rate in a damaged header would otherwise take minutes over a few samples.
  if hop_count > 1 {
    for channel, edit low in channels {
      filter_channel(samples, count, channel, factor, lead, edit low)
    }
  }

  peaks = samples.chunks(frames_per_hop * count).map(hop => peak_of(hop))
  full_scale = max(F64(peak_of(peaks)), 1.0)
  LowBand {
    channels,
    samples_per_hop,
    peaks,
    frames_per_hop,
    seconds_per_hop: F64(frames_per_hop) / F64(format.sample_rate),
    hop_count,
    full_scale,
  }
}

pub fn LowBand.channel_count(self) -> Size { @channels.size }

fn peak_of(samples: [F32]) -> F32 {
  var peak = F32(0)
  for sample in samples {
    if sample.abs() > peak { peak = sample.abs() }
  }

  peak
}

// Returns the most that can leak into a band at this edge. A leak from a steady note is as steady
// as hum, and where there's no hiss to cover it, it's as clear.
pub fn LowBand.leak(self, edge: Size) -> F64 {
  end = min(edge + band_reach + 1, @peaks.size)
  leak_share * F64(peak_of(@peaks[max(edge - band_reach - 1, 0)..end]))
}

// Fills a channel of the low band, which keeps one frame in every `factor` and starts with `lead`
// samples from before the recording.
fn filter_channel(
  samples: [F32],
  count: Size,
  channel: Size,
  factor: Size,
  lead: Size,
  edit low: [F32],
) {
  reach = low_pass_reach * factor
  taps =
    List.filled_by(2 * reach, at => F32(low_pass_tap(F64(at - reach), reach, 1.0 / F64(factor))))
  low.parallel_chunks(low_samples_per_job, (start, edit part) => {
    first = (start - lead) * factor - reach
    excerpt = List.filled_by(part.size * factor + taps.size, at => {
      samples.get((first + at) * count + channel) else F32(0)
    })

    decimate(excerpt, taps, factor, edit part)
  })
}

simd fn decimate(samples: [F32], taps: [F32], factor: Size, edit low: [F32]) {
  for at in 0..low.size {
    low[at] = math.dot(samples[at * factor..at * factor + taps.size], taps)
  }
}

// One harmonic of the hum, in one channel.
pub data Band { channel: Size, harmonic: Size, phasors: List<Phasor> }

// The bands can't be trusted where they hear the recording start or stop.
pub fn is_inner(edge: Int, edge_count: Size) -> Bool {
  band_reach <= edge < edge_count - 1 - band_reach
}

// Leaves out the values that overlap their neighbors.
pub fn independent(values: [F64]) -> List<F64> {
  List.filled_by(values.size.ceil_div(overlap), at => values[at * overlap])
}

// Returns the bands of the first few harmonics, lowest first. They're tuned to the hum of a tape
// that has the given speed in each hop, so wherever that's right, the hum's phasors stand still.
pub fn LowBand.bands(self, mains: Mains, speeds: [F64], harmonics: Size) -> List<Band> {
  require speeds.size == @hop_count

  turns = @hum_turns(mains, speeds)
  window = band_window(band_reach * @samples_per_hop)
  edges = @hop_count + 1
  jobs = parallel.filled_by(edges.ceil_div(edges_per_job), job => {
    first = job * edges_per_job
    last = min(first + edges_per_job, edges) - 1
    (start, end) = (first * @samples_per_hop, last * @samples_per_hop + window.size)
    carrier = turns[start..end].map(turn => Phasor.of_turns(-turn))
    @channels.map(low => demodulate(low[start..end], carrier, window, @samples_per_hop, harmonics))
  })

  var bands = List<Band>()
  for harmonic in 1..=harmonics {
    for channel in 0..@channels.size {
      var phasors = List<Phasor>()
      for job in jobs { phasors.extend(job[channel][harmonic - 1]) }
      bands.push(Band { channel, harmonic, phasors })
    }
  }

  bands
}

// Returns the hum's phase at each low sample. It's 0 at the recording's first frame.
fn LowBand.hum_turns(self, mains: Mains, speeds: [F64]) -> List<F64> {
  hop = F64(@samples_per_hop)
  turns_per_sample = mains.hertz * @seconds_per_hop / hop
  var turns = List<F64>(), total = -F64(band_reach) * hop * turns_per_sample * speeds[0]
  for padded_hop in 0..@hop_count + 2 * band_reach {
    // The speed moves in a straight line between the middles of hops, as the time map's does.
    middle = padded_hop - band_reach
    (before, here) = (nearest_speed(speeds, middle - 1), nearest_speed(speeds, middle))
    after = nearest_speed(speeds, middle + 1)
    for at in 0..@samples_per_hop {
      turns.push(total)
      offset = (F64(at) + 0.5) / hop - 0.5
      slope = if offset < 0.0 { here - before } else { after - here }
      total += turns_per_sample * (here + offset * slope)
    }
  }

  turns
}

// Beyond the recording's ends, the speed stays what it was there.
fn nearest_speed(speeds: [F64], hop: Int) -> F64 { speeds[hop.clamp(0, speeds.size - 1)] }

// The window is scaled so that a tone's phasor has the tone's own amplitude.
fn band_window(reach: Size) -> List<F32> {
  shape = List.filled_by(2 * reach, at => taper(F64(at - reach) / F64(reach)))
  scale = 2.0 / math.sum(shape)
  shape.map(height => F32(scale * height))
}

// Returns each harmonic's phasors. Each turn by the carrier brings the next harmonic down to 0 Hz.
simd fn demodulate(
  low: [F32],
  carrier: [Phasor],
  window: [F32],
  hop: Size,
  harmonics: Size,
) -> List<List<Phasor>> {
  require carrier.size == low.size

  cosines = carrier.map(phasor => F32(phasor.re))
  sines = carrier.map(phasor => F32(phasor.im))
  var re = copy low, im = List.filled(low.size, F32(0)), found = List<List<Phasor>>()
  for _ in 0..harmonics {
    for at in 0..low.size {
      (re[at], im[at]) =
        (re[at] * cosines[at] - im[at] * sines[at], re[at] * sines[at] + im[at] * cosines[at])
    }

    var phasors = List<Phasor>(), start = 0
    while start + window.size <= low.size {
      phasors.push(Phasor {
        re: F64(math.dot(re[start..start + window.size], window)),
        im: F64(math.dot(im[start..start + window.size], window)),
      })

      start += hop
    }

    found.push(phasors)
  }

  found
}
