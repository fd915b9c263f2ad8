// Takes the hum out of a recording that has been steadied.
//
// The hum is now at exact multiples of the mains frequency. A notch filter would also cut any note
// that's sung there, so we measure each harmonic where it's clear of the singing, and subtract a
// tone of just that amplitude and phase.

import math
import parallel
import ./bands { Band, LowBand, Phasor, harmonic_count, hop_size, hops_per_second, overlap }
import ./clarity { clarity }
import ./floors { floor_block_size, persistence }
import ./format { Channels, Format, Mains }
import ./runs { Run, runs }
import ./statistics { mean_of }
import ./time_map { Span }

// A clear value's weight in the average falls by this factor with each hop of distance, so it
// halves in 0.2 s. Under a sung note, the average is carried over from both sides.
const decay = 0.933

// With less weight than this, the subtraction fades out. That's 2 s from the last clear hum.
const full_weight = 0.015

// An average carries a millionth of its weight for 4 s beyond where the subtraction fades out, and
// whether a value is clear depends on the tape for `persistence` beyond that.
const context_hops = 6 * hops_per_second + persistence

// Clarity is judged in blocks, from one value in every few. Both patterns repeat in this many hops.
const pattern_hops = floor_block_size * overlap

// Returns the frames that have to be heard for the hum in a span to be measured as it is in the
// whole recording, which has this many frames.
pub fn context_of(span: Span, frames: Size, format: Format) -> Span {
  claim if span.end <= frames {
    result.start <= span.start and span.end <= result.end <= frames
  }

  (margin, pattern) = (context_hops * hop_size(format), pattern_hops * hop_size(format))
  Span {
    start: max(span.start - margin, 0) / pattern * pattern,
    end: min(span.end + margin, frames),
  }
}

// Where full scale is, which sets how loud a hum can be. That's the samples' own peak, or 1 if
// they have none beyond it. An excerpt may leave out the loudest sample, so it can be given more.
pub type FullScale = own_peak | at_least(F64)

// The hum that was measured in a recording.
pub type Hum {
  pub readonly channels: Channels,
  pub readonly frames_per_hop: Int where it > 0,
  // For each edge of a hop, whether the hops on both sides of it are free of weak frames.
  is_followed: List<Bool>,
  bands: List<Band> = [],
  waves: List<Wave> = [],
}

// The hum isn't known in the weak spans. Its phase is lost there, so subtracting a tone could add
// hum instead.
pub fn Hum.new(
  samples: [F32],
  format: Format,
  mains: Mains,
  weak_spans: [Span],
  full_scale: FullScale = :own_peak,
) -> Hum {
  claim result.channels == format.channels
  claim every span in weak_spans {
    every frame in span.start..span.end { not result.knows(frame) }
  }

  low = LowBand(samples, format)
  is_followed = followed_edges(low.hop_count, low.frames_per_hop, weak_spans)
  followed = runs(is_followed)
  var hum = Hum { channels: format.channels, frames_per_hop: low.frames_per_hop, is_followed }
  if followed.is_empty() { return hum }

  scale = match full_scale {
    :own_peak => low.full_scale
    :at_least(least) => max(low.full_scale, least)
  }

  bands = low.bands(mains, List.filled(low.hop_count, 1.0), harmonic_count)
  hum.bands = parallel.map(bands, band => {
    clarities = clarity(band.phasors, scale)
    Band { ..band, phasors: hum_in(band.phasors, clarities, followed) }
  })

  hum.waves = waves_of(format, mains, low.frames_per_hop)
  hum
}

// A hum that's known all through a recording. Its bands have a phasor for each edge of a hop.
pub fn Hum.of_bands(take bands: List<Band>, low: LowBand, format: Format, mains: Mains) -> Hum {
  claim result.channels == format.channels

  silent = Hum { channels: format.channels, frames_per_hop: low.frames_per_hop, is_followed: [] }
  if bands.all(band => band.phasors.all(phasor => phasor == Phasor {})) { return silent }
  Hum {
    ..silent,
    is_followed: List.filled(low.hop_count + 1, true),
    bands,
    waves: waves_of(format, mains, low.frames_per_hop),
  }
}

fn waves_of(format: Format, mains: Mains, frames_per_hop: Size) -> List<Wave> {
  List.filled_by(harmonic_count, at => {
    Wave(F64(at + 1) * mains.hertz / F64(format.sample_rate), frames_per_hop)
  })
}

// Returns the hum's root mean square, over the whole recording and all of its channels.
pub fn Hum.level(self) -> F64 {
  power = math.sum_of(@bands, band => mean_of(band.phasors, phasor => phasor.power()) / 2.0)
  (power / F64(@channels.count)).sqrt()
}

fn Hum.is_known(self, hop: Size) -> Bool {
  @is_followed.get(hop) == true or @is_followed.get(hop + 1) == true
}

pub spec fn Hum.knows(self, frame: Int) -> Bool { @is_known(frame / @frames_per_hop) }

// Returns one hop of the hum in one channel.
fn Hum.tone(self, hop: Size, channel: Size) -> List<F32> {
  var tone = List.filled(@frames_per_hop, F32(0))
  for band in @bands {
    if band.channel == channel { @waves[band.harmonic - 1].add(band.phasors, hop, edit tone) }
  }

  tone
}

// A sample less the hum at its own frame and channel, or just as it was if the hum isn't known
// there.
pub spec fn Hum.taken_from(self, sample: F32, frame: Int, channel: Int) -> F32 {
  hop = frame / @frames_per_hop
  if @knows(frame) { sample - @tone(hop, channel)[frame % @frames_per_hop] } else { sample }
}

// The samples begin at `first_hop` of the recording that the hum was measured in.
pub fn Hum.remove_from(self, edit samples: [F32], first_hop: Size = 0) {
  require samples.size % @channels.count == 0

  spec count = @channels.count
  spec first = first_hop * @frames_per_hop
  claim every at in 0..samples.size {
    identical(samples[at], @taken_from((old samples)[at], first + at / count, at % count))
  }

  samples_per_hop = @frames_per_hop * @channels.count
  samples.parallel_chunks(samples_per_hop, (start, edit part) => {
    invariant every at in 0..samples.size {
      identical(
        samples[at],
        if at < start {
          @taken_from((old samples)[at], first + at / count, at % count)
        } else {
          (old samples)[at]
        },
      )
    }

    @remove_from_hop(first_hop + start / samples_per_hop, edit part)
  })
}

fn Hum.remove_from_hop(self, hop: Size, edit samples: [F32]) {
  require samples.size % @channels.count == 0, samples.size <= @frames_per_hop * @channels.count

  spec width = @channels.count
  claim every at in 0..samples.size {
    identical(
      samples[at],
      @taken_from((old samples)[at], hop * @frames_per_hop + at / width, at % width),
    )
  }

  if not @is_known(hop) { return }

  count = @channels.count
  for channel in 0..count {
    invariant every at in 0..samples.size {
      identical(
        samples[at],
        if at % count < channel {
          (old samples)[at] - @tone(hop, at % count)[at / count]
        } else {
          (old samples)[at]
        },
      )
    }

    tone = @tone(hop, channel)
    spec before = samples
    for frame in 0..samples.size / count {
      invariant every at in 0..samples.size {
        identical(
          samples[at],
          if at % count == channel and at / count < frame {
            before[at] - tone[at / count]
          } else {
            before[at]
          },
        )
      }

      samples[frame * count + channel] -= tone[frame]
    }
  }
}

fn followed_edges(hop_count: Size, frames_per_hop: Size, weak_spans: [Span]) -> List<Bool> {
  claim every span in weak_spans {
    every edge in span.start / frames_per_hop..span.end.ceil_div(frames_per_hop) + 1 {
      result.get(edge) == false
    }
  }

  var is_followed = List.filled(hop_count + 1, true)
  for span in weak_spans {
    (first, last) = (span.start / frames_per_hop, span.end.ceil_div(frames_per_hop))
    is_followed[first..last + 1].fill(false)
  }

  is_followed
}

// Returns the part of each phasor that's hum. The hum's phase jumps across a weak span, so an
// average never reaches beyond its own run.
fn hum_in(phasors: [Phasor], clarities: [F64], followed: [Run]) -> List<Phasor> {
  var hum = List.filled(phasors.size, Phasor {})
  for run in followed {
    values = List.filled_by(run.end - run.start, at => {
      edge = run.start + at
      if clarities[edge] > 0.0 { Sum { total: phasors[edge], weight: 1.0 } } else { Sum {} }
    })

    heard = phasors[run.start..run.end]
    var later = List.filled(values.size + 1, Sum {}), earlier = Sum {}
    for at, value in reverse values { later[at] = value + later[at + 1].carried_to(heard, at) }
    for at, value in values {
      earlier = earlier.carried_to(heard, at)
      both = earlier + later[at]
      hum[run.start + at] = both.total / max(both.weight, full_weight)
      earlier += value
    }
  }

  hum
}

data Sum { total: Phasor = Phasor {}, weight: F64 = 0.0 }
Sum is vector

// Carries an average on by one hop, unless its hum has stopped there. Subtracting a tone from a
// band that holds under half as much can only add sound. A note may cancel the hum, but only for a
// moment.
fn Sum.carried_to(self, heard: [Phasor], at: Size) -> Sum {
  has_stopped = heard[max(at - 1, 0)..min(at + 2, heard.size)].all(phasor => {
    2.0 * phasor.amplitude() * @weight < @total.amplitude()
  })

  if has_stopped { Sum {} } else { self * decay }
}

// One hop of a harmonic, starting at a phase of 0. `ramp` rises from 0 toward 1.
type Wave { turns_per_hop: F64, cosines: List<F32>, sines: List<F32>, ramp: List<F32> }

fn Wave.new(turns_per_frame: F64, frames: Size) -> Wave {
  phasors = List.filled_by(frames, frame => Phasor.of_turns(turns_per_frame * F64(frame)))
  Wave {
    turns_per_hop: turns_per_frame * F64(frames),
    cosines: phasors.map(phasor => F32(phasor.re)),
    sines: phasors.map(phasor => F32(phasor.im)),
    ramp: List.filled_by(frames, frame => F32(frame) / F32(frames)),
  }
}

// Adds this harmonic's hum for one hop. It moves in a straight line between the hop's two phasors.
simd fn Wave.add(self, hum: [Phasor], hop: Size, edit tone: [F32]) {
  require @cosines.size == tone.size, @sines.size == tone.size, @ramp.size == tone.size

  if hum[hop] == Phasor {} and hum[hop + 1] == Phasor {} { return }

  start = Phasor.of_turns(@turns_per_hop * F64(hop))
  (from, change) = (hum[hop] * start, (hum[hop + 1] - hum[hop]) * start)
  (re, im, re_change, im_change) = (F32(from.re), F32(from.im), F32(change.re), F32(change.im))
  for at in 0..tone.size {
    tone[at] += (re + re_change * @ramp[at]) * @cosines[at]
      - (im + im_change * @ramp[at]) * @sines[at]
  }
}
