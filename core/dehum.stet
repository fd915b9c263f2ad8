// Takes the hum out of a recording that has been steadied.
//
// The hum is now at exact multiples of the mains frequency. A notch filter would also cut any note
// that's sung there, so we measure each harmonic where it's clear of the singing, and subtract a
// tone of just that amplitude and phase.

import parallel
import ./bands { Band, LowBand, Phasor, harmonic_count }
import ./clarity { clarity }
import ./format { Format, Mains }
import ./runs { Run, runs }
import ./time_map { Span }

// A clear value's weight in the average falls by this factor with each hop of distance, so it
// halves in 0.2 s. Under a sung note, the average is carried over from both sides.
const decay = 0.933

// With less weight than this, the subtraction fades out. That's 2 s from the last clear hum.
const full_weight = 0.015

const hops_per_job = 16

// Leaves the weak spans as they are. The hum's phase isn't known there, so subtracting a tone could
// add hum instead.
pub fn remove_hum(edit samples: [F32], format: Format, mains: Mains, weak_spans: [Span]) {
  low = LowBand(samples, format)
  followed = followed_edges(low, weak_spans)
  if followed.is_empty() { return }

  bands = low.bands(mains, List.filled(low.hop_count, 1.0), harmonic_count)
  hums = parallel.map(bands, band => {
    clarities = clarity(band.phasors, low.full_scale)
    Band { ..band, phasors: hum_in(band.phasors, clarities, followed) }
  })

  waves = List.filled_by(harmonic_count, at => {
    Wave(F64(at + 1) * mains.hertz / F64(format.sample_rate), low.frames_per_hop)
  })

  count = format.channels.count
  samples_per_hop = low.frames_per_hop * count
  samples.parallel_chunks(hops_per_job * samples_per_hop, (start, edit part) => {
    var tone = List.filled(low.frames_per_hop, F32(0))
    for offset in 0..part.size by samples_per_hop {
      hop = (start + offset) / samples_per_hop
      for channel in 0..count {
        tone.fill(0.0)
        for hum in hums {
          if hum.channel == channel { waves[hum.harmonic - 1].add(hum.phasors, hop, edit tone) }
        }

        for frame in 0..min(part.size - offset, samples_per_hop) / count {
          part[offset + frame * count + channel] -= tone[frame]
        }
      }
    }
  })
}

// Returns the runs of edges whose hops on both sides are free of weak frames.
fn followed_edges(low: LowBand, weak_spans: [Span]) -> List<Run> {
  var is_followed = List.filled(low.hop_count + 1, true)
  for span in weak_spans {
    (first, last) = (span.start / low.frames_per_hop, span.end.ceil_div(low.frames_per_hop))
    is_followed[first..last + 1].fill(false)
  }

  runs(is_followed)
}

// Returns the part of each phasor that's hum. The hum's phase jumps across a weak span, so an
// average never reaches beyond its own run.
fn hum_in(phasors: [Phasor], clarities: [F64], followed: [Run]) -> List<Phasor> {
  var hum = List.filled(phasors.size, Phasor {})
  for run in followed {
    values = List.filled_by(run.end - run.start, at => {
      edge = run.start + at
      if clarities[edge] > 0.0 { Sum { total: phasors[edge], weight: 1.0 } } else { Sum {} }
    })

    var later = List.filled(values.size + 1, Sum {}), earlier = Sum {}
    for at, value in reverse values { later[at] = value + later[at + 1] * decay }
    for at, value in values {
      both = earlier + later[at]
      hum[run.start + at] = both.total / max(both.weight, full_weight)
      earlier = (earlier + value) * decay
    }
  }

  hum
}

data Sum { total: Phasor = Phasor {}, weight: F64 = 0.0 }
Sum is vector

// One hop of a harmonic, starting at a phase of 0. `ramp` rises from 0 toward 1.
type Wave { turns_per_hop: F64, cosines: List<F32>, sines: List<F32>, ramp: List<F32> }

fn Wave.new(turns_per_frame: F64, frames: Size) -> Wave {
  phasors = List.filled_by(frames, frame => Phasor.of_turns(turns_per_frame * F64(frame)))
  Wave {
    turns_per_hop: turns_per_frame * F64(frames),
    cosines: phasors.map(phasor => F32(phasor.re)),
    sines: phasors.map(phasor => F32(phasor.im)),
    ramp: List.filled_by(frames, frame => F32(frame) / F32(frames)),
  }
}

// Adds this harmonic's hum for one hop. It moves in a straight line between the hop's two phasors.
simd fn Wave.add(self, hum: [Phasor], hop: Size, edit tone: [F32]) {
  require @cosines.size == tone.size, @sines.size == tone.size, @ramp.size == tone.size

  if hum[hop] == Phasor {} and hum[hop + 1] == Phasor {} { return }

  start = Phasor.of_turns(@turns_per_hop * F64(hop))
  (from, change) = (hum[hop] * start, (hum[hop + 1] - hum[hop]) * start)
  (re, im, re_change, im_change) = (F32(from.re), F32(from.im), F32(change.re), F32(change.im))
  for at in 0..tone.size {
    tone[at] += (re + re_change * @ramp[at]) * @cosines[at]
      - (im + im_change * @ramp[at]) * @sines[at]
  }
}
