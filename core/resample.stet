// Reads a recording along a time map, with a windowed sinc filter.

part resample_model

import ./filters { low_pass_tap }
import ./format { Channels }
import ./time_map { Span, TimeMap, units_per_frame }

// Each frame of output is made from this many frames of the tape on each side.
const reach = 32

// The filter is tabulated at this many points between one frame and the next.
const phases = 256
const units_per_phase = units_per_frame / phases

// The filter's sums run side by side in this many lanes.
const lanes = 16

const frames_per_job = 8192

// A row of taps for each phase. In stereo each tap is doubled, to line up with the samples.
type Kernel { channels: Channels, taps: List<F32> }
  claim @taps.size == (phases + 1) * 2 * reach * @channels.count
  claim if @channels is :stereo {
    every at in 0..@taps.size / 2 { identical(@taps[2 * at], @taps[2 * at + 1]) }
  }

fn Kernel.new(map: TimeMap, channels: Channels) -> Kernel {
  // Speeding the tape up raises every pitch, so what would be raised too high is filtered out.
  cutoff = min(1.0, F64(units_per_frame) / F64(map.largest_step()))
  var taps = List.filled((phases + 1) * 2 * reach * channels.count, F32(0))
  for at in 0..(phases + 1) * 2 * reach {
    offset = F64(at % (2 * reach) - (reach - 1)) - F64(at / (2 * reach)) / F64(phases)
    taps.chunk(at, channels.count).fill(F32(low_pass_tap(offset, reach, cutoff)))
  }

  Kernel { channels, taps }
}

// Returns the frames of the tape that a span of the output is made from.
pub fn frames_read(map: TimeMap, span: Span) -> Span {
  Span {
    start: max(map.position(span.start) / units_per_frame - reach, 0),
    end: min(map.position(span.end) / units_per_frame + reach + 1, map.input_frames),
  }
}

// Fills the output with the tape's sound at each of the map's positions, from its frame `first` on.
// The input leaves out the tape's first `skipped` frames, and has to hold all that are read.
pub fn resample(
  input: [F32],
  channels: Channels,
  map: TimeMap,
  edit output: [F32],
  first: Size = 0,
  skipped: Size = 0,
) {
  require output.size % channels.count == 0
  require first + output.size / channels.count <= map.output_frames
  require holds_frames_read(input, skipped, channels, map, first, output.size / channels.count)

  // Every channel of each frame is read at the one position that the map gives for it.
  spec count = channels.count
  claim every at in 0..output.size {
    identical(
      output[at],
      sound_at(input, channels, map, position_in(map, first + at / count, skipped), at % count),
    )
  }

  claim if map.is_untouched {
    identical(output, input[(first - skipped) * count..][..output.size])
  }

  if map.is_untouched {
    output.copy_from(input[(first - skipped) * channels.count..][..output.size])
    return
  }

  prove every frame in first..map.output_frames { position_in(map, frame, skipped) >= 0 }

  kernel = Kernel(map, channels)
  output.parallel_chunks(frames_per_job * channels.count, (start, edit part) => {
    invariant every at in 0..min(start, output.size) {
      identical(
        output[at],
        kernel.sample_at(input, position_in(map, first + at / count, skipped), at % count),
      )
    }

    resample_part(input, skipped, kernel, map, first + start / channels.count, edit part)
  })
}

fn holds_frames_read(
  input: [F32],
  skipped: Size,
  channels: Channels,
  map: TimeMap,
  first: Size,
  frames: Size,
) -> Bool {
  needed = frames_read(map, Span { start: first, end: first + frames })
  skipped <= needed.start and needed.end <= skipped + input.size / channels.count
}

// Where a frame of the output is read from, in an input that leaves out some frames of the tape.
inline fn position_in(map: TimeMap, frame: Size, skipped: Size) -> Int {
  map.position(frame) - skipped * units_per_frame
}

simd fn resample_part(
  input: [F32],
  skipped: Size,
  kernel: Kernel,
  map: TimeMap,
  first: Size,
  edit part: [F32],
) {
  proved require every frame in first..map.output_frames { position_in(map, frame, skipped) >= 0 }

  proved require first + part.size / kernel.channels.count <= map.output_frames
  spec width = kernel.channels.count
  claim every at in 0..part.size / width * width {
    identical(
      part[at],
      kernel.sample_at(input, position_in(map, first + at / width, skipped), at % width),
    )
  }

  count = kernel.channels.count
  for at in 0..part.size / count {
    invariant every done in 0..at * count {
      identical(
        part[done],
        kernel.sample_at(input, position_in(map, first + done / count, skipped), done % count),
      )
    }

    (left, right) = kernel.frame_at(input, position_in(map, first + at, skipped))
    match kernel.channels {
      :mono => part[at] = left + right
      :stereo => (part[2 * at], part[2 * at + 1]) = (left, right)
    }
  }
}

// Returns the left and right samples at one position. In mono they're two halves of one sum.
inline fn Kernel.frame_at(self, input: [F32], position: Int) -> (F32, F32) {
  spec reached = excerpt(input, @channels, position)
  claim if position >= 0 {
    identical(result.0, @total(position % units_per_frame, reached, 0, lanes / 2))
      and identical(result.1, @total(position % units_per_frame, reached, 1, lanes / 2))
  }

  width = 2 * reach * @channels.count
  first = (position / units_per_frame - (reach - 1)) * @channels.count
  fraction = position % units_per_frame
  if 0 <= first <= input.size - width { return @apply(input[first..first + width], fraction) }

  // There's silence beyond the tape's ends.
  @apply(List.filled_by(width, at => input.get(first + at) else F32(0)), fraction)
}

inline fn Kernel.apply(self, samples: [F32], fraction: Int) -> (F32, F32) {
  claim if samples.size % lanes == 0 and fraction >= 0 {
    identical(result.0, @total(fraction, samples, 0, lanes / 2))
      and identical(result.1, @total(fraction, samples, 1, lanes / 2))
  }

  below = @taps.chunk(fraction / units_per_phase, samples.size)
  above = @taps.chunk(fraction / units_per_phase + 1, samples.size)
  share = F32(fraction % units_per_phase) / F32(units_per_phase)
  var sums = [F32(0); lanes], at: Size = 0
  while at + lanes <= samples.size {
    invariant at % lanes == 0 and at <= samples.size
    invariant if fraction >= 0 {
      every lane in 0..lanes {
        identical(sums[lane], @lane_sum(fraction, samples, lane, at))
      }
    }

    for lane in 0..lanes {
      invariant if fraction >= 0 {
        every other in 0..lanes {
          identical(
            sums[other],
            @lane_sum(fraction, samples, other, if other < lane { at + lanes } else { at }),
          )
        }
      }

      tap = below[at + lane] + share * (above[at + lane] - below[at + lane])
      sums[lane] += tap * samples[at + lane]
    }

    at += lanes
  }

  var left = F32(0), right = F32(0)
  for pair in 0..lanes / 2 {
    invariant if samples.size % lanes == 0 and fraction >= 0 {
      identical(left, @total(fraction, samples, 0, pair))
        and identical(right, @total(fraction, samples, 1, pair))
    }

    left += sums[2 * pair]
    right += sums[2 * pair + 1]
  }

  (left, right)
}
