// Reads a recording along a time map, with a windowed sinc filter.

part resample_model

import ./filters { low_pass_tap }
import ./format { Channels }
import ./time_map { TimeMap, units_per_frame }

// Each frame of output is made from this many frames of the tape on each side.
const reach = 32

// The filter is tabulated at this many points between one frame and the next.
const phases = 256
const units_per_phase = units_per_frame / phases

// The filter's sums run side by side in this many lanes.
const lanes = 16

const frames_per_job = 8192

// A row of taps for each phase. In stereo each tap is doubled, to line up with the samples.
type Kernel { channels: Channels, taps: List<F32> }
  claim @taps.size == (phases + 1) * 2 * reach * @channels.count
  claim if @channels is :stereo {
    every at in 0..@taps.size / 2 { identical(@taps[2 * at], @taps[2 * at + 1]) }
  }

fn Kernel.new(map: TimeMap, channels: Channels) -> Kernel {
  // Speeding the tape up raises every pitch, so what would be raised too high is filtered out.
  cutoff = min(1.0, F64(units_per_frame) / F64(map.largest_step()))
  var taps = List.filled((phases + 1) * 2 * reach * channels.count, F32(0))
  for at in 0..(phases + 1) * 2 * reach {
    offset = F64(at % (2 * reach) - (reach - 1)) - F64(at / (2 * reach)) / F64(phases)
    taps.chunk(at, channels.count).fill(F32(low_pass_tap(offset, reach, cutoff)))
  }

  Kernel { channels, taps }
}

// Fills the output with the tape's sound at each of the map's positions.
pub fn resample(input: [F32], channels: Channels, map: TimeMap, edit output: [F32]) {
  require input.size == map.input_frames * channels.count
  require output.size == map.output_frames * channels.count

  // Every channel of each frame is read at the one position that the map gives for it.
  claim every at in 0..output.size {
    identical(
      output[at],
      sound_at(input, channels, map, map.position(at / channels.count), at % channels.count),
    )
  }

  claim if map.is_untouched { identical(output, input) }

  if map.is_untouched {
    output.copy_from(input)
    return
  }

  kernel = Kernel(map, channels)
  output.parallel_chunks(frames_per_job * channels.count, (start, edit part) => {
    invariant every at in 0..min(start, output.size) {
      identical(
        output[at],
        kernel.sample_at(input, map.position(at / channels.count), at % channels.count),
      )
    }

    resample_part(input, kernel, map, start / channels.count, edit part)
  })
}

simd fn resample_part(input: [F32], kernel: Kernel, map: TimeMap, first: Size, edit part: [F32]) {
  spec width = kernel.channels.count
  claim every at in 0..part.size / width * width {
    identical(part[at], kernel.sample_at(input, map.position(first + at / width), at % width))
  }

  count = kernel.channels.count
  for at in 0..part.size / count {
    invariant every done in 0..at * count {
      identical(
        part[done],
        kernel.sample_at(input, map.position(first + done / count), done % count),
      )
    }

    (left, right) = kernel.frame_at(input, map.position(first + at))
    match kernel.channels {
      :mono => part[at] = left + right
      :stereo => (part[2 * at], part[2 * at + 1]) = (left, right)
    }
  }
}

// Returns the left and right samples at one position. In mono they're two halves of one sum.
inline fn Kernel.frame_at(self, input: [F32], position: Int) -> (F32, F32) {
  spec reached = excerpt(input, @channels, position)
  claim if position >= 0 {
    identical(result.0, @total(position % units_per_frame, reached, 0, lanes / 2))
      and identical(result.1, @total(position % units_per_frame, reached, 1, lanes / 2))
  }

  width = 2 * reach * @channels.count
  first = (position / units_per_frame - (reach - 1)) * @channels.count
  fraction = position % units_per_frame
  if 0 <= first <= input.size - width { return @apply(input[first..first + width], fraction) }

  // There's silence beyond the tape's ends.
  @apply(List.filled_by(width, at => input.get(first + at) else F32(0)), fraction)
}

inline fn Kernel.apply(self, samples: [F32], fraction: Int) -> (F32, F32) {
  claim if samples.size % lanes == 0 and fraction >= 0 {
    identical(result.0, @total(fraction, samples, 0, lanes / 2))
      and identical(result.1, @total(fraction, samples, 1, lanes / 2))
  }

  below = @taps.chunk(fraction / units_per_phase, samples.size)
  above = @taps.chunk(fraction / units_per_phase + 1, samples.size)
  share = F32(fraction % units_per_phase) / F32(units_per_phase)
  var sums = [F32(0); lanes], at: Size = 0
  while at + lanes <= samples.size {
    invariant at % lanes == 0 and at <= samples.size
    invariant if fraction >= 0 {
      every lane in 0..lanes {
        identical(sums[lane], @lane_sum(fraction, samples, lane, at))
      }
    }

    for lane in 0..lanes {
      invariant if fraction >= 0 {
        every other in 0..lanes {
          identical(
            sums[other],
            @lane_sum(fraction, samples, other, if other < lane { at + lanes } else { at }),
          )
        }
      }

      tap = below[at + lane] + share * (above[at + lane] - below[at + lane])
      sums[lane] += tap * samples[at + lane]
    }

    at += lanes
  }

  var left = F32(0), right = F32(0)
  for pair in 0..lanes / 2 {
    invariant if samples.size % lanes == 0 and fraction >= 0 {
      identical(left, @total(fraction, samples, 0, pair))
        and identical(right, @total(fraction, samples, 1, pair))
    }

    left += sums[2 * pair]
    right += sums[2 * pair + 1]
  }

  (left, right)
}
