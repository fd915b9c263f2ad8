import math { tau }
import random
import ./time_map { Reading, Step }

fn noise(size: Size, seed: Int) -> List<F32> {
  var rng = random.new(seed)
  List.filled_by(size, _ => F32(rng.float() - 0.5))
}

fn map_of(frames: Size, steps: [Step]) -> TimeMap {
  TimeMap(frames, frames / steps.size + 1, steps.map(step => Reading { step, is_weak: false }))
}

fn wavering_map(frames: Size) -> TimeMap {
  map_of(frames, [103, 96, 100, 108].map(percent => units_per_frame * percent / 100))
}

fn resampled(input: [F32], channels: Channels, map: TimeMap) -> List<F32> {
  var output = List.filled(map.output_frames * channels.count, F32.nan())
  resample(input, channels, map, edit output)
  output
}

test "a tape at its true speed is copied exactly" {
  channels = each(Channels.all)
  frames = each(0, 1, 63, 200)
  input = noise(frames * channels.count, 1)
  expect resampled(input, channels, map_of(frames, [units_per_frame])) == input
}

test "a tone is read at the map's positions, to within 90 dB" {
  cycles_per_frame = each(0.01, 0.2, 0.39)
  input = List.filled_by(10_000, at => F32((tau * cycles_per_frame * F64(at)).sin()))
  map = wavering_map(input.size)
  output = resampled(input, :mono, map)
  for frame in 40..output.size - 40 {
    position = F64(map.position(frame)) / F64(units_per_frame)
    expect F64(output[frame]).is_near((tau * cycles_per_frame * position).sin(), 3e-5)
  }
}

test "a tone that would be raised too high is filtered out, and doesn't fold back" {
  input = List.filled_by(1000, at => F32((tau * 0.48 * F64(at)).sin()))
  output = resampled(input, :mono, map_of(input.size, [units_per_frame * 5 / 4]))
  expect output[40..output.size - 40].all(sample => sample.abs() < 1e-4)
}

test "any span comes out just as in the whole, from only the frames that it reads" (
  steps: [Step; 3],
  cuts: [u8; 2],
  channels: Channels,
  is_untouched: Bool,
) {
  (input, count) = (noise(250 * channels.count, 1), channels.count)
  map = TimeMap(250, 100, steps.map(step => Reading { step, is_weak: is_untouched }))
  ends = cuts.map(cut => min(Int(cut), map.output_frames)).sorted()
  span = Span { start: ends[0], end: ends[1] }
  needed = frames_read(map, span)
  var output = List.filled(span.size() * count, F32.nan())
  held = input[needed.start * count..needed.end * count]
  resample(held, channels, map, edit output, span.start, needed.start)
  expect output == resampled(input, channels, map)[span.start * count..span.end * count]
}

test "each channel of a stereo tape comes out as it would alone" {
  sides = [noise(10_000, 1), noise(10_000, 2)]
  map = wavering_map(10_000)
  both = resampled(List.filled_by(20_000, at => sides[at % 2][at / 2]), :stereo, map)
  for side in 0..2 {
    for frame, alone in resampled(sides[side], :mono, map) {
      expect both[2 * frame + side].is_near(alone, 1e-6)
    }
  }
}
