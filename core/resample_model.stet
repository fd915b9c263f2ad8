// A plain account of what the resampler works out, for claims to use, and the proof that it treats
// the two channels of a stereo tape alike.

part of resample

// The tape's sound in one channel, at a position of a map.
pub spec fn sound_at(
  input: [F32],
  channels: Channels,
  map: TimeMap,
  position: Int,
  channel: Int,
) -> F32 {
  if map.is_untouched {
    return input.get(position / units_per_frame * channels.count + channel) else F32(0)
  }

  Kernel(map, channels).sample_at(input, position, channel)
}

spec fn Kernel.sample_at(self, input: [F32], position: Int, channel: Int) -> F32 {
  opaque
  (fraction, reached) = (position % units_per_frame, excerpt(input, @channels, position))
  match @channels {
    :mono => @total(fraction, reached, 0, lanes / 2) + @total(fraction, reached, 1, lanes / 2)
    :stereo => @total(fraction, reached, channel, lanes / 2)
  }
}

// The samples that the filter reaches, with silence beyond the tape's ends.
spec fn excerpt(input: [F32], channels: Channels, position: Int) -> [F32] {
  first = (position / units_per_frame - (reach - 1)) * channels.count
  range_list(0, 2 * reach * channels.count).map(at => input.get(first + at) else F32(0))
}

spec fn Kernel.tap(self, fraction: Int, width: Int, at: Int) -> F32 {
  below = @taps.get(fraction / units_per_phase * width + at) else F32(0)
  above = @taps.get((fraction / units_per_phase + 1) * width + at) else F32(0)
  below + F32(fraction % units_per_phase) / F32(units_per_phase) * (above - below)
}

// The sum in one lane, over the samples before `end`.
spec fn Kernel.lane_sum(self, fraction: Int, samples: [F32], lane: Int, end: Int) -> F32 {
  if end <= 0 { return 0.0 }
  at = end - lanes + lane
  @lane_sum(fraction, samples, lane, end - lanes)
    + @tap(fraction, samples.size, at) * (samples.get(at) else F32(0))
}

// The sum of a channel's lanes, in the first few pairs of them.
spec fn Kernel.total(self, fraction: Int, samples: [F32], channel: Int, pairs: Int) -> F32 {
  if pairs <= 0 { return 0.0 }
  @total(fraction, samples, channel, pairs - 1)
    + @lane_sum(fraction, samples, 2 * (pairs - 1) + channel, samples.size)
}

// An excerpt that holds all the frames that a span reads gives it the same sound as the whole tape.
pub proof fn excerpt_is_enough(
  tape: [F32],
  held: [F32],
  skipped: Size,
  channels: Channels,
  map: TimeMap,
  span: Span,
  frame: Size,
  channel: Size,
) {
  require span.start <= frame < span.end <= map.output_frames, channel < channels.count
  require tape.size == map.input_frames * channels.count
  require holds_frames_read(held, skipped, channels, map, span.start, span.size())
  require skipped * channels.count + held.size <= tape.size
  require every at in 0..held.size { identical(held[at], tape[skipped * channels.count + at]) }

  claim identical(
    sound_at(held, channels, map, map.position(frame) - skipped * units_per_frame, channel),
    sound_at(tape, channels, map, map.position(frame), channel),
  )

  time_map.keeps_order(map, span.start, frame)
  time_map.keeps_order(map, frame, span.end)
  (position, shifted) = (map.position(frame), position_in(map, frame, skipped))
  prove identical(excerpt(held, channels, shifted), excerpt(tape, channels, position))
}

// What comes out of a channel depends only on what went into it, and not on which side that was. So
// neither channel leaks into the other, or is read earlier or later than it.
pub proof fn channels_are_read_alike(
  map: TimeMap,
  position: Size,
  a: [F32],
  a_channel: Int,
  b: [F32],
  b_channel: Int,
) {
  require 0 <= a_channel < 2, 0 <= b_channel < 2, a.size == b.size, a.size % 2 == 0
  require hold_same_sound(a, a_channel, b, b_channel)

  claim identical(
    sound_at(a, :stereo, map, position, a_channel),
    sound_at(b, :stereo, map, position, b_channel),
  )

  kernel = Kernel(map, :stereo)
  totals_agree(
    kernel,
    position % units_per_frame,
    excerpt(a, :stereo, position),
    a_channel,
    excerpt(b, :stereo, position),
    b_channel,
    lanes / 2,
  )
}

pub spec fn hold_same_sound(a: [F32], a_channel: Int, b: [F32], b_channel: Int) -> Bool {
  every frame in 0..a.size / 2 {
    identical(a.get(2 * frame + a_channel), b.get(2 * frame + b_channel))
  }
}

proof fn totals_agree(
  kernel: Kernel,
  fraction: Int,
  a: [F32],
  a_channel: Int,
  b: [F32],
  b_channel: Int,
  pairs: Int,
) {
  require kernel.channels is :stereo, 0 <= fraction < units_per_frame, pairs <= lanes / 2
  require 0 <= a_channel < 2, 0 <= b_channel < 2, a.size == 4 * reach, b.size == 4 * reach
  require hold_same_sound(a, a_channel, b, b_channel)

  claim identical(
    kernel.total(fraction, a, a_channel, pairs),
    kernel.total(fraction, b, b_channel, pairs),
  )

  if pairs > 0 {
    totals_agree(kernel, fraction, a, a_channel, b, b_channel, pairs - 1)
    lanes_agree(kernel, fraction, a, a_channel, b, b_channel, pairs - 1, a.size)
  }
}

proof fn lanes_agree(
  kernel: Kernel,
  fraction: Int,
  a: [F32],
  a_channel: Int,
  b: [F32],
  b_channel: Int,
  pair: Int,
  end: Int,
) {
  require kernel.channels is :stereo, 0 <= fraction < units_per_frame
  require 0 <= pair < lanes / 2, end % lanes == 0, end <= a.size
  require 0 <= a_channel < 2, 0 <= b_channel < 2, a.size == 4 * reach, b.size == 4 * reach
  require hold_same_sound(a, a_channel, b, b_channel)

  claim identical(
    kernel.lane_sum(fraction, a, 2 * pair + a_channel, end),
    kernel.lane_sum(fraction, b, 2 * pair + b_channel, end),
  )

  if end > 0 {
    lanes_agree(kernel, fraction, a, a_channel, b, b_channel, pair, end - lanes)
  }
}
