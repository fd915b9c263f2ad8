// Steadies the pitch of a tape recording, by following the mains hum that was recorded with it.
//
// Make a Plan from the recording, ask it how long the output will be, and have it restore the
// recording, or just a part of it, into a buffer of that size. A frame is one sample from each
// channel.
//
// This file has the calls that Rust sees, and what each one claims. The rest is in plan/.

part plan/planning, plan/restoring, plan/terms, plan/laws, plan/lemmas

import ./core/bands { LowBand }
import ./core/dehum { FullScale, Hum, context_of }
import ./core/format { Format, Mains }
import ./core/player { PlayerHum }
import ./core/resample { excerpt_is_enough, frames_read, resample, sound_at }
import ./core/time_map { FrameCount, Reading, Span, Step, TimeMap }
import ./core/tracking { track }

// Positions on the tape count in these parts of a frame.
export const units_per_frame = time_map.units_per_frame

pub type Problem =
  // A stereo recording has an odd number of samples.
  | half_frame
  // The sample at this index isn't a number from -1e30 to 1e30.
  | bad_sample(Size)
  // The input isn't as long as the recording that the plan was made from.
  | wrong_input_size(expected: Size)
  // The output isn't as long as the plan announced.
  | wrong_output_size(expected: Size)

Problem is Shown {
  fn text(self) -> Text {
    match self {
      :half_frame => "a stereo recording needs an even number of samples"
      :bad_sample(at) => "sample {at} isn't a number from -1e30 to 1e30"
      :wrong_input_size(expected) => "the plan is for a recording of {expected} samples"
      :wrong_output_size(expected) => "the output needs exactly {expected} samples"
    }
  }
}

// Why a part was refused. These aren't cases of Problem, since Rust callers match all of those.
pub type BadPart =
  | ends_before_start
  // The recording has only this many frames.
  | ends_past_input(frames: Size)

BadPart is Shown {
  fn text(self) -> Text {
    match self {
      :ends_before_start => "a part can't end before it starts"
      :ends_past_input(frames) => "a part can't end past the recording's {frames} frames"
    }
  }
}

// A stretch where the hum was too weak to follow, so that any wobble in it is left as it was.
// Each range is in frames, and leaves out its end.
pub data WeakStretch { input_start: Size, input_end: Size, output_start: Size, output_end: Size }

// What was learned from one recording's hum. It doesn't keep the samples. `full_scale` is the
// whole tape's, which a quiet part wouldn't show.
pub type Plan { format: Format, mains: Mains, player: PlayerHum?, map: TimeMap, full_scale: F64 }
  claim if @player is some(named) { named.hum.channels == @format.channels }

// Follows the hum through a whole recording, and builds the map of the tape's speed.
export fn Plan.new(input: [F32], format: Format, mains: Mains) -> Plan fails Problem {
  require input.size <= time_map.max_frames, "a recording can't be over a terabyte"

  claim fails == (input.size % format.channels.count != 0 or not input.all(is_sound))
  claim if succeeds { result.input_samples() == input.size }
  claim if succeeds {
    result.format == format and result.mains == mains and result.player is none
  }

  // The map starts at the tape's first frame, and the output ends just where the tape does.
  spec tape_end = input.size / format.channels.count * units_per_frame
  claim if succeeds {
    result.tape_position(0) == 0
      and result.tape_position(result.output_frames()) >= tape_end
      and if result.output_frames() > 0 {
        result.tape_position(result.output_frames() - 1) < tape_end
      }
  }

  // Wherever the tracker finds the hum too weak, the map has it as weak.
  claim if succeeds {
    every frame in 0..result.output_frames() {
      if track(LowBand(input, format), mains).is_weak[
        result.map.hop_of(frame, LowBand(input, format).frames_per_hop)
      ] {
        result.map.is_weak(frame)
      }
    }
  }

  check_recording(input, format)
  plan_for(input, format, mains, none)
}

// Makes a plan for a transfer whose player hums, at the frequency of its own mains. The tape's hum
// is followed beneath the player's, and both are taken out.
export fn Plan.with_player(input: [F32], format: Format, mains: Mains, player: Mains) -> Plan
    fails Problem {
  require input.size <= time_map.max_frames, "a recording can't be over a terabyte"

  claim fails == (input.size % format.channels.count != 0 or not input.all(is_sound))
  claim if succeeds { result.input_samples() == input.size }
  claim if succeeds { result.format == format and result.mains == mains }
  claim if succeeds {
    result.player is some(named) and identical(named, PlayerHum(input, format, player))
  }

  // The map starts at the tape's first frame, and the output ends just where the tape does.
  spec tape_end = input.size / format.channels.count * units_per_frame
  claim if succeeds {
    result.tape_position(0) == 0
      and result.tape_position(result.output_frames()) >= tape_end
      and if result.output_frames() > 0 {
        result.tape_position(result.output_frames() - 1) < tape_end
      }
  }

  // Wherever the tracker finds the tape's hum too weak beneath the player's, the map has it as
  // weak.
  claim if succeeds {
    every frame in 0..result.output_frames() {
      if track(LowBand(result.tape_in(input), format), mains, result.player).is_weak[
        result.map.hop_of(frame, LowBand(result.tape_in(input), format).frames_per_hop)
      ] {
        result.map.is_weak(frame)
      }
    }
  }

  check_recording(input, format)
  found = PlayerHum(input, format, player)
  plan_for(found.removed_from(input), format, mains, found)
}

// The number of samples in the recording that the plan was made from, counting every channel.
export fn Plan.input_samples(self) -> Size { @map.input_frames * @format.channels.count }

// The exact number of samples that `restore` writes, counting every channel.
export fn Plan.output_samples(self) -> Size { @map.output_frames * @format.channels.count }

export fn Plan.output_frames(self) -> Size { @map.output_frames }

// How loud the player's hum is. That's the root mean square of what `restore` takes out as the
// player's, over all of the input's samples, with full scale at 1.
export fn Plan.player_hum_level(self) -> F64 {
  claim if @player is none { result == 0.0 }

  @player?.hum.level() else 0.0
}

// Returns the point of the input that a frame of the output is read from, in every channel. Divide
// it by `units_per_frame` to get frames. The frame may be one past the output's last.
export fn Plan.tape_position(self, frame: Size) -> Int {
  require frame <= @output_frames(), "that frame is past the end of the output"

  @map.position(frame)
}

// Returns the stretches where the hum was too weak to follow, in order.
export fn Plan.weak_stretches(self) -> List<WeakStretch> {
  // They hold just the frames that the map has as weak.
  claim every frame in 0..@output_frames() {
    @map.is_weak(frame)
      == any stretch in result { stretch.output_start <= frame < stretch.output_end }
  }

  // No wobble is invented: through each of them, the tape moves at one constant speed.
  claim every stretch in result {
    stretch.output_start < stretch.output_end <= @output_frames()
      and every frame in stretch.output_start + 1..stretch.output_end {
        @advance(frame) == @advance(frame - 1)
      }
  }

  // A stretch's range in the input holds just the frames that the map passes over during it.
  claim every stretch in result {
    stretch.input_start <= stretch.input_end <= @map.input_frames
      and every frame in 0..@map.input_frames {
        (stretch.input_start <= frame < stretch.input_end)
          == (@tape_position(stretch.output_start)
            <= frame * units_per_frame
            < @tape_position(stretch.output_end))
      }
  }

  // A very short stretch may pass over no frame, and the claim above would then allow its empty
  // range to be anywhere. This one says where it is. But it shares `input_frame` with the code, so
  // only the claim above would catch a slip in that.
  claim every stretch in result {
    stretch.input_start == @input_frame(stretch.output_start)
      and stretch.input_end == @input_frame(stretch.output_end)
  }

  // They're in order and never overlap, and there's followed output between each and the next.
  claim every at in 1..result.size {
    result[at - 1].output_end < result[at].output_start
      and result[at - 1].input_end <= result[at].input_start
  }

  proof weak_spans_keep_order(@map)
  @map.weak_spans().map(span => WeakStretch {
    input_start: @input_frame(span.start),
    input_end: @input_frame(span.end),
    output_start: span.start,
    output_end: span.end,
  })
}

// Writes the steadied recording, less its hum, to `output`, which must hold exactly
// `output_samples()`. `input` is the recording that the plan was made from.
export fn Plan.restore(self, input: [F32], edit output: [F32]) fails Problem {
  claim succeeds
    == (input.size == @input_samples() and output.size == @output_samples() and input.all(is_sound))
  claim if fails { identical(output, old output) }

  // Each sample is its own channel of the tape, at the position that `tape_position` reports for
  // its frame, less the hum that's measured there.
  spec tape = @tape_in(input)
  spec count = @format.channels.count
  claim if succeeds {
    every at in 0..output.size {
      identical(
        output[at],
        @hum_of(@steadied(tape, @whole()), @whole())
          .taken_from(@sound(tape, at), at / count, at % count),
      )
    }
  }

  // Nothing more is taken from a stretch that `weak_stretches` reports.
  claim if succeeds {
    every stretch in @weak_stretches() {
      every at in stretch.output_start * count..stretch.output_end * count {
        identical(output[at], @sound(tape, at))
      }
    }
  }

  // A tape that's flagged whole comes out unchanged, apart from the hum of a named player.
  claim if succeeds and @is_flagged_whole() and @player is none { identical(output, input) }
  claim if succeeds and @is_flagged_whole() and @player is some(named) {
    output.size == input.size and every at in 0..input.size {
      identical(output[at], named.hum.taken_from(input[at], at / count, at % count))
    }
  }

  if input.size != @input_samples() { fail :wrong_input_size(@input_samples()) }
  if output.size != @output_samples() { fail :wrong_output_size(@output_samples()) }
  @restore_span(input, @whole(), edit output)
  proof flagged_samples_are_weak(self)
  proof is_untouched_if_flagged_whole(self)
  prove if @map.is_untouched { identical(output, tape) }
}

// The exact number of samples in one part of the output, counting every channel. `start` is the
// part's first frame and `end` is the frame after its last, both counted in the input.
export fn Plan.part_samples(self, start: Size, end: Size) -> Size fails BadPart {
  claim succeeds == @has_part(start, end)
  claim if succeeds {
    result == (@map.output_frame(end) - @map.output_frame(start)) * @format.channels.count
  }

  @samples_in(@span_of(start, end).size())
}

// Returns the weak stretches that fall in a part, cut at its ends. Their frames in the output count
// from the part's start, and those in the input from the recording's.
export fn Plan.part_weak_stretches(self, start: Size, end: Size) -> List<WeakStretch>
    fails BadPart {
  claim succeeds == @has_part(start, end)
  claim if succeeds and start == end { result.is_empty() }
  claim if succeeds and start == 0 and end == @map.input_frames { result == @weak_stretches() }

  // They hold just the part's weak frames.
  spec first = @map.output_frame(start)
  spec last = @map.output_frame(end)
  claim if succeeds {
    every frame in first..last {
      @map.is_weak(frame)
        == any stretch in result { stretch.output_start <= frame - first < stretch.output_end }
    }
  }

  // None of them is empty in the output, or reaches outside the part.
  claim if succeeds {
    every stretch in result {
      stretch.output_start < stretch.output_end <= last - first
        and start <= stretch.input_start <= stretch.input_end <= end
    }
  }

  // Each is one of the whole's, and has the same frames of the input, apart from what's cut off.
  claim if succeeds {
    every stretch in result {
      any whole in @weak_stretches() {
        whole.output_start <= first + stretch.output_start < whole.output_end
          and stretch.input_start == max(whole.input_start, start)
          and stretch.input_end == min(whole.input_end, end)
      }
    }
  }

  span = @span_of(start, end)
  proof overlapping_stretches_meet_the_part(self, start, end)
  @weak_stretches()
    .filter(stretch => max(stretch.output_start, span.start) < min(stretch.output_end, span.end))
    .map(stretch => WeakStretch {
      input_start: max(stretch.input_start, start),
      input_end: min(stretch.input_end, end),
      output_start: max(stretch.output_start, span.start) - span.start,
      output_end: min(stretch.output_end, span.end) - span.start,
    })
}

// Writes one part of the steadied recording, less its hum, to `output`, which must hold exactly
// `part_samples(start, end)`. `input` is the whole recording that the plan was made from, but only
// the part and up to half a minute on each side of it are read.
export fn Plan.restore_part(self, input: [F32], start: Size, end: Size, edit output: [F32])
    fails BadPart | Problem {
  spec count = @format.channels.count
  spec fits = @has_part(start, end)
    and input.size == @input_samples()
    and output.size == @part_samples(start, end)
  claim if fits and input.all(is_sound) { succeeds }
  claim if succeeds {
    fits and every at in start * count..end * count { is_sound(input[at]) }
  }

  claim if fails { identical(output, old output) }

  // Each sample is the tape's sound just as the whole has it, less the hum that's measured around
  // the part.
  spec tape = @tape_in(input)
  spec first = @map.output_frame(start)
  spec heard = context_of(@span_of(start, end), @output_frames(), @format)
  claim if succeeds and @tape_in(input) returns _ {
    every at in 0..output.size {
      identical(
        output[at],
        @hum_of(@steadied(tape, heard), heard).taken_from(
          @sound(tape, first * count + at),
          first - heard.start + at / count,
          at % count,
        ),
      )
    }
  }

  // Nothing more is taken from a stretch that `part_weak_stretches` reports.
  claim if succeeds and @tape_in(input) returns _ {
    every stretch in @part_weak_stretches(start, end) {
      every at in stretch.output_start * count..stretch.output_end * count {
        identical(output[at], @sound(tape, first * count + at))
      }
    }
  }

  // A part of a tape that's flagged whole is just those samples, less the hum of a named player.
  claim if succeeds and @tape_in(input) returns _ and @is_flagged_whole() {
    identical(output, tape[start * count..end * count])
  }

  span = @span_of(start, end)
  size = @samples_in(span.size())
  if input.size != @input_samples() { fail Problem.wrong_input_size(@input_samples()) }
  if output.size != size { fail Problem.wrong_output_size(size) }

  context = context_of(span, @output_frames(), @format)
  var restored = List.filled(@samples_in(context.size()), F32(0))
  @restore_span(input, context, edit restored)
  output.copy_from(restored[@samples_in(span.start - context.start)..][..size])
  proof is_untouched_if_flagged_whole(self)
}
