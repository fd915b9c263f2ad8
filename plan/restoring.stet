// Finds a span of the output, and writes its sound.

part of steadytape

// Returns the frames of the whole output that are read from a part of the input.
fn Plan.span_of(self, start: Size, end: Size) -> Span fails BadPart {
  claim succeeds == @has_part(start, end)
  claim if succeeds {
    result.start <= result.end <= @output_frames() and every frame in 0..@output_frames() {
      (result.start <= frame < result.end)
        == (start * units_per_frame <= @tape_position(frame) < end * units_per_frame)
    }
  }

  if end < start { fail :ends_before_start }
  if end > @map.input_frames { fail :ends_past_input(@map.input_frames) }
  Span { start: @map.output_frame(start), end: @map.output_frame(end) }
}

fn Plan.samples_in(self, frames: Size) -> Size { frames * @format.channels.count }

fn Plan.whole(self) -> Span { Span { start: 0, end: @output_frames() } }

// The output's end can fall a fraction of a frame past the input's.
fn Plan.input_frame(self, frame: Size) -> Size {
  min(@map.position(frame).ceil_div(units_per_frame), @map.input_frames)
}

// Writes a span of the steadied recording, less the hum that's measured in just that span.
fn Plan.restore_span(self, input: [F32], span: Span, edit output: [F32]) fails Problem {
  spec count = @format.channels.count
  proved require span.start <= span.end <= @output_frames()
  proved require input.size == @input_samples() and output.size == span.size() * count

  spec reached = frames_read(@map, span)
  claim succeeds == every at in reached.start * count..reached.end * count { is_sound(input[at]) }
  claim if fails { identical(output, old output) }

  spec first = span.start * count
  claim if succeeds and span == @whole() { @tape_in(input) returns _ }
  claim if succeeds and @tape_in(input) returns tape {
    every at in 0..output.size {
      identical(
        output[at],
        @hum_of(@steadied(tape, span), span)
          .taken_from(@sound(tape, first + at), at / count, at % count),
      )
    }
  }

  claim if succeeds and @tape_in(input) returns tape {
    every at in 0..output.size {
      if @map.is_weak(span.start + at / count) { identical(output[at], @sound(tape, first + at)) }
    }
  }

  needed = frames_read(@map, span)
  check_samples(input, @samples_in(needed.start), @samples_in(needed.end))
  @steady(input, span, edit output)
  prove if @tape_in(input) returns tape { identical(output, @steadied(tape, span)) }
  hum = @hum_of(output, span)
  prove every frame in span.start..span.end {
    if @map.is_weak(frame) { not hum.knows(frame - span.start) }
  }

  hum.remove_from(edit output)
}

// Writes a span of the steadied recording, with the tape's hum still in it. A player's is taken out
// of a copy of just the frames that are read.
fn Plan.steady(self, input: [F32], span: Span, edit output: [F32]) {
  spec count = @format.channels.count
  proved require span.start <= span.end <= @output_frames()
  proved require input.size == @input_samples() and output.size == span.size() * count

  spec tape = @tape_in(input)
  claim if span == @whole() { @tape_in(input) returns _ }
  claim if @tape_in(input) returns _ {
    every at in 0..output.size { identical(output[at], @sound(tape, span.start * count + at)) }
  }

  channels = @format.channels
  if @player is some(player) {
    needed = frames_read(@map, span)
    first_hop = needed.start / player.hum.frames_per_hop
    skipped = first_hop * player.hum.frames_per_hop
    excerpt = input[skipped * channels.count..needed.end * channels.count]
    cleaned = player.removed_from(excerpt, first_hop)
    prove if span == @whole() { first_hop == 0 and identical(excerpt, input) }
    resample(cleaned, channels, @map, edit output, span.start, skipped)
    prove if @tape_in(input) returns _ {
      every at in 0..output.size { identical(output[at], @sound(tape, span.start * count + at)) }
    } by {
      prove every at in 0..cleaned.size { identical(cleaned[at], tape[skipped * count + at]) }
      prove every at in 0..output.size {
        identical(output[at], @sound(tape, span.start * count + at))
      } by {
        excerpt_is_enough(
          tape,
          cleaned,
          skipped,
          channels,
          @map,
          span,
          span.start + at / count,
          at % count,
        )
      }
    }
  } else {
    resample(input, channels, @map, edit output, span.start)
  }
}

// Measures the hum in a span of the steadied recording. The whole side is judged by its own peak,
// which steadying can take beyond the input's if that clips. A part may be far from any peak, so
// it's given the input's full scale. README.md says how the two can then differ.
fn Plan.hum_of(self, steadied: [F32], span: Span) -> Hum {
  full_scale: FullScale = if span == @whole() { :own_peak } else { :at_least(@full_scale) }
  Hum(steadied, @format, @mains, @map.weak_spans_in(span), full_scale)
}
