// The time map says which point of the tape each frame of the output is read from. A frame is one
// sample from each channel. The map is kept in whole numbers, so that rounding can't stall it or
// change the output's length.

import ./runs { runs }

// Positions on the tape count in units of 2^-24 of a frame.
pub const units_per_frame = 1 << 24

// A terabyte of mono samples. Any position on such a tape fits in an Int.
pub const max_frames = 1 << 38

pub type FrameCount = Int where 0 <= it <= max_frames

// How far the tape moves for one frame of output, in units.
pub type Step = Int where units_per_frame * 3 / 4 <= it <= units_per_frame * 5 / 4

// What's known of one short hop of the tape. `step` is the step at the hop's middle.
pub data Reading { step: Step, is_weak: Bool }

// The step changes once in this many frames of output, which is under a millisecond at 44.1 kHz.
const block_size = 32

data Block { start: Size, step: Step, is_weak: Bool }

// The frames from `start` up to `end`.
pub data Span { start: Size, end: Size }

pub fn Span.size(self) -> Size { @end - @start }

pub type TimeMap {
  blocks: List<Block>,
  pub readonly input_frames: FrameCount,
  pub readonly output_frames: Size,
  // No hum was followed anywhere, so each frame is read from just where it is.
  pub readonly is_untouched: Bool,
}
  claim @blocks.size == @output_frames / block_size + 1
  claim @blocks[0].start == 0
  claim every at in 1..@blocks.size { follows(@blocks[at - 1], @blocks[at]) }
  // The output ends just where the tape does.
  claim position_at(@blocks, @output_frames) >= @input_frames * units_per_frame
  claim if @output_frames > 0 {
    position_at(@blocks, @output_frames - 1) < @input_frames * units_per_frame
  }
  claim @is_untouched == every at in 0..@output_frames.ceil_div(block_size) { @blocks[at].is_weak }
  claim if @is_untouched {
    @output_frames == @input_frames and every at, block in @blocks {
      block.start == at * block_size * units_per_frame and block.step == units_per_frame
    }
  }

spec fn position_at(blocks: [Block], frame: Int) -> Int {
  block = blocks.get(frame / block_size) else return 0
  block.start + frame % block_size * block.step
}

spec fn follows(before: Block, after: Block) -> Bool {
  after.start == before.start + block_size * before.step
    and if before.is_weak and after.is_weak { after.step == before.step }
}

// Makes the map for a tape that has one reading for every `hop` frames.
pub fn TimeMap.new(input_frames: FrameCount, hop: Size, readings: [Reading]) -> TimeMap {
  require hop > 0, readings.size == input_frames / hop + 1

  claim result.input_frames == input_frames

  // The output ends just where the tape does.
  claim result.position(result.output_frames) >= input_frames * units_per_frame
  claim if result.output_frames > 0 {
    result.position(result.output_frames - 1) < input_frames * units_per_frame
  }

  // A frame is flagged if its reading is weak, and only then, unless the whole tape is flagged.
  claim every frame in 0..result.output_frames {
    result.is_weak(frame) == (result.is_untouched or readings[result.hop_of(frame, hop)].is_weak)
  }

  tape_end = input_frames * units_per_frame
  var blocks = List<Block>(), block = block_at(0, hop, readings)
  while block.start + (block_size - 1) * block.step < tape_end {
    invariant is_judged(block, hop, readings)
      and every done in blocks { is_judged(done, hop, readings) }

    blocks.push(block)
    var next = block_at(block.start + block_size * block.step, hop, readings)
    if block.is_weak and next.is_weak { next.step = block.step }
    block = next
  }

  frames_left = max(tape_end - block.start, 0).ceil_div(block.step)
  output_frames = blocks.size * block_size + frames_left
  blocks.push(block)
  if blocks[..output_frames.ceil_div(block_size)].all(each => each.is_weak) {
    return TimeMap.untouched(input_frames)
  }

  TimeMap { blocks, input_frames, output_frames, is_untouched: false }
}

spec fn is_judged(block: Block, hop: Int, readings: [Reading]) -> Bool {
  hop > 0
    and readings.get(
      min((block.start / units_per_frame + block_size / 2) / hop, readings.size - 1)
    )?.is_weak == block.is_weak
}

// The hop of the tape that decides whether a frame of the output is weak. It's the one at the
// middle of the frame's block.
pub spec fn TimeMap.hop_of(self, frame: Int, hop: Int) -> Int {
  middle = @position(frame - frame % block_size) / units_per_frame + block_size / 2
  min(middle / hop, @input_frames / hop)
}

fn TimeMap.untouched(frames: FrameCount) -> TimeMap {
  blocks = List.filled_by(frames / block_size + 1, at => Block {
    start: at * block_size * units_per_frame,
    step: units_per_frame,
    is_weak: true,
  })

  TimeMap { blocks, input_frames: frames, output_frames: frames, is_untouched: true }
}

// Returns the block that begins at a position. It has the step of the tape at its own middle.
fn block_at(start: Size, hop: Size, readings: [Reading]) -> Block {
  require hop > 0, readings.size > 0

  claim result.start == start
  claim is_judged(result, hop, readings)

  middle = start / units_per_frame + block_size / 2
  last = readings.size - 1
  nearest = readings[min(middle / hop, last)]
  if nearest.is_weak { return Block { start, step: nearest.step, is_weak: true } }

  // The step moves in a straight line from the middle of one hop to the middle of the next.
  offset = max(middle - hop / 2, 0)
  from = readings[min(offset / hop, last)].step
  to = readings[min(offset / hop + 1, last)].step
  Block { start, step: from + (to - from) * (offset % hop) / hop, is_weak: false }
}

// Returns the position on the tape that a frame of the output is read from.
pub inline fn TimeMap.position(self, frame: Size) -> Int {
  require frame <= @output_frames

  block = @blocks[frame / block_size]
  block.start + frame % block_size * block.step
}

// Returns the first frame of the output that's read from this frame of the tape or beyond it. For
// the tape's end, that's the output's end.
pub fn TimeMap.output_frame(self, input_frame: Size) -> Size {
  require input_frame <= @input_frames

  claim result <= @output_frames
  claim every frame in 0..@output_frames {
    (frame < result) == (@position(frame) < input_frame * units_per_frame)
  }

  claim @position(result) >= input_frame * units_per_frame
  claim if input_frame == 0 { result == 0 }
  claim if input_frame == @input_frames { result == @output_frames }
  claim if @is_untouched { result == input_frame }

  found = @output_frames.partition_point(frame => @position(frame) < input_frame * units_per_frame)
  prove every frame in 0..found { @position(frame) <= @position(found - 1) } by {
    keeps_order(self, frame, found - 1)
  }

  found
}

// Returns how far the tape moves from this frame of the output to the next.
pub fn TimeMap.step(self, frame: Size) -> Step {
  require frame < @output_frames

  claim @position(frame + 1) - @position(frame) == result

  @blocks[frame / block_size].step
}

// A later frame of the output is never read from earlier on the tape.
pub proof fn keeps_order(map: TimeMap, earlier: Size, later: Size) {
  require earlier <= later <= map.output_frames

  claim map.position(earlier) <= map.position(later)
  decreases later

  if earlier < later { keeps_order(map, earlier, later - 1) }
}

pub fn TimeMap.largest_step(self) -> Step {
  var largest = @blocks[0].step
  for block in @blocks { largest = max(largest, block.step) }
  largest
}

pub fn TimeMap.is_weak(self, frame: Size) -> Bool {
  require frame < @output_frames

  @blocks[frame / block_size].is_weak
}

pub proof fn is_untouched_if_all_weak(map: TimeMap) {
  require every frame in 0..map.output_frames { map.is_weak(frame) }

  claim map.is_untouched

  prove every at in 0..map.output_frames.ceil_div(block_size) {
    map.is_weak(at * block_size) and map.blocks[at].is_weak
  }
}

// Returns the parts of the output where the hum couldn't be followed, in order.
pub fn TimeMap.weak_spans(self) -> List<Span> {
  claim every frame in 0..@output_frames {
    @is_weak(frame) == any span in result { span.start <= frame < span.end }
  }

  // The tape moves at one constant speed through each.
  claim every span in result {
    span.start < span.end <= @output_frames
      and every frame in span.start + 1..span.end { @step(frame) == @step(frame - 1) }
  }

  claim every at in 1..result.size { result[at - 1].end < result[at].start }

  used_blocks = @blocks[..@output_frames.ceil_div(block_size)]
  runs(used_blocks.map(block => block.is_weak)).map(run => Span {
    start: run.start * block_size,
    end: min(run.end * block_size, @output_frames),
  })
}

// Returns the weak spans that fall in a span, cut at its ends and counted from its start.
pub fn TimeMap.weak_spans_in(self, span: Span) -> List<Span> {
  claim every frame in span.start..min(span.end, @output_frames) {
    if @is_weak(frame) {
      any weak in result { weak.start <= frame - span.start < weak.end }
    }
  }

  @weak_spans()
    .filter(weak => max(weak.start, span.start) < min(weak.end, span.end))
    .map(weak => Span {
      start: max(weak.start, span.start) - span.start,
      end: min(weak.end, span.end) - span.start,
    })
}
