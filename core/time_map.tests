const fast: Step = units_per_frame * 5 / 4
const slow: Step = units_per_frame * 3 / 4

fn followed(step: Step) -> Reading { Reading { step, is_weak: false } }
fn weak(step: Step) -> Reading { Reading { step, is_weak: true } }

test "a tape at its true speed maps to itself" {
  frames = each(0, 1, 31, 32, 33, 1000)
  map = TimeMap(frames, 2000, [followed(units_per_frame)])
  expect map.output_frames == frames
  expect map.position(frames) == frames * units_per_frame
  expect map.weak_spans() == []
}

test "longer steps make a shorter output" {
  expect TimeMap(1000, 2000, [followed(fast)]).output_frames == 800
  expect TimeMap(1000, 2000, [followed(slow)]).output_frames == 1334
}

test "a frame of the tape is found in the output, even if the map steps over it" {
  expect [0, 1, 4, 5, 6, 1000].map(at => TimeMap(1000, 2000, [followed(fast)]).output_frame(at))
    == [0, 1, 4, 4, 5, 800]
  expect [0, 1, 3, 1000].map(at => TimeMap(1000, 2000, [followed(slow)]).output_frame(at))
    == [0, 2, 4, 1334]
}

test "the step glides from one reading to the next" {
  map = TimeMap(6399, 3200, [followed(slow), followed(fast)])
  expect map.step(0) == slow and map.step(map.output_frames - 1) == fast
  expect map.largest_step() == fast
  for frame in 1..map.output_frames {
    expect 0 <= map.step(frame) - map.step(frame - 1) <= (fast - slow) / 75
  }
}

test "weak readings are flagged, and keep one step even if they differ" {
  one = units_per_frame
  map = TimeMap(1599, 320, [weak(one), weak(fast), weak(one), followed(one), weak(one)])
  expect map.weak_spans() == [Span { start: 0, end: 960 }, Span { start: 1280, end: 1599 }]
  expect map.step(480) == one
}

test "a tape that's weak throughout maps to itself, whatever its readings' steps" {
  map = TimeMap(1000, 600, [weak(fast), weak(slow)])
  expect map.is_untouched and map.position(1000) == 1000 * units_per_frame
  expect map.weak_spans() == [Span { start: 0, end: 1000 }]
  expect not TimeMap(1000, 600, [weak(fast), followed(slow)]).is_untouched
}

test "any readings give a map that covers the tape" (
  first: Reading,
  rest: List<Reading>,
  extra: u8,
) {
  readings = [first].list() + rest
  frames = rest.size * 256 + extra
  map = TimeMap(frames, 256, readings)
  spans = map.weak_spans()
  expect map.position(0) == 0
  expect map.position(map.output_frames) >= frames * units_per_frame
  for frame in 0..map.output_frames {
    expect map.position(frame) < min(map.position(frame + 1), frames * units_per_frame)
    expect map.is_weak(frame) == spans.any(span => span.start <= frame < span.end)
  }
}
