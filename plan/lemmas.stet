// Facts that the proofs of the calls need. None of this is run.

part of steadytape

proof fn weak_spans_keep_order(map: TimeMap) {
  spec spans = map.weak_spans()
  claim every span in spans { map.position(span.start) <= map.position(span.end) }
  claim every at in 1..spans.size {
    map.position(spans[at - 1].end) <= map.position(spans[at].start)
  }

  prove every span in spans { map.position(span.start) <= map.position(span.end) } by {
    time_map.keeps_order(map, span.start, span.end)
  }

  prove every at in 1..spans.size {
    map.position(spans[at - 1].end) <= map.position(spans[at].start)
  } by {
    time_map.keeps_order(map, spans[at - 1].end, spans[at].start)
  }
}

proof fn flagged_samples_are_weak(plan: Plan) {
  spec count = plan.format.channels.count
  claim every stretch in plan.weak_stretches() {
    every at in stretch.output_start * count..stretch.output_end * count {
      at < plan.output_samples() and plan.map.is_weak(at / count)
    }
  }
}

proof fn is_untouched_if_flagged_whole(plan: Plan) {
  claim if plan.is_flagged_whole() { plan.map.is_untouched }

  if plan.is_flagged_whole() { time_map.is_untouched_if_all_weak(plan.map) }
}

// A stretch that overlaps a part in the output at least touches it in the input.
proof fn overlapping_stretches_meet_the_part(plan: Plan, start: Size, end: Size) {
  require plan.has_part(start, end)

  spec first = plan.map.output_frame(start)
  spec last = plan.map.output_frame(end)
  claim every stretch in plan.weak_stretches() {
    if max(stretch.output_start, first) < min(stretch.output_end, last) {
      stretch.input_start <= end and start <= stretch.input_end
    }
  }

  prove every stretch in plan.weak_stretches() {
    if max(stretch.output_start, first) < min(stretch.output_end, last) {
      stretch.input_start <= end and start <= stretch.input_end
    }
  } by {
    time_map.keeps_order(plan.map, min(first, stretch.output_end), stretch.output_end)
  }
}
