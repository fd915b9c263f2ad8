// The claims that are about more than one call.

part of steadytape

// From each frame of the output to the next, the tape moves forward by 3/4 to 5/4 of a frame.
pub proof fn always_moves_forward(plan: Plan, frame: Size) {
  require frame < plan.output_frames()

  claim units_per_frame * 3 / 4 <= plan.advance(frame) <= units_per_frame * 5 / 4
}

// Parts that meet end to end have, between them, exactly as many samples as the whole.
pub proof fn parts_add_up(plan: Plan, start: Size, cut: Size, end: Size) {
  require start <= cut <= end <= plan.map.input_frames

  claim plan.part_samples(start, cut) + plan.part_samples(cut, end) == plan.part_samples(start, end)
  claim plan.part_samples(0, plan.map.input_frames) == plan.output_samples()
  claim plan.part_samples(cut, cut) == 0
}

// A part that's the whole transfer is what `restore` gives, sample for sample.
pub fn whole_part_is_restore(plan: Plan, input: [F32]) -> ProofOnly<Bool> {
  claim if succeeds { result }

  var whole = List.filled(plan.output_samples(), F32(0)), part = copy whole
  plan.restore(input, edit whole)
  plan.restore_part(input, 0, plan.map.input_frames, edit part)
  proof_only(identical(part, whole))
}
