// Checks a recording, and builds its plan.

part of steadytape

// Samples may go beyond full scale, which is 1, but near F32's limit the filters would overflow.
const max_sample: F32 = 1e30

fn plan_for(tape: [F32], format: Format, mains: Mains, take player: PlayerHum?) -> Plan {
  proved require if player is some(named) { named.hum.channels == format.channels }

  low = LowBand(tape, format)
  found = track(low, mains, player)
  readings = List.filled_by(low.hop_count, hop => Reading {
    step: step_for(found.speeds[hop]),
    is_weak: found.is_weak[hop],
  })

  map = TimeMap(tape.size / format.channels.count, low.frames_per_hop, readings)
  Plan { format, mains, player, map, full_scale: low.full_scale }
}

// Where the tape played fast, it has to be read slowly.
fn step_for(speed: F64) -> Step {
  (F64(units_per_frame) / speed).round().to_int() else panic("a tracked speed is near 1")
}

fn is_sound(sample: F32) -> Bool {
  claim result == (-1e30 <= sample <= 1e30)

  sample.abs() <= max_sample
}

fn check_recording(input: [F32], format: Format) fails Problem {
  if input.size % format.channels.count != 0 { fail :half_frame }
  check_samples(input, 0, input.size)
}

fn check_samples(samples: [F32], start: Size, end: Size) fails Problem {
  if samples[start..end].find_where(sample => not is_sound(sample)) is some(at) {
    fail :bad_sample(start + at)
  }
}
