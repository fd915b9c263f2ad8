import math
import random
import ./tapes { Deck, bad_wow }

fn true_speeds(deck: Deck) -> List<F64> {
  List.filled_by(1000, hop => deck.speed_at(F64(hop) * 0.02))
}

fn measured(speeds: [F64], variances: [F64]) -> List<F64> {
  var rng = random.new(1)
  errors = List.filled_by(variances.size, at => variances[at].sqrt() * rng.normal())
  List.filled_by(speeds.size, at => speeds[at] + errors[at + 1] - errors[at])
}

fn rms_difference(a: [F64], b: [F64]) -> F64 {
  (math.sum_of_pairs(a, b, (x, y) => (x - y).powi(2)) / F64(a.size)).sqrt()
}

test "too few speeds to bend are left alone" {
  speeds = each([0.9, 1.1][..0], [0.9, 1.1][..1], [0.9, 1.1][..2])
  expect smooth(speeds, List.filled(speeds.size + 1, 1.0)) == speeds
}

test "the factored equations give the solution of the plain ones" (seed: u8) {
  var rng = random.new(seed)
  bends = List.filled_by(9, _ => rng.normal())
  variances = List.filled_by(12, _ => 0.1 + rng.float())
  x = Fit(bends, variances, 0.3).solution()

  // Multiply x by (D V Dᵀ + 0.3 I), where D takes third differences.
  padded = List.filled(3, 0.0) + x + List.filled(3, 0.0)
  errors = List.filled_by(12, at => {
    variances[at] * (padded[at] - 3.0 * padded[at + 1] + 3.0 * padded[at + 2] - padded[at + 3])
  })

  for at, bend in bends {
    noise = errors[at + 3] - 3.0 * errors[at + 2] + 3.0 * errors[at + 1] - errors[at]
    expect (noise + 0.3 * x[at]).is_near(bend, 1e-9)
  }
}

test "a steady tape isn't given the noise as wobble" {
  speeds = true_speeds(Deck { speed: 1.03 })
  variances = List.filled(1001, 1e-4)
  expect rms_difference(measured(speeds, variances), speeds) > 1e-2
  expect rms_difference(smooth(measured(speeds, variances), variances), speeds) < 1e-4
}

test "wow is kept, even where some measurements are poor" {
  speeds = true_speeds(Deck { wows: bad_wow })
  variances = List.filled_by(1001, at => if at % 50 == 25 { 1e-3 } else { 1e-7 })
  expect rms_difference(measured(speeds, variances), speeds) > 4e-3
  expect rms_difference(smooth(measured(speeds, variances), variances), speeds) < 4e-4
}
