import math
import random
import ./tapes { Deck, bad_wow, sine }

fn true_speeds(deck: Deck) -> List<F64> {
  List.filled_by(1000, hop => deck.speed_at(F64(hop) * 0.02))
}

fn measured(speeds: [F64], variances: [F64]) -> List<Timing> {
  var rng = random.new(1), lead = 0.0, timings = List<Timing>()
  for edge, variance in variances {
    if edge > 0 { lead += speeds[edge - 1] - 1.0 }
    timings.push(Timing { lead: lead + variance.sqrt() * rng.normal(), weight: 1.0 / variance })
  }

  timings
}

fn unsmoothed(timings: [Timing]) -> List<F64> {
  List.filled_by(timings.size - 1, hop => 1.0 + timings[hop + 1].lead - timings[hop].lead)
}

fn estimates_of(timings: [Timing]) -> List<Estimate> {
  smooth_by_passage(timings, likeliest_wobble(timings))
}

fn smoothed(timings: [Timing]) -> List<F64> {
  estimates_of(timings).map(estimate => estimate.speed)
}

fn rms_difference(a: [F64], b: [F64]) -> F64 {
  (math.sum_of_pairs(a, b, (x, y) => (x - y).powi(2)) / F64(a.size)).sqrt()
}

test "too few speeds to bend are left alone" {
  speeds = each([0.9, 1.1][..0], [0.9, 1.1][..1], [0.9, 1.1][..2])
  timings = measured(speeds, List.filled(speeds.size + 1, 1e-12))
  for hop, speed in smoothed(timings) { expect speed.is_near(unsmoothed(timings)[hop], 1e-6) }
  expect smoothed(timings).size == speeds.size
}

test "the filter gives the solution of the plain equations" (seed: u8) {
  var rng = random.new(seed)
  timings = List.filled_by(12, edge => Timing {
    lead: 1e-4 * rng.normal(),
    weight: if edge == 5 { 0.0 } else { 1e6 * (0.1 + rng.float()) },
  })

  var leads: List<F64> = [0.0]
  wobbles = List.filled(timings.size, 3e-7)
  for hop, estimate in smooth(timings, wobbles) { leads.push(leads[hop] + estimate.speed - 1.0) }
  offset = math.sum_of_pairs(timings, leads, (timing, lead) => timing.weight * (timing.lead - lead))
    / math.sum_of(timings, timing => timing.weight)

  // At each edge, the pull of the timing balances that of the bends, which are third differences.
  bends = List.filled_by(9, at => leads[at + 3] - 3.0 * (leads[at + 2] - leads[at + 1]) - leads[at])
  padded = List.filled(3, 0.0) + bends + List.filled(3, 0.0)
  for at, timing in timings {
    stiffness = (padded[at] - 3.0 * (padded[at + 1] - padded[at + 2]) - padded[at + 3]) / 3e-7

    // The pulls are about 100. The filter's first guess at the motion adds a little of its own.
    expect stiffness.is_near(timing.weight * (timing.lead - leads[at] - offset), 1.0)
  }
}

test "a steady tape isn't given the noise as wobble" {
  speeds = true_speeds(Deck { speed: 1.03 })
  timings = measured(speeds, List.filled(1001, 1e-4))
  expect rms_difference(unsmoothed(timings), speeds) > 1e-2
  expect rms_difference(smoothed(timings), speeds) < 1e-4
}

test "the steady half of a tape isn't given the noise as wobble, though its other half wavers" {
  wow = true_speeds(Deck { wows: bad_wow })
  speeds = wow + List.filled(1000, wow[999])
  found = smoothed(measured(speeds, List.filled(2001, 1e-5)))
  expect rms_difference(found[..1000], speeds[..1000]) < 2e-3
  expect rms_difference(found[1200..], speeds[1200..]) < 1e-4
}

// A steady tape, but for a rough patch from hop 400 to 500, and a clap that jogs five of its leads.
fn clapped_at(edge: Size) -> List<Timing> {
  speeds = List.filled_by(1000, hop => {
    1.0 + if 400 <= hop < 500 { 0.03 * sine(0.02 * F64(hop), 2.0) } else { 0.0 }
  })

  var timings = measured(speeds, List.filled(1001, 1e-5))
  for at, jog in [0.003, 0.02, 0.04, 0.02, 0.003] {
    timings[edge + at].lead += jog
    timings[edge + at].share_under_clap = 0.01
  }

  timings
}

test "a clap isn't taken for a rough patch" {
  estimates = estimates_of(clapped_at(200))
  expect estimates[100..300].all(estimate => estimate.speed.is_near(1.0, 0.001))
  expect estimates.all(estimate => estimate.clap_sway < 1e-4)
}

test "a clap in a rough patch shows how far it may have moved the speed" {
  estimates = estimates_of(clapped_at(450))
  expect estimates[449..455].any(estimate => estimate.clap_sway > 0.005)
  expect estimates[..440].all(estimate => estimate.clap_sway < 0.001)
}

test "wow is kept, even where some measurements are poor" {
  speeds = true_speeds(Deck { wows: bad_wow })
  timings = measured(speeds, List.filled_by(1001, at => if at % 50 == 25 { 1e-3 } else { 1e-7 }))
  expect rms_difference(unsmoothed(timings), speeds) > 4e-3
  expect rms_difference(smoothed(timings), speeds) < 4e-4
}

test "wow is carried through a gap, within the error that's given for it" {
  speeds = true_speeds(Deck { wows: bad_wow })
  var timings = measured(speeds, List.filled(1001, 1e-7))
  timings[500..508].fill(Timing { lead: 99.0, weight: 0.0 })
  estimates = estimates_of(timings)
  expect estimates[499].error > 2.0 * estimates[450].error
  for hop, estimate in estimates {
    expect estimate.speed.is_near(speeds[hop], 4.0 * estimate.error)
  }
}

test "a jump in the lead at a restart isn't taken for speed" {
  speeds = true_speeds(Deck { wows: bad_wow })
  var timings = measured(speeds, List.filled(1001, 1e-7))
  for edit timing in timings[500..] { timing.lead += 0.4 }
  timings[500].is_restart = true
  expect rms_difference(smoothed(timings)[490..510], speeds[490..510]) < 6e-4
}
