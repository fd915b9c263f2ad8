import random

// A band that holds a tone of the given amplitude at each second, and noise with a power of 2.
fn noisy_band(seconds: Int, seed: Int, amplitude: fn(F64) -> F64) -> List<Phasor> {
  var rng = random.new(seed)
  List.filled_by(seconds * hops_per_second, at => Phasor {
    re: amplitude(F64(at) / F64(hops_per_second)) + rng.normal(),
    im: rng.normal(),
  })
}

// Full scale is so high here that no tone is turned away for being loud.
fn faint_clarity(phasors: [Phasor]) -> List<F64> { clarity(phasors, 1e6) }

fn between(ratios: [F64], from: F64, to: F64) -> [F64] {
  ratios[(from * 50.0).to_int_clamped()..(to * 50.0).to_int_clamped()]
}

test "steady hum has its own ratio of signal to noise" {
  ratios = faint_clarity(noisy_band(20, 1, _ => 20.0))
  expect ratios.all(ratio => ratio > 0.0)
  expect 150.0 < quantile(ratios, 0.5) < 250.0
}

test "hiss and silence hold no hum" (seed: u8) {
  expect faint_clarity(noisy_band(20, seed, _ => 0.0)).all(ratio => ratio == 0.0)
  expect faint_clarity(List.filled(Int(seed), Phasor {})).all(ratio => ratio == 0.0)
}

test "hum with no noise has a finite clarity" {
  expect faint_clarity(List.filled(100, Phasor { im: 1e-30 })).all(ratio => ratio == max_clarity)
}

test "a note that's held for twelve seconds isn't hum" {
  hum = each(0.0, 20.0)
  note = each(50.0, 5000.0)
  ratios =
    faint_clarity(noisy_band(30, 1, second => hum + if 9.0 <= second < 21.0 { note } else { 0.0 }))
  expect between(ratios, 9.0, 21.0).all(ratio => ratio == 0.0)
  expect between(ratios, 0.0, 8.0).all(ratio => (ratio > 0.0) == (hum > 0.0))
}

test "hum is heard almost until it stops, and around a short dropout" {
  ratios = faint_clarity(noisy_band(40, 1, second => if second >= 20.0 or 5.0 <= second < 5.3 {
    0.0
  } else {
    20.0
  }))

  expect between(ratios, 0.0, 4.9).all(ratio => ratio > 0.0)
  expect between(ratios, 5.0, 5.3).all(ratio => ratio == 0.0)
  expect between(ratios, 5.4, 19.0).all(ratio => ratio > 0.0)
  expect between(ratios, 20.0, 40.0).all(ratio => ratio == 0.0)
}

test "hum that swells and sinks with a recorder's automatic gain is still clear" {
  ratios = faint_clarity(noisy_band(20, 1, second => 100.0 + 40.0 * (1.5 * second).sin()))
  expect ratios.all(ratio => ratio > 100.0)
}

test "hum that swells and sinks doesn't seem clearer than it is" {
  ratios = faint_clarity(noisy_band(20, 1, second => 300.0 + 100.0 * (1.5 * second).sin()))
  for at, ratio in ratios {
    level = 300.0 + 100.0 * (1.5 * F64(at) / 50.0).sin()
    expect ratio < 4.0 * level * level / 2.0
  }
}

test "hiss that's steady for a moment by chance doesn't pass for hum" {
  expect faint_clarity(noisy_band(20, each(11, 242), _ => 0.0)).all(ratio => ratio == 0.0)
}
