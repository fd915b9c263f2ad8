import math { tau }
import random

const still = Phasor { re: 0.006, im: -0.004 }

fn turning(expected: F64) -> Turning { Turning { expected, leeway: 0.001 } }

// Fits 16 pieces of a band, each of which is a second long.
fn circle_of(hiss: F64, turns_per_hop: F64, sound: fn(F64) -> Phasor) -> Circle {
  var rng = random.new(1), sums = Sums {}
  for piece in 0..16 {
    phasors = List.filled_by(50, at => {
      sound(F64(piece) + F64(at) / 50.0) + Phasor { re: rng.normal(), im: rng.normal() } * hiss
    })

    sums += Sums.of_piece(phasors, List.filled(50, 1.0), turning(turns_per_hop))
      .turned_back(turns_per_hop * F64(50 * piece))
  }

  sums.circle() else panic("there's plenty to go on")
}

// The first harmonic of the hum, on a tape that's this far off speed and has this much wow.
fn moving(time: F64, off_speed: F64, wow: F64) -> Phasor {
  Phasor.of_turns(50.0 * (off_speed * time + wow * (tau * 0.9 * time).sin() / (tau * 0.9))) * 0.003
}

test "a still tone is found alone, with or without hiss" {
  circle = circle_of(each(0.0, 5e-5), 0.0, _ => still)
  expect (circle.center - still).amplitude() < 1e-5 and circle.radius < 1e-4
}

test "a still tone is told from one that goes round it, or only rocks beside it" {
  (off_speed, wow) = each((0.01, 0.0), (-0.08, 0.01), (0.0, 0.01))
  center = each(still, Phasor {})
  circle = circle_of(5e-5, 0.0, time => center + moving(time, off_speed, wow))
  expect (circle.center - center).amplitude() < 3.0 * circle.error < 3e-4
  expect circle.radius.is_near(0.003, 2e-4) and circle.blur < 0.2
}

test "the still tone may turn slowly, and the other may swell" {
  circle = circle_of(5e-5, 0.001, time => {
    still * Phasor.of_turns(0.05 * time) + moving(time, 0.0, 0.01) * (1.0 + time / 16.0)
  })

  expect (circle.center - still).amplitude() < 2e-4
}

test "a tone that creeps round holds still too" {
  circle = circle_of(5e-5, 0.0, time => still + moving(time, 0.0002, 0.0))
  expect (circle.center - still - moving(8.0, 0.0002, 0.0)).amplitude() < 2e-4
}

test "an arc that's too short to show its bend is blurred" {
  expect circle_of(5e-5, 0.0, time => still + moving(time, 0.0, 0.003)).blur > 1.0
}

test "silence has no still tone, and a moment of sound has no circle" {
  expect not circle_of(0.0, 0.0, _ => Phasor {}).has_center()
  expect Sums.of_piece(List.filled(10, still), List.filled(10, 1.0), turning(0.0)).circle() is none
}
