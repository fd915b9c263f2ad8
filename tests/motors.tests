// A motor that's beside one of the hum's harmonics doesn't set the pitch.

import ../core/format { Mains }
import ../core/tapes {
  Deck, Setup, Voice, amplitude_of, cosine, four_tone_hum, seven_tone_hum, singing, sung_by,
}
import ./trials { Trial, mono }

// A quiet motor beside one of the first three harmonics, and maybe switched on partway through.
data Motor {
  harmonic: Int where 1 <= it <= 3,
  per_mille_off: Int where 0 <= it <= 90,
  is_sharp: Bool,
  decibels: Int where 31 <= it <= 60,
  starts_late: Bool,
}

fn Motor.sound(self, time: F64, mains: Mains) -> F64 {
  if @starts_late and time < 5.0 { return 0.0 }
  off = F64(if @is_sharp { @per_mille_off } else { -@per_mille_off }) / 1000.0
  amplitude_of(@decibels) * cosine(time, F64(@harmonic) * mains.hertz * (1.0 + off))
}

test "a refrigerator that drowns the hum's first harmonic doesn't set the pitch" {
  (hertz, level) = each((48.5, 0.025), (49.5, 0.003))
  deck = Deck { speed: each(1.0, 1.002, 1.02), hiss: 0.0005 }
  input = deck.play(
    30,
    4000,
    time => seven_tone_hum(time, 50.0) + level * cosine(time, hertz) + singing(time, 220.0),
  )
  outcome = Trial(input, mono(4000), :fifty_hertz).outcome(deck)
  expect outcome.worst_error <= 0.3

  // On a tape that runs true, the hum could be the player's, and the refrigerator the tape's hum.
  if deck.speed != 1.0 { expect outcome.flagged_share < 0.05 }
}

test "a motor doesn't set the pitch beneath a bass, who seldom lets the other harmonics be heard" {
  deck = Deck { hiss: 0.0006, seed: 61 }
  input = deck.play(
    24,
    4000,
    time => seven_tone_hum(time, 60.0) + 0.028 * cosine(time, 63.78) + singing(time, 98.0),
  )
  expect Trial(input, mono(4000), :sixty_hertz).outcome(deck).worst_error <= 0.3
}

test "a motor that's right at the mains' frequency is still outvoted on a fast tape" {
  deck = Deck { speed: 1.02, hiss: 0.0005 }
  hertz = each(50.0, 100.0, 150.0) / 1.02
  input = deck.play(30, 4000, time => four_tone_hum(time, 50.0) + 0.02 * cosine(time, hertz))
  outcome = Trial(input, mono(4000), :fifty_hertz).outcome(deck)
  expect outcome.worst_error <= 0.3
  expect outcome.flagged_share < 0.05
}

test "a motor isn't taken for hum that wavers, because it starts up or beats with the hum" {
  (hertz, level) = (each(45.9, 48.5, 52.5, 54.0), each(0.004, 0.02))
  deck = Deck { hiss: 0.0005 }
  input = deck.play(40, 4000, time => {
    four_tone_hum(time, 50.0) + if time < 20.0 { 0.0 } else { level * cosine(time, hertz) }
  })

  expect Trial(input, mono(4000), :fifty_hertz).outcome(deck).worst_error <= 0.3
}

test "a tape that runs true is followed again once a motor has stopped" {
  deck = Deck { hiss: 0.0005 }
  input = deck.play(60, 4000, time => {
    0.003 * cosine(time, 50.0) + if time < 20.0 { 0.01 * cosine(time, 97.0) } else { 0.0 }
  })

  [motor, _] = Trial(input, mono(4000), :fifty_hertz).plan.weak_stretches()
    else panic("expected two stretches")
  expect motor.input_start == 0 and 20 * 4000 < motor.input_end < 33 * 4000
}

test "no motor sets the pitch, where the other harmonics can be heard" (
  motor: Motor,
  voice: Voice?,
  setup: Setup,
) {
  set_time_limit(240s)
  deck = setup.deck(4000)
  input = deck.play(24, 4000, time => {
    seven_tone_hum(time, setup.mains.hertz) + motor.sound(time, setup.mains) + sung_by(voice, time)
  })

  outcome = Trial(input, mono(4000), setup.mains).outcome(deck)
  if setup.is_wavering {
    expect outcome.worst_followed_error <= 0.5
  } else {
    expect outcome.worst_error <= 0.3
  }
}
