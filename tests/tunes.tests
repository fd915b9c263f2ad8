// A soft, low tune doesn't pass for hum.

import ../core/format { Mains }
import ../core/tapes { Deck, Melody, Setup, amplitude_of, four_tone_hum, hum_of, usual_wow }
import ./trials { Trial, mono }

fn check_steady_beneath(melody: Melody, is_partial: Bool, mains: Mains, seed: u8) {
  (deck, covered) = (Deck { hiss: 0.00043, seed }, F64(melody.harmonic) * mains.hertz)

  // A tune that's nearly as faint as the hum beats with it, and README.md gives that as a limit.
  gain = amplitude_of(melody.decibels) / 0.025
  input = deck.play(24, 2000, time => {
    real = if is_partial {
      hum_of([0.003, 0.001], time, covered)
    } else {
      four_tone_hum(time, mains.hertz)
    }

    melody.sound(time, mains) + gain * real
  })

  expect Trial(input, mono(2000), mains).outcome(deck).worst_error <= 0.3
}

test "no soft tune is taken for hum, on a steady tape or a wavering one" (
  melody: Melody,
  setup: Setup,
) {
  set_time_limit(240s)
  input = setup.deck(2000).play(24, 2000, time => melody.sound(time, setup.mains))
  expect Trial(input, mono(2000), setup.mains).is_flagged_whole_and_unchanged()
}

test "a steady tape stays steady, where a soft tune covers some of its hum" (
  melody: Melody,
  is_partial: Bool,
  mains: Mains,
  seed: u8,
) {
  set_time_limit(240s)
  check_steady_beneath(melody, is_partial, mains, seed)
}

test "a tune's overtones at the fourth and sixth harmonics don't pull the pitch" {
  melody = Melody {
    harmonic: 2,
    per_mille_off: -17,
    others: [1, 1],
    note_ms: 2100,
    decibels: 31,
    has_overtones: true,
    has_vibrato: false,
  }

  check_steady_beneath(melody, is_partial: false, :sixty_hertz, seed: 0)
}

test "a tune's overtone isn't followed, where it's only heard during one of the notes" {
  melody = Melody {
    harmonic: 1,
    per_mille_off: 3,
    others: [2, 2],
    note_ms: 2000,
    decibels: 31,
    has_overtones: true,
    has_vibrato: false,
  }

  deck = Deck { hiss: 0.00043, seed: 211 }
  input = deck.play(24, 2000, time => {
    melody.sound(time, :sixty_hertz) + hum_of([0.00338, 0.00113], time, 60.0)
  })

  expect Trial(input, mono(2000), :sixty_hertz).outcome(deck).worst_error <= 0.3
}

test "a tune with vibrato is still heard stepping by a semitone, on a wavering tape" {
  melody = Melody {
    harmonic: 1,
    per_mille_off: 0,
    others: [1, 1],
    note_ms: 2420,
    decibels: 31,
    has_overtones: true,
    has_vibrato: true,
  }

  deck = Deck { speed: 1.02, wows: usual_wow, hiss: 0.00043, seed: 0 }
  input = deck.play(24, 2000, time => melody.sound(time, :fifty_hertz))
  expect Trial(input, mono(2000), :fifty_hertz).is_flagged_whole_and_unchanged()
}
