// A named player's hum is taken out, and the tape's is followed beneath it.

import math
import ../core/format { Mains }
import ../core/tapes {
  Deck, Player, Voice, Wow, cosine, decibels_from_hum, four_tone_hum, hum_of, mixed, seven_tone_hum,
  singing, sung_by, usual_wow,
}
import ./trials { Trial, hum_and_note, mono, wavering }

// A player whose mains drifts within 0.1%, and whose hum is up to three times as loud as a tape's.
pub data HummingPlayer {
  mains: Mains,
  tenths: Int where 0 <= it <= 30,
  harmonics: Int where 1 <= it <= 12,
  drift_per_million: Int where -1000 <= it <= 1000,
  drift_seconds: Int where 50 <= it <= 300,
}

// `amplitudes` are those of the tape's hum.
pub fn HummingPlayer.over(self, amplitudes: [F64]) -> Player {
  shape = List.filled_by(@harmonics, at => 1.0 / F64(at + 1))
  Player {
    mains: @mains,
    strength: F64(@tenths) / 10.0
      * (math.dot(amplitudes, amplitudes) / math.dot(shape, shape)).sqrt(),
    harmonics: @harmonics,
    drift: F64(@drift_per_million) / 1e6,
    drift_seconds: F64(@drift_seconds),
  }
}

type FarOff = Int where 10 <= it <= 80
type Near = Int where -10 <= it <= 10
type SlowWow = Int where 10 <= it <= 99

// The tapes whose hum has to be told from a player's.
pub type Fault =
  | fast(per_mille: FarOff)
  | slow(per_mille: FarOff)
  | wow(centihertz: SlowWow, per_mille_off: Near)

pub fn Fault.deck(self, seed: Int) -> Deck {
  deck = Deck { hiss: 0.0005, seed }
  match self {
    :fast(per_mille) => Deck { ..deck, speed: 1.0 + F64(per_mille) / 1000.0 }
    :slow(per_mille) => Deck { ..deck, speed: 1.0 - F64(per_mille) / 1000.0 }
    :wow(centihertz, per_mille_off) => Deck {
      ..deck,
      speed: 1.0 + F64(per_mille_off) / 1000.0,
      wows: [Wow { hertz: F64(centihertz) / 100.0, depth: 0.01 }],
    }
  }
}

test "a named player never sets the pitch of a tape with no hum, however clean or loud it is" {
  player = Player {
    mains: :fifty_hertz,
    strength: each(0.001, 0.01, 0.035),
    drift: each(0.0, 0.001),
  }

  deck = Deck { speed: 1.02, wows: usual_wow, hiss: each(0.0, 0.0005) }
  trial = Trial.from_player(player, deck.play(30, 4000, _ => 0.0), 4000, each(Mains.all))
  expect trial.outcome(deck).flagged_share == 1.0
}

test "no player is followed on a silent tape, where there's no hiss to cover what's left of it" (
  humming: HummingPlayer,
  mains: Mains,
) {
  set_time_limit(240s)
  trial = Trial.from_player(humming.over([0.005]), List.filled(20 * 4000, F32(0)), 4000, mains)
  expect trial.outcome(Deck {}).flagged_share == 1.0
}

test "a player that's too loud to be taken out doesn't set the pitch, where it beats with the tape's hum" {
  deck = Deck { speed: 1.02, hiss: 0.0005 }
  tape = deck.play(30, 4000, time => 0.012 * cosine(time, 50.0))
  player = Player { mains: :fifty_hertz, strength: 0.035 }
  trial = Trial.from_player(player, tape, 4000, :fifty_hertz)
  expect trial.outcome(deck).worst_followed_error <= 0.3
}

test "a player that drops out for a moment, or only hums for a moment, doesn't set the pitch" {
  (seconds, is_gap) = (each(0.6, 1.3, 6.0), each(false, true))
  deck = Deck { speed: each(0.996, 1.02), wows: [Wow { hertz: 0.95, depth: 0.012 }], hiss: 0.0005 }
  player = Player { mains: :fifty_hertz, strength: 0.005 }
  transfer = mixed(deck.play(44, 4000, time => seven_tone_hum(time, 50.0)), 4000, played => {
    if (19.8 < played < 19.8 + seconds) == is_gap { 0.0 } else { player.sound(played) }
  })

  outcome = Trial(transfer, mono(4000), :fifty_hertz, :fifty_hertz).outcome(deck)
  expect outcome.worst_followed_error <= 0.5 and outcome.flagged_share < (seconds + 4.0) / 44.0
}

test "a motor on a steady tape that runs true passes for its hum, once the player is named" {
  tape = Deck { hiss: 0.0005 }.play(
    30,
    4000,
    time => four_tone_hum(time, 50.0) + 0.01 * cosine(time, 48.5),
  )
  player = Player { mains: :fifty_hertz, strength: 0.003, drift: 0.0 }
  trial = Trial.from_player(player, tape, 4000, :fifty_hertz)
  outcome = trial.outcome(Deck { speed: 0.97 })
  expect outcome.worst_followed_error <= 0.3 and outcome.flagged_share < 0.05
}

test "a tape that's too close to true for its hum to be separated is flagged, and not misread" {
  wow = Wow { hertz: each(0.6, 3.0), depth: each(0.001, 0.004, 0.008) }
  deck = Deck { speed: each(1.0, 1.002), wows: [wow], hiss: 0.0005 }
  tape = deck.play(24, 4000, time => 0.004 * cosine(time, 50.0))
  player = Player { mains: :fifty_hertz, strength: 0.01 }
  trial = Trial.from_player(player, tape, 4000, :fifty_hertz)
  expect trial.outcome(deck).worst_followed_error <= 0.3
}

test "any faulty tape is followed beneath a named player's hum, and comes out as it was sung" (
  fault: Fault,
  humming: HummingPlayer,
  is_lone: Bool,
  is_sung: Bool,
  mains: Mains,
  seed: u8,
) {
  set_time_limit(240s)
  amplitudes: List<F64> = if is_lone { [0.004] } else { [0.003, 0.003, 0.002, 0.001] }
  voice: Voice? = if is_sung { :alto } else { none }
  (deck, player) = (fault.deck(seed), humming.over(amplitudes))
  tape = deck.play(20, 4000, time => hum_of(amplitudes, time, mains.hertz) + sung_by(voice, time))
  trial = Trial.from_player(player, tape, 4000, mains)
  outcome = trial.outcome(deck)
  expect outcome.worst_followed_error <= if fault is :wow(..) { 0.5 } else { 0.3 }
  expect outcome.flagged_share < 0.05

  // This is a root mean square of 0.001, of which the hiss is half. It leaves out the first and
  // last half second.
  (output, sung) = (trial.restored(), trial.as_sung(deck, time => sung_by(voice, time)))
  expect decibels_from_hum(output[2000..output.size - 2000], sung[2000..sung.size - 2000]) < -5.8
}

test "any song with no hum is flagged whole, and loses only a named player's" (
  fault: Fault,
  humming: HummingPlayer,
  voice: Voice,
  mains: Mains,
  seed: u8,
) {
  set_time_limit(240s)
  (deck, player) = (fault.deck(seed), humming.over([0.005]))
  tape = deck.play(20, 4000, time => sung_by(voice, time))
  trial = Trial.from_player(player, tape, 4000, mains)
  expect trial.outcome(deck).flagged_share == 1.0
  expect decibels_from_hum(trial.restored(), tape) < -5.8
}

test "a held note doesn't pass for a great swell of a player's faint hum" {
  deck = Deck { speed: 1.034, hiss: 0.0005, seed: 99 }
  tape = deck.play(20, 4000, time => sung_by(:alto, time))
  trial = Trial(tape, mono(4000), :fifty_hertz, :sixty_hertz)
  expect decibels_from_hum(trial.restored(), tape) < -30.0
}

test "no tone is added beneath a long phrase, where it covers one of the player's harmonics" {
  deck = Deck { speed: 0.989, hiss: 0.0005, seed: 19 }
  player = Player {
    mains: :sixty_hertz,
    strength: 0.005732,
    harmonics: 6,
    drift: 0.00097,
    drift_seconds: 88.0,
  }

  tape = deck.play(20, 4000, time => singing(time, 131.0))
  trial = Trial.from_player(player, tape, 4000, :fifty_hertz)
  expect decibels_from_hum(trial.restored(), tape) < -20.0
}

test "a harmonic that a bass only leaves clear in his breaths is measured there" {
  player = Player { mains: :sixty_hertz, strength: 0.002236, harmonics: 2, drift: 0.0 }
  tape = Deck { speed: 0.921, hiss: 0.0005, seed: 0 }.play(20, 4000, time => singing(time, 98.0))
  trial = Trial.from_player(player, tape, 4000, :sixty_hertz)
  expect decibels_from_hum(trial.restored(), tape) < -20.0
}

test "a tape that's flagged for the wrong mains keeps its own hum, and loses the player's" {
  deck = Deck { speed: each(1.0, 1.02), wows: usual_wow, hiss: 0.0005 }
  player = Player { mains: :fifty_hertz, strength: 0.01 }
  tape = deck.play(30, 4000, time => four_tone_hum(time, 50.0))
  trial = Trial.from_player(player, tape, 4000, :sixty_hertz)
  expect trial.outcome(deck).flagged_share == 1.0
  expect decibels_from_hum(trial.restored(), tape) < -25.0
}

test "a player's hum is measured and taken out at any sample rate and scale" {
  (rate, scale) = each((2000, 1.0), (3999, 1e-20), (11_025, 32_768.0), (48_000, 1e29))
  player = Player { mains: each(Mains.all), strength: 0.004 }
  input = mixed(wavering.play(6, rate, hum_and_note), rate, played => player.sound(played))
    .map(sample => F32(scale * F64(sample)))
  trial = Trial(input, mono(rate), :fifty_hertz, player.mains)
  expect (trial.plan.player_hum_level() / scale).is_near(player.level(), 0.05 * player.level())
  expect trial.outcome(wavering).worst_followed_error <= 0.5

  unscaled = trial.restored().map(sample => F32(F64(sample) / scale))
  note = trial.as_sung(wavering, time => 0.3 * cosine(time, 523.0))
  expect decibels_from_hum(unscaled[rate..5 * rate], note[rate..5 * rate]) < -5.8
}
