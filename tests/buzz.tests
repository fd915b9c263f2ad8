// The buzz of a player that isn't named doesn't set the pitch, if the tape's hum can be heard.

import ../core/format { Mains }
import ../core/tapes { Deck, Level, Wow, cosine, hum_of, level_step }
import ./trials { Outcome, Trial, mono }

// A tape whose hum is one tone, played on a deck that buzzes at some of the other harmonics.
data BuzzingTape {
  mains: Mains,
  harmonic: Int where 1 <= it <= 3,
  speed_per_mille: Int where 950 <= it <= 1050,
  wow_per_mille: Int where 0 <= it <= 15,
  buzz: [Level; 9],
  // The mains isn't quite at its own frequency.
  buzz_per_million_off: Int where -1000 <= it <= 1000,
  seed: u8,
}

fn BuzzingTape.deck(self) -> Deck {
  Deck {
    speed: F64(@speed_per_mille) / 1000.0,
    wows: [Wow { hertz: 0.6, depth: F64(@wow_per_mille) / 1000.0 }],
    hiss: 0.0005,
    seed: @seed,
  }
}

fn BuzzingTape.outcome(self, seconds: Int, song: fn(F64) -> F64) -> Outcome {
  var input = @deck().play(seconds, 4000, time => {
    0.004 * cosine(time, F64(@harmonic) * @mains.hertz) + song(time)
  })

  var amplitudes = @buzz.map(level => level_step * F64(level))
  amplitudes[@harmonic - 1] = 0.0
  hertz = @mains.hertz * (1.0 + F64(@buzz_per_million_off) / 1e6)
  for at, edit sample in input { sample += F32(hum_of(amplitudes, F64(at) / 4000.0, hertz)) }
  Trial(input, mono(4000), @mains).outcome(@deck())
}

test "no buzz sets the pitch, and hum that plainly wavers is followed" (tape: BuzzingTape) {
  set_time_limit(240s)
  outcome = tape.outcome(17, _ => 0.0)
  expect outcome.worst_followed_error <= if tape.wow_per_mille > 0 { 0.5 } else { 0.3 }
  if tape.wow_per_mille >= 8 { expect outcome.flagged_share < 0.05 }
}

test "hum that plainly wavers is followed beside a buzz that's only heard now and then" {
  tape = BuzzingTape {
    mains: :fifty_hertz,
    harmonic: 1,
    speed_per_mille: 960,
    wow_per_mille: 8,
    buzz: [0, 0, 0, 0, 0, 0, 1, 0, 0],
    buzz_per_million_off: 0,
    seed: 0,
  }

  outcome = tape.outcome(17, _ => 0.0)
  expect outcome.worst_followed_error <= 0.5 and outcome.flagged_share < 0.05
}

test "scraps of a buzz at the edges of their bands don't outvote hum that plainly wavers" {
  tape = BuzzingTape {
    mains: :sixty_hertz,
    harmonic: 1,
    speed_per_mille: 950,
    wow_per_mille: 8,
    buzz: [0, 0, 0, 0, 1, 5, 0, 0, 0],
    buzz_per_million_off: 489,
    seed: 249,
  }

  outcome = tape.outcome(17, _ => 0.0)
  expect outcome.worst_followed_error <= 0.5 and outcome.flagged_share < 0.05
}

test "a 60 Hz buzz doesn't pass for the harmonics of 50 Hz, beside a lone third harmonic" {
  // The first is at the edge of a band, and the second is where the seventh harmonic would be.
  (buzzing, speed_per_mille) = each((4, 962), (5, 952))
  var buzz: [Level; 9] = [0; 9]
  buzz[buzzing - 1] = 3
  tape = BuzzingTape {
    mains: :sixty_hertz,
    harmonic: 3,
    speed_per_mille,
    wow_per_mille: 10,
    buzz,
    buzz_per_million_off: -313,
    seed: 0,
  }

  outcome = tape.outcome(17, _ => 0.0)
  expect outcome.worst_followed_error <= 0.5 and outcome.flagged_share < 0.05
}

test "a buzz doesn't take over while a long note hides the tape's hum" {
  tape = BuzzingTape {
    mains: :fifty_hertz,
    harmonic: 2,
    speed_per_mille: 1030,
    wow_per_mille: each(0, 12),
    buzz: [2; 9],
    buzz_per_million_off: 0,
    seed: 1,
  }

  outcome =
    tape.outcome(100, time => if 25.0 < time < 75.0 { 0.2 * cosine(time, 98.0) } else { 0.0 })
  expect outcome.worst_followed_error <= 0.5
  if tape.wow_per_mille > 0 { expect outcome.flagged_share < 0.55 }
}
