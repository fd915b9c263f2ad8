import ./format { Format }
import ./tapes { Deck, Player, Wow, mixed, plain_hum, singing, usual_wow }

const sample_rate = 2000
const mono = Format { sample_rate, channels: :mono }
const hiss = 0.00043

fn measured(samples: [F32], mains: Mains) -> PlayerHum { PlayerHum(LowBand(samples, mono), mains) }

// Returns the root mean square of what the measured hum has wrong, through these seconds.
fn PlayerHum.miss(self, seconds: Int, sound: fn(F64) -> F64, counts: fn(F64) -> Bool) -> F64 {
  low = LowBand(Deck {}.play(seconds, sample_rate, sound), mono)
  truth = low.bands(@mains, List.filled(low.hop_count, 1.0), harmonic_count)
  var powers = List<F64>()
  for edge in 0..low.hop_count {
    if not (is_inner(edge, low.hop_count) and counts(F64(edge) / 50.0)) { continue }
    powers.push(math.sum_of_pairs(@bands, truth, (found, wanted) => {
      (found.phasors[edge] - wanted.phasors[edge]).amplitude().powi(2) / 2.0
    }))
  }

  (math.sum(powers) / F64(powers.size)).sqrt()
}

test "a player's hum is measured as its mains drifts, on a tape with no hum" {
  (drift, drift_seconds) = each((0.0, 100.0), (0.0004, 100.0), (0.001, 60.0))
  player = Player { mains: each(Mains.all), strength: 0.01, drift, drift_seconds }
  tape = Deck { hiss: each(0.0, hiss) }.play(40, sample_rate, _ => 0.0)
  found = measured(mixed(tape, sample_rate, played => player.sound(played)), player.mains)
  expect found.level().is_near(player.level(), 0.01 * player.level())
  expect found.miss(40, played => player.sound(played), _ => true) < 0.02 * player.level()
}

test "it's told from the tape's hum, even if that only wavers around the same pitch" {
  deck = each(
    Deck { speed: 1.01, hiss },
    Deck { speed: 1.02, wows: usual_wow, hiss },
    Deck { wows: usual_wow, hiss },
    Deck { wows: [Wow { hertz: 0.95, depth: 0.01 }], hiss },
  )

  player = Player { mains: :fifty_hertz, strength: each(0.0, 0.001, 0.003, 0.01) }
  tape = deck.play(40, sample_rate, time => plain_hum(time, 50.0))
  found = measured(mixed(tape, sample_rate, played => player.sound(played)), :fifty_hertz)
  expect found.miss(40, played => player.sound(played), _ => true) < 0.0002
  if player.strength == 0.0 { expect found.level() == 0.0 }
}

test "hiss, silence and singing aren't a player's hum" {
  gain = each(0.0, 0.05, 1.0)
  lowest_note = each(98.0, 220.0)
  tape =
    Deck { hiss: each(0.0, hiss) }.play(40, sample_rate, time => gain * singing(time, lowest_note))
  expect measured(tape, each(Mains.all)).level() == 0.0
}
