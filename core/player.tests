import math
import ./tapes {
  Deck, Player, Voice, Wow, cosine, four_tone_hum, mixed, seven_tone_hum, singing, sung_by,
  usual_wow,
}

const sample_rate = 2000
const mono = Format { sample_rate, channels: :mono }
const hiss = 0.00043

fn measured(samples: [F32], mains: Mains) -> PlayerHum { PlayerHum(samples, mono, mains) }

fn rms_between(a: [F32], b: [F32]) -> F64 {
  (math.sum_of_pairs(a, b, (x, y) => F64(x - y).powi(2)) / F64(a.size)).sqrt()
}

// Returns how far a transfer is from the tape itself, once the player's hum has been taken out.
fn miss(tape: [F32], mains: Mains, player: fn(F64) -> F64) -> F64 {
  transfer = mixed(tape, sample_rate, player)
  rms_between(measured(transfer, mains).removed_from(transfer), tape)
}

test "a player's hum is measured as its mains drifts, on a tape with no hum" {
  (drift, drift_seconds) = each((0.0, 100.0), (0.0004, 100.0), (0.001, 60.0))
  player = Player { mains: each(Mains.all), strength: 0.01, drift, drift_seconds }
  tape = Deck { hiss: each(0.0, hiss) }.play(40, sample_rate, _ => 0.0)
  found = measured(mixed(tape, sample_rate, played => player.sound(played)), player.mains)
  expect found.hum.level().is_near(player.level(), 0.01 * player.level())
  expect miss(tape, player.mains, played => player.sound(played)) < 0.02 * player.level()
}

test "a player's hum is told from the tape's, even if that only wavers around the same pitch" {
  deck = each(
    Deck { speed: 1.01, hiss },
    Deck { speed: 1.02, wows: usual_wow, hiss },
    Deck { wows: usual_wow, hiss },
    Deck { wows: [Wow { hertz: 0.95, depth: 0.01 }], hiss },
  )

  player = Player { mains: :fifty_hertz, strength: each(0.0, 0.001, 0.003, 0.01) }
  tape = deck.play(40, sample_rate, time => four_tone_hum(time, 50.0))
  expect miss(tape, player.mains, played => player.sound(played)) < 0.0002
  if player.strength == 0.0 { expect measured(tape, :fifty_hertz).hum.level() == 0.0 }
}

test "a player's hum is found where the tape's cancels it, as slow wow lingers at the true speed" {
  deck = Deck { speed: 1.01, wows: [Wow { hertz: 0.1, depth: 0.01 }], hiss }
  player = Player { mains: :fifty_hertz, strength: 0.0029, harmonics: 1, drift: 0.0 }
  start = each(0..8)
  tape = deck.play(20, sample_rate, time => four_tone_hum(time + 0.0025 * F64(start), 50.0))
  expect miss(tape, :fifty_hertz, played => player.sound(played)) < 0.0002
}

test "hiss, silence and singing aren't a player's hum" {
  gain = each(0.0, 0.05, 1.0)
  lowest_note = each(98.0, 220.0)
  tape =
    Deck { hiss: each(0.0, hiss) }.play(40, sample_rate, time => gain * singing(time, lowest_note))
  expect measured(tape, each(Mains.all)).hum.level() == 0.0
}

test "the drift is followed to the recording's ends, even from high harmonics alone" {
  player = Player { mains: :fifty_hertz, strength: 0.01, drift: 0.001, drift_seconds: 60.0 }
  tape = Deck { hiss }.play(45, sample_rate, _ => 0.0)
  transfer = mixed(tape, sample_rate, played => {
    player.sound(played) - Player { ..player, harmonics: 3 }.sound(played)
  })

  rest = measured(transfer, :fifty_hertz).removed_from(transfer)
  for start in 0..tape.size by sample_rate {
    expect rms_between(rest[start..start + sample_rate], tape[start..start + sample_rate]) < 0.0004
  }
}

test "the hum of a tape that runs true holds still too, and goes with the player's" {
  player = Player { mains: :fifty_hertz, strength: each(0.003, 0.01), drift: each(0.0004, 0.001) }
  tape = Deck { hiss }.play(60, sample_rate, time => four_tone_hum(time, 50.0))
  transfer = mixed(tape, sample_rate, played => player.sound(played))
  rest = measured(transfer, :fifty_hertz).removed_from(transfer)
  bare = Deck { hiss }.play(60, sample_rate, _ => 0.0)
  expect rms_between(rest, bare) < 0.001

  // The smoothing can't see past the recording's ends, so it misses more there.
  (start, end) = (5 * sample_rate, 55 * sample_rate)
  expect rms_between(rest[start..end], bare[start..end]) < 0.0002
}

test "the hum of a steady tape that's just beyond the mains' range isn't taken for the player's" {
  player = Player { mains: :fifty_hertz, strength: each(0.0, 0.003) }
  deck = Deck { speed: each(0.998, 1.002, 1.005), hiss }
  tape = deck.play(60, sample_rate, time => four_tone_hum(time, 50.0))
  expect miss(tape, :fifty_hertz, played => player.sound(played)) < 0.0002
}

test "the player's hum is found beneath a man's or a woman's voice, loud or soft" {
  (voice, gain) = (each(Voice.all), each(0.05, 1.0))
  deck = each(Deck { speed: 1.013, hiss }, Deck { wows: usual_wow, hiss })
  tape =
    deck.play(60, sample_rate, time => seven_tone_hum(time, 50.0) + gain * sung_by(voice, time))
  player = Player { mains: :fifty_hertz, strength: 0.007 }
  expect miss(tape, :fifty_hertz, played => player.sound(played)) < 0.1 * player.level()
}

test "a player's hum may stop and start again, and then nothing is subtracted from the gap" {
  gap = each(5.0, 11.0)
  voice: Voice? = each(none, Voice.alto, Voice.bass)
  tape = Deck { speed: 1.02, wows: usual_wow, hiss }.play(60, sample_rate, time => {
    seven_tone_hum(time, 50.0) + sung_by(voice, time)
  })

  player = Player { mains: :fifty_hertz, strength: 0.008 }
  transfer = mixed(tape, sample_rate, played => {
    if 25.3 < played < 25.3 + gap { 0.0 } else { player.sound(played) }
  })

  rest = measured(transfer, :fifty_hertz).removed_from(transfer)
  for (from, to) in [(0.0, 23.3), (27.3, 23.3 + gap), (27.3 + gap, 60.0)] {
    (start, end) = (frame_at(from), frame_at(to))
    expect rms_between(rest[start..end], tape[start..end]) < 0.15 * player.level()
  }
}

fn frame_at(seconds: F64) -> Size { (seconds * F64(sample_rate)).to_int_clamped(0, 1 << 30) }

test "a note at one of the player's pitches is kept, and the hum is taken from beneath it" {
  (seconds, level, hertz) = (each(3.0, 12.0), each(0.015, 0.2), each(100.0, 250.0))
  tape = Deck { hiss }.play(50, sample_rate, time => {
    if 20.0 < time < 20.0 + seconds { level * cosine(time, hertz) } else { 0.0 }
  })

  player = Player { mains: :fifty_hertz, strength: 0.01, drift: 0.0 }
  expect miss(tape, :fifty_hertz, played => player.sound(played)) < 0.02 * player.level()
}

test "a hum that's too brief is left in, and so is a harmonic that's too loud" {
  tape = Deck { hiss }.play(50, sample_rate, _ => 0.0)
  player = Player { mains: :fifty_hertz, strength: 0.01 }
  brief = mixed(tape, sample_rate, played => if 20.0 < played < 32.0 {
    player.sound(played)
  } else {
    0.0
  })

  expect measured(brief, :fifty_hertz).hum.level() == 0.0

  loud = Player { ..player, strength: 0.04 }
  transfer = mixed(tape, sample_rate, played => loud.sound(played))
  first = mixed(tape, sample_rate, played => Player { ..loud, harmonics: 1 }.sound(played))
  expect rms_between(measured(transfer, :fifty_hertz).removed_from(transfer), first) < 0.0002
}

test "nothing is subtracted from digital silence, before the hum starts or after it stops" {
  player = Player { mains: :fifty_hertz, strength: 0.01 }
  (from, to) = each((-1.0, 25.4), (25.4, 61.0), (20.7, 40.2))
  silence = List.filled(60 * sample_rate, F32(0))
  transfer = mixed(silence, sample_rate, played => if from < played < to {
    player.sound(played)
  } else {
    0.0
  })

  rest = measured(transfer, :fifty_hertz).removed_from(transfer)
  for at, sample in rest {
    played = F64(at) / F64(sample_rate)
    if min((played - from).abs(), (played - to).abs()) > 2.0 { expect sample.abs() < 0.001 }
  }
}

test "a player's hum comes out of an excerpt just as it does out of the whole" {
  player = Player { mains: :sixty_hertz, strength: 0.005 }
  transfer = Deck { hiss }.play(20, sample_rate, played => player.sound(played))
  found = measured(transfer, :sixty_hertz)
  first_hop = each(0, 1, 777)
  start = first_hop * found.hum.frames_per_hop
  rest = found.removed_from(transfer[start..start + 1001], first_hop)
  expect rest == found.removed_from(transfer)[start..start + 1001]
  expect rms_between(rest, transfer[start..start + 1001]) > 0.003
}
