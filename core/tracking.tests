import math { tau }
import ./bridging { fade_size }
import ./format { Format }
import ./runs { Run, runs }
import ./tapes {
  Crossfade, Deck, Disturbance, Joins, Knocks, Melody, Patch, Plucks, Setup, Wow, bad_wow, cosine,
  four_tone_hum, hum_of, interleave, seven_tone_hum, singing,
}

const sample_rate = 4000

// The same hiss in each hertz as a cassette whose hiss is 55 dB down in all.
const hiss = 0.0005
const wavering = Deck { speed: 1.03, wows: bad_wow, hiss }
const steady = Deck { speed: 0.98, hiss }
const awful_wow: List<Wow> = [Wow { hertz: 0.7, depth: 0.05 }, Wow { hertz: 3.0, depth: 0.02 }]

fn track_of(deck: Deck, seconds: Int, mains: Mains, sound: fn(F64) -> F64) -> Track {
  samples = deck.play(seconds, sample_rate, sound)
  track(LowBand(samples, Format { sample_rate, channels: :mono }), mains)
}

fn Track.weak_seconds(self) -> F64 { F64(@is_weak.count(is_weak => is_weak)) * 0.02 }

// The root mean square of the error in speed, where the hum is followed and the correction isn't
// fading. Left uncorrected, the bad wow's would be 1.22%.
fn Track.error_percent(self, deck: Deck) -> F64 {
  var errors = List<F64>()
  for run in runs(@is_weak.map(is_weak => not is_weak)) {
    for hop in run.start + fade_size..run.end - fade_size {
      errors.push(@speeds[hop] - deck.speed_at((F64(hop) + 0.5) * 0.02))
    }
  }

  100.0 * (math.dot(errors, errors) / F64(errors.size)).sqrt()
}

fn Track.is_untouched(self) -> Bool {
  not @is_weak.has(false) and @speeds.all(speed => speed == 1.0)
}

test "bad wow is followed at either mains frequency, on a fast or a slow tape" {
  mains = each(Mains.all)
  deck = Deck { ..wavering, speed: each(0.92, 1.0, 1.08) }
  found = track_of(deck, 10, mains, time => seven_tone_hum(time, mains.hertz))
  expect found.weak_seconds() < 0.2
  expect found.error_percent(deck) < 0.07
}

test "awful wow is followed" {
  deck = Deck { wows: awful_wow, hiss }
  found = track_of(deck, 10, :fifty_hertz, time => seven_tone_hum(time, 50.0))
  expect found.weak_seconds() < 0.2 and found.error_percent(deck) < 0.12
}

test "any one of the first three harmonics is enough" {
  hertz = each(50.0, 100.0, 150.0)
  found = track_of(wavering, 10, :fifty_hertz, time => 0.003 * cosine(time, hertz))
  expect found.weak_seconds() < 0.3 and found.error_percent(wavering) < 0.1
}

test "hum is followed under a man's or a woman's singing" {
  lowest_note = each(98.0, 131.0, 220.0)
  found = track_of(
    wavering,
    20,
    :fifty_hertz,
    time => seven_tone_hum(time, 50.0) + singing(time, lowest_note),
  )
  expect found.weak_seconds() < 0.6 and found.error_percent(wavering) < 0.12
}

test "hum is followed beside a louder motor" {
  hertz = each(146.0, 255.0)
  found = track_of(
    wavering,
    10,
    :fifty_hertz,
    time => seven_tone_hum(time, 50.0) + 0.01 * cosine(time, hertz),
  )
  expect found.weak_seconds() < 0.2 and found.error_percent(wavering) < 0.07
}

test "a quiet drone and its overtones don't outvote a lone harmonic of the hum" {
  found = track_of(wavering, 10, :fifty_hertz, time => {
    0.003 * (cosine(time, 50.0) + cosine(time, 103.0) + cosine(time, 206.0) + cosine(time, 309.0))
  })

  expect found.weak_seconds() < 0.3 and found.error_percent(wavering) < 0.1
}

test "a player's own buzz doesn't outvote a lone harmonic that wavers" {
  mains = each(Mains.all)
  deck = Deck { ..wavering, speed: each(0.95, 1.0, 1.03) }
  var samples = deck.play(20, sample_rate, time => 0.003 * cosine(time, mains.hertz))
  for at, edit sample in samples {
    sample += F32(
      hum_of([0.0, 0.002, 0.002, 0.001, 0.001], F64(at) / F64(sample_rate), mains.hertz)
    )
  }

  found = track(LowBand(samples, Format { sample_rate, channels: :mono }), mains)
  expect found.weak_seconds() < 0.3 and found.error_percent(deck) < 0.1
}

test "hum that's in one channel, or in opposite phase in the two, is followed" {
  gain = each(0.0, -1.0)
  left = wavering.play(10, sample_rate, time => gain * seven_tone_hum(time, 60.0))
  right = Deck { ..wavering, seed: 2 }.play(10, sample_rate, time => seven_tone_hum(time, 60.0))
  low = LowBand(interleave(left, right), Format { sample_rate, channels: :stereo })
  found = track(low, :sixty_hertz)
  expect found.weak_seconds() < 0.2 and found.error_percent(wavering) < 0.07
}

test "a jerk of the tape is followed, and isn't flagged" {
  // The tape loses 3 ms, as it might seem to at a join, but takes 0.3 s to do it.
  speed = each(0.98, 1.02)
  found = track_of(Deck { speed, hiss }, 10, :fifty_hertz, time => {
    part = ((time - 5.0 * speed) / (0.3 * speed)).clamp(0.0, 1.0)
    seven_tone_hum(time - 0.003 * (part - (tau * part).sin() / tau), 50.0)
  })

  expect found.weak_seconds() < 0.2 and found.speeds[257].is_near(speed - 0.02, 0.003)
}

// Returns the worst error in the pitch through these hops, in percent.
fn Track.worst_percent(self, deck: Deck, hops: Run) -> F64 {
  var worst = 0.0
  for hop in hops.start..hops.end {
    worst = max(worst, (deck.speed_at((F64(hop) + 0.5) * 0.02) / @speeds[hop] - 1.0).abs())
  }

  100.0 * worst
}

data Roughness {
  seconds: Int where 1 <= it <= 6,
  decihertz: Int where 5 <= it <= 30,
  depth_per_mille: Int where 5 <= it <= 30,
}

test "any rough patch is followed, and the steady tape around it stays steady" (
  rough: Roughness,
  mains: Mains,
  seed: u8,
) {
  set_time_limit(240s)
  wow = Wow { hertz: F64(rough.decihertz) / 10.0, depth: F64(rough.depth_per_mille) / 1000.0 }
  deck = Deck {
    patches: [Patch { start: 20.0, seconds: F64(rough.seconds), wow }],
    hiss: 0.00035,
    seed,
  }

  samples = deck.play(60, 2000, time => hum_of([0.002, 0.002, 0.001], time, mains.hertz))
  found = track(LowBand(samples, Format { sample_rate: 2000, channels: :mono }), mains)
  expect found.weak_seconds() < 0.5
  expect found.worst_percent(deck, Run { start: 500, end: 1800 }) <= 0.5
  expect found.worst_percent(deck, Run { start: 1800, end: 3000 }) <= 0.3
}

// A tape that flutters by up to 0.3%, with more hum than usual and less hiss.
data CleanTape {
  decihertz: Int where 50 <= it <= 480,
  per_myriad: Int where 1 <= it <= 30,
  gain: Int where 1 <= it <= 8,
  hiss_percent: Int where 0 <= it <= 100,
}

test "no flutter gets clear hum flagged, however strong the hum or clean the tape" (
  tape: CleanTape,
  setup: Setup,
) {
  set_time_limit(120s)
  depth = F64(tape.per_myriad) / 10_000.0
  var deck = setup.deck(2000)
  deck.hiss *= F64(tape.hiss_percent) / 100.0
  deck.wows.push(Wow { hertz: F64(tape.decihertz) / 10.0, depth })
  samples = deck.play(12, 2000, time => F64(tape.gain) * four_tone_hum(time, setup.mains.hertz))
  found = track(LowBand(samples, Format { sample_rate: 2000, channels: :mono }), setup.mains)
  expect found.weak_seconds() < 0.3

  // No more than the flutter is left, where the wow's would be 1%.
  expect found.error_percent(deck) < 0.05 + 100.0 * depth
}

test "one change of speed between two takes isn't a tune, even with a lone harmonic" {
  (change, hiss_share) = (each(-0.05, 0.07), each(0.05, 1.0))
  found = track_of(Deck { hiss: hiss_share * hiss }, 40, :fifty_hertz, time => {
    0.003 * cosine(time + change * max(time - 20.0, 0.0), 100.0)
  })

  expect found.weak_seconds() < 1.0
  expect found.speeds[900].is_near(1.0, 0.001) and found.speeds[1100].is_near(1.0 + change, 0.001)
}

test "wow that swings by more than a semitone isn't a tune, at any pace" {
  wow = Wow { hertz: each(0.1, 0.3, 0.6, 1.0, 1.5, 2.5), depth: 0.04 }
  deck = Deck { wows: [wow], hiss }
  found = track_of(deck, 20, :fifty_hertz, time => 0.003 * cosine(time, 100.0))
  expect found.weak_seconds() < 0.3 and found.error_percent(deck) < 0.12
}

test "awful wow at two paces isn't a tune, though it can look like a staircase" {
  wows: List<Wow> = [
    Wow { hertz: each(0.55, 0.7, 0.85), depth: 0.05 },
    Wow { hertz: each(2.8, 3.1), depth: 0.02 },
  ]

  found = track_of(Deck { wows, hiss }, 30, :fifty_hertz, time => seven_tone_hum(time, 50.0))
  expect found.weak_seconds() < 0.5
}

test "the hum is followed again once a tune has stopped" {
  melody = Melody {
    harmonic: 2,
    per_mille_off: 20,
    others: [1, -1],
    note_ms: 1500,
    decibels: 40,
    has_overtones: false,
    has_vibrato: false,
  }

  found = track_of(steady, 60, :fifty_hertz, time => {
    0.003 * cosine(time, 100.0) + if time < 20.0 { melody.sound(time, :fifty_hertz) } else { 0.0 }
  })

  expect not found.is_weak[..1000].has(false) and not found.is_weak[1850..2990].has(true)
  expect found.worst_percent(steady, Run { start: 0, end: 3000 }) <= 0.3
}

test "hum that a recorder's automatic gain turns down and up is followed" {
  found = track_of(wavering, 20, :fifty_hertz, time => {
    since = time - 2.3 * (time / 2.3).floor()
    (1.0 - 0.4 * min(since / 0.03, 1.0) * (1.0 - since / 2.3).powi(2)) * seven_tone_hum(time, 50.0)
  })

  expect found.weak_seconds() < 0.2 and found.error_percent(wavering) < 0.07
}

test "a short dropout in the hum is flagged, even on a steady tape" {
  found = track_of(Deck { hiss }, 10, :fifty_hertz, time => {
    if 5.0 < time < 5.16 { 0.0 } else { seven_tone_hum(time, 50.0) }
  })

  expect not found.is_weak[250..258].has(false) and found.weak_seconds() < 0.5
}

test "a singer's vibrato doesn't get into a steady tape's speed" {
  lowest_note = each(65.0, 98.0, 131.0)
  found = track_of(
    steady,
    20,
    :sixty_hertz,
    time => seven_tone_hum(time, 60.0) + singing(time, lowest_note),
  )
  expect found.error_percent(steady) < 0.02
}

test "hum that's barely followed doesn't make a steady tape waver" {
  deck = Deck { ..steady, seed: each(1..5) }
  found = track_of(deck, 20, :fifty_hertz, time => 0.16 * seven_tone_hum(time, 50.0))
  expect found.weak_seconds() < 18.0 and found.error_percent(deck) < 0.04
}

test "hiss, or hum that's lost in it, is flagged and left alone" {
  gain = each(0.0, 0.05)
  expect track_of(wavering, 20, :fifty_hertz, time => gain * seven_tone_hum(time, 50.0))
    .is_untouched()
}

test "singing with no hum is flagged and left alone" {
  deck = each(wavering, Deck {})
  lowest_note = each(75.0, 98.0, 112.0)
  gain = each(1.0, 0.1)
  expect track_of(deck, 20, :fifty_hertz, time => gain * singing(time, lowest_note)).is_untouched()
}

test "a long note at the hum's own pitch is flagged and left alone" {
  level = each(0.2, 0.01)
  sound = wavering.play(20, sample_rate, time => {
    if 4.0 < time < 16.0 { level * (cosine(time, 100.0) + 0.5 * cosine(time, 200.0)) } else { 0.0 }
  })

  expect track(LowBand(sound, Format { sample_rate, channels: :mono }), :fifty_hertz).is_untouched()
}

test "the wrong mains frequency is flagged and left alone" {
  (told, real) = each((Mains.fifty_hertz, 60.0), (Mains.sixty_hertz, 50.0))
  deck = Deck { ..wavering, speed: each(0.96, 1.0, 1.04) }
  expect track_of(deck, 10, told, time => seven_tone_hum(time, real)).is_untouched()
}

test "the wrong mains is flagged on a tape whose speed brings its hum within 10% of the other's" {
  (told, real, speed) = each((Mains.sixty_hertz, 50.0, 1.08), (Mains.fifty_hertz, 60.0, 0.92))
  deck = Deck { speed, wows: each([], bad_wow, awful_wow), hiss }
  expect track_of(deck, 10, told, time => seven_tone_hum(time, real) + singing(time, 220.0))
    .is_untouched()
}

test "any one harmonic of 50 Hz gives away its fourth, which would pass for the third of 60 Hz" {
  deck = Deck { ..wavering, speed: 0.96 }
  witness = each(50.0, 100.0, 150.0, 250.0, 300.0, 350.0)
  found =
    track_of(deck, 10, :sixty_hertz, time => 0.002 * (cosine(time, 200.0) + cosine(time, witness)))
  expect found.is_untouched()
}

test "the third harmonic of 60 Hz is still enough, with higher ones or beside a steady 50 Hz" {
  // A tape from the west that's transferred in the east gets the player's hum too.
  deck = Deck { ..wavering, speed: each(0.95, 1.05) }
  (higher, player) = each((0.0, 0.0), (0.002, 0.0), (0.0, 0.002))
  var samples =
    deck.play(10, sample_rate, time => hum_of([0.0, 0.0, 0.003, higher, higher], time, 60.0))
  for at, edit sample in samples {
    sample += F32(player * cosine(F64(at) / F64(sample_rate), 50.0))
  }

  found = track(LowBand(samples, Format { sample_rate, channels: :mono }), :sixty_hertz)
  expect found.weak_seconds() < 0.3 and found.error_percent(deck) < 0.1
}

test "on a tape from both halves of Japan, just the half with the other mains is flagged" {
  deck = Deck { ..wavering, speed: 0.96 }
  found = track_of(deck, 40, :sixty_hertz, time => {
    hum_of([0.003, 0.003, 0.002, 0.002], time, if time < 20.0 * 0.96 { 60.0 } else { 50.0 })
  })

  expect not found.is_weak[10..980].has(true) and not found.is_weak[1005..].has(false)
}

test "a gap in the hum is flagged, and holds the speed of the tape around it" {
  found = track_of(wavering, 44, :fifty_hertz, time => {
    if 20.0 * 1.03 < time < 24.0 * 1.03 { 0.0 } else { seven_tone_hum(time, 50.0) }
  })

  expect not found.is_weak[1000..1200].has(false) and found.weak_seconds() < 4.6
  expect found.speeds[1000..1200].all(speed => speed == found.speeds[1000])
  expect found.speeds[1000].is_near(1.03, 0.002)
  expect found.error_percent(wavering) < 0.07
}

test "a loud drone at the hum's own pitch isn't hum, though it never stops" {
  seconds = each(5, 20)
  expect track_of(wavering, seconds, :fifty_hertz, time => 0.2 * cosine(time, 147.0)).is_untouched()
}

// Checks that a disturbance stays out of the pitch, and doesn't get too much of the tape flagged.
fn check_disturbed(disturbance: Disturbance, setup: Setup) {
  deck = setup.deck(2000)
  samples = setup.play(2000, time => disturbance.over_hum(time, setup.mains.hertz))
  found =
    track(LowBand(samples, Format { sample_rate: 2000, channels: setup.channels }), setup.mains)
  for hop, speed in found.speeds {
    error_percent = 100.0 * (deck.speed_at((F64(hop) + 0.5) * 0.02) / speed - 1.0).abs()
    if not setup.is_wavering {
      expect error_percent <= 0.3
    } else if not found.is_weak[max(hop - fade_size, 0)..].first_items(2 * fade_size + 1)
        .has(true) {
      expect error_percent <= disturbance.max_wavering_error(setup.mains.hertz)
    }
  }

  expect found.weak_seconds() / 12.0 <= disturbance.max_flagged_share()
}

test "no knock or clap gets into the pitch, or costs the song" (knocks: Knocks, setup: Setup) {
  set_time_limit(120s)
  check_disturbed(:knocks(knocks), setup)
}

test "no plucked note gets into the pitch, or costs more than it rings for" (
  plucks: Plucks,
  setup: Setup,
) {
  set_time_limit(120s)
  check_disturbed(:plucks(plucks), setup)
}

test "a busy bass line doesn't make a steady tape waver" {
  plucks = Plucks { tune: [12, 9, 10, 0], decibels: 31, decay_ms: 130, period_ms: 301 }
  setup = Setup { is_wavering: false, mains: :sixty_hertz, channels: :mono, seed: 0 }
  check_disturbed(:plucks(plucks), setup)
}

test "quick, short plucks whose clicks jolt every band don't pass for wow" {
  plucks = Plucks { tune: [each(28, 29)], decibels: 28, decay_ms: 100, period_ms: 300 }
  setup = Setup { is_wavering: true, mains: :sixty_hertz, channels: :mono, seed: 0 }
  check_disturbed(:plucks(plucks), setup)
}

test "no join gets into the pitch, or costs more than a moment" (joins: Joins, setup: Setup) {
  set_time_limit(120s)
  check_disturbed(:joins(joins), setup)
}

test "no crossfade gets into the pitch, or costs much" (fade: Crossfade, setup: Setup) {
  set_time_limit(120s)
  check_disturbed(:crossfade(fade), setup)
}
