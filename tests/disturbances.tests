// Knocks, claps, plucked notes and joins stay out of the pitch, even beneath singing.

import ../core/format { Channels, Format, Mains }
import ../core/tapes {
  Claps, Deck, Disturbance, Joins, Knocks, Plucks, Setup, Voice, four_tone_hum, interleave, sine,
  singing, sung_by,
}
import ./trials { Outcome, Trial, mono }

fn outcome_beneath(voice: Voice, disturbance: Disturbance, setup: Setup) -> Outcome {
  input = setup.play(4000, time => {
    disturbance.over_hum(time, setup.mains.hertz) + sung_by(voice, time)
  })

  format = Format { sample_rate: 4000, channels: setup.channels }
  Trial(input, format, setup.mains).outcome(setup.deck(4000))
}

// Holds a disturbance beneath singing to README.md's limits, and returns the share that's flagged.
// A long search can find the rare exceptions that README.md lists.
fn check_sung(disturbance: Disturbance, voice: Voice, setup: Setup) -> F64 {
  outcome = outcome_beneath(voice, disturbance, setup)
  if setup.is_wavering {
    expect outcome.worst_followed_error <= disturbance.max_wavering_error(setup.mains.hertz)
  } else {
    expect outcome.worst_error <= 0.3
  }

  if not voice.hides_hum {
    expect outcome.flagged_share <= disturbance.max_flagged_share()
  }

  outcome.flagged_share
}

test "knocks under singing stay out of the pitch" (knocks: Knocks, voice: Voice, setup: Setup) {
  set_time_limit(240s)
  _ = check_sung(:knocks(knocks), voice, setup)
}

test "plucks under singing stay out of the pitch" (plucks: Plucks, voice: Voice, setup: Setup) {
  set_time_limit(240s)
  if voice.hides_hum and plucks.drowns_first_harmonic(setup.mains.hertz) {
    // README.md says that such a note can set the pitch, which is then off by as much as the note.
    // Few do, and the next test holds some of the others to the usual limits.
    expect outcome_beneath(voice, :plucks(plucks), setup).worst_followed_error <= 10.0
  } else {
    _ = check_sung(:plucks(plucks), voice, setup)
  }
}

test "a note that's plucked again while it rings stays out of the pitch, beneath a man's voice" {
  // There's a note beside each of the first three harmonics.
  (mains, note) = each(
    (Mains.fifty_hertz, 3),
    (Mains.fifty_hertz, 15),
    (Mains.fifty_hertz, 22),
    (Mains.sixty_hertz, 6),
    (Mains.sixty_hertz, 19),
    (Mains.sixty_hertz, 25),
  )

  plucks = Plucks { tune: [note], decibels: each(30, 40, 50), decay_ms: 400, period_ms: 300 }
  setup = Setup { is_wavering: each(false, true), mains, channels: :mono, seed: 0 }
  _ = check_sung(:plucks(plucks), each(Voice.bass, Voice.tenor), setup)
}

test "joins under singing stay out of the pitch" (joins: Joins, voice: Voice, setup: Setup) {
  set_time_limit(240s)
  _ = check_sung(:joins(joins), voice, setup)
}

// Only about one clap in 2,000 moves the hum just as the tape would, so this takes a great many.
test "no claps make a steady tape lurch" (
  claps: Claps,
  has_one_harmonic: Bool,
  voice: Voice?,
  mains: Mains,
  channels: Channels,
  seed: u16,
) {
  set_time_limit(240s)
  deck = Deck { hiss: 0.0006, seed }
  var left = deck.play(60, 4000, time => {
    sung_by(voice, time)
      + if has_one_harmonic {
        0.004 * sine(time, mains.hertz)
      } else {
        four_tone_hum(time, mains.hertz)
      }
  })

  // Each microphone hears its own noise.
  var right = copy left
  claps.add_to(edit left, 4000, -1 - Int(seed))
  if channels == :stereo { claps.add_to(edit right, 4000, 70_000 + Int(seed)) }
  input = if channels == :stereo { interleave(left, right) } else { left }
  trial = Trial(input, Format { sample_rate: 4000, channels }, mains)
  expect trial.outcome(deck).worst_error <= 0.3
}

test "a quiet note beside the first harmonic, while a man's voice hides the rest, isn't followed" {
  // The second pluck's decay and its beat cancel out, and once left 1.5% on this steady tape.
  plucks = Plucks { tune: [29, 3, 32, 19, 36, 10], decibels: 37, decay_ms: 185, period_ms: 2489 }
  setup = Setup {
    is_wavering: false,
    mains: :fifty_hertz,
    channels: each(Channels.all),
    seed: each(0, 1, 2),
  }

  expect check_sung(:plucks(plucks), :tenor, setup) < 0.1
}

test "a bass's lowest note, plucked now and then, leaves a steady minute steady" {
  deck = Deck { hiss: 0.0006, seed: each(0..12) }
  input = deck.play(60, 4000, time => {
    since = time - 18.9 * (time / 18.9).floor()
    note = 0.05 * (-since / 0.43).exp()
      * (sine(since, 41.2) + 0.5 * sine(since, 82.4) + 0.3 * sine(since, 123.6))
    four_tone_hum(time, 50.0) + note + singing(time, 220.0)
  })

  expect Trial(input, mono(4000), :fifty_hertz).outcome(deck).worst_error <= 0.3
}

test "most of any voice's song is followed through taps, a guitar or joins" {
  // A guitar's open strings, and taps as loud as the singing.
  disturbance = each(
    Disturbance.plucks(Plucks {
      tune: [12, 17, 22, 27],
      decibels: 40,
      decay_ms: 250,
      period_ms: 500,
    }),
    Disturbance.knocks(Knocks { hertz: 80, decibels: 20, decay_ms: 30, period_ms: 1013 }),
    Disturbance.joins(Joins { percent_of_cycle: 15, has_thump: true, period_ms: 5000 }),
  )

  setup = Setup { is_wavering: each(false, true), mains: each(Mains.all), channels: :mono, seed: 1 }
  expect check_sung(disturbance, each(Voice.all), setup) < 0.35
}
