import math
import ./core/format { Channels }
import ./core/tapes {
  Claps, Deck, Disturbance, Joins, Knocks, Player, Plucks, Setup, Voice, Wow, bad_wow, cosine,
  decibels_from_hum, four_tone_hum, hum_of, interleave, mixed, seven_tone_hum, sine, singing,
  sung_by, usual_wow,
}
import ./tests/trials { Trial, hum_and_note, mono, stereo, wavering }

const sample_rate = 8000

// One second of a tape. Scenes are spliced together with no care for clicks.
type SpeedPercent = Int where 70 <= it <= 130
data Scene { speed_percent: SpeedPercent, hum: u8, hiss: u8, note: u8, hertz: u8 }
type Scenes = List<Scene> where it.size <= 6

test "a named player never sets the pitch of a tape with no hum, however clean or loud it is" {
  player = Player {
    mains: :fifty_hertz,
    strength: each(0.001, 0.01, 0.035),
    drift: each(0.0, 0.001),
  }

  deck = Deck { speed: 1.02, wows: usual_wow, hiss: each(0.0, 0.0005) }
  trial = Trial.from_player(player, deck.play(30, 4000, _ => 0.0), 4000, each(Mains.all))
  expect trial.outcome(deck).flagged_share == 1.0
}

test "no player is followed on a silent tape, where there's no hiss to cover what's left of it" (
  humming: HummingPlayer,
  mains: Mains,
) {
  set_time_limit(240s)
  trial = Trial.from_player(humming.over([0.005]), List.filled(20 * 4000, F32(0)), 4000, mains)
  expect trial.outcome(Deck {}).flagged_share == 1.0
}

test "a player that's too loud to be taken out doesn't set the pitch, where it beats with the tape's hum" {
  deck = Deck { speed: 1.02, hiss: 0.0005 }
  tape = deck.play(30, 4000, time => 0.012 * cosine(time, 50.0))
  player = Player { mains: :fifty_hertz, strength: 0.035 }
  trial = Trial.from_player(player, tape, 4000, :fifty_hertz)
  expect trial.outcome(deck).worst_followed_error <= 0.3
}

test "nor does one that drops out for a moment, or only hums for a moment" {
  (seconds, is_gap) = (each(0.6, 1.3, 6.0), each(false, true))
  deck = Deck { speed: each(0.996, 1.02), wows: [Wow { hertz: 0.95, depth: 0.012 }], hiss: 0.0005 }
  player = Player { mains: :fifty_hertz, strength: 0.005 }
  transfer = mixed(deck.play(44, 4000, time => seven_tone_hum(time, 50.0)), 4000, played => {
    if (19.8 < played < 19.8 + seconds) == is_gap { 0.0 } else { player.sound(played) }
  })

  outcome = Trial(transfer, mono(4000), :fifty_hertz, :fifty_hertz).outcome(deck)
  expect outcome.worst_followed_error <= 0.5 and outcome.flagged_share < (seconds + 4.0) / 44.0
}

test "a motor on a steady tape that runs true passes for its hum, once the player is named" {
  tape = Deck { hiss: 0.0005 }.play(
    30,
    4000,
    time => four_tone_hum(time, 50.0) + 0.01 * cosine(time, 48.5),
  )
  player = Player { mains: :fifty_hertz, strength: 0.003, drift: 0.0 }
  trial = Trial.from_player(player, tape, 4000, :fifty_hertz)
  outcome = trial.outcome(Deck { speed: 0.97 })
  expect outcome.worst_followed_error <= 0.3 and outcome.flagged_share < 0.05
}

test "a tape that's too close to true for its hum to be separated is flagged, and not misread" {
  wow = Wow { hertz: each(0.6, 3.0), depth: each(0.001, 0.004, 0.008) }
  deck = Deck { speed: each(1.0, 1.002), wows: [wow], hiss: 0.0005 }
  tape = deck.play(24, 4000, time => 0.004 * cosine(time, 50.0))
  player = Player { mains: :fifty_hertz, strength: 0.01 }
  trial = Trial.from_player(player, tape, 4000, :fifty_hertz)
  expect trial.outcome(deck).worst_followed_error <= 0.3
}

// A player whose mains drifts within 0.1%, and whose hum is up to three times as loud as a tape's.
data HummingPlayer {
  mains: Mains,
  tenths: Int where 0 <= it <= 30,
  harmonics: Int where 1 <= it <= 12,
  drift_per_million: Int where -1000 <= it <= 1000,
  drift_seconds: Int where 50 <= it <= 300,
}

// `amplitudes` are those of the tape's hum.
fn HummingPlayer.over(self, amplitudes: [F64]) -> Player {
  shape = List.filled_by(@harmonics, at => 1.0 / F64(at + 1))
  Player {
    mains: @mains,
    strength: F64(@tenths) / 10.0
      * (math.dot(amplitudes, amplitudes) / math.dot(shape, shape)).sqrt(),
    harmonics: @harmonics,
    drift: F64(@drift_per_million) / 1e6,
    drift_seconds: F64(@drift_seconds),
  }
}

type FarOff = Int where 10 <= it <= 80
type Near = Int where -10 <= it <= 10
type SlowWow = Int where 10 <= it <= 99

// The tapes whose hum has to be told from a player's.
type Fault =
  | fast(per_mille: FarOff)
  | slow(per_mille: FarOff)
  | wow(centihertz: SlowWow, per_mille_off: Near)

fn Fault.deck(self, seed: Int) -> Deck {
  deck = Deck { hiss: 0.0005, seed }
  match self {
    :fast(per_mille) => Deck { ..deck, speed: 1.0 + F64(per_mille) / 1000.0 }
    :slow(per_mille) => Deck { ..deck, speed: 1.0 - F64(per_mille) / 1000.0 }
    :wow(centihertz, per_mille_off) => Deck {
      ..deck,
      speed: 1.0 + F64(per_mille_off) / 1000.0,
      wows: [Wow { hertz: F64(centihertz) / 100.0, depth: 0.01 }],
    }
  }
}

test "any faulty tape is followed beneath a named player's hum, and comes out as it was sung" (
  fault: Fault,
  humming: HummingPlayer,
  is_lone: Bool,
  is_sung: Bool,
  mains: Mains,
  seed: u8,
) {
  set_time_limit(240s)
  amplitudes: List<F64> = if is_lone { [0.004] } else { [0.003, 0.003, 0.002, 0.001] }
  voice: Voice? = if is_sung { :alto } else { none }
  (deck, player) = (fault.deck(seed), humming.over(amplitudes))
  tape = deck.play(20, 4000, time => hum_of(amplitudes, time, mains.hertz) + sung_by(voice, time))
  trial = Trial.from_player(player, tape, 4000, mains)
  outcome = trial.outcome(deck)
  expect outcome.worst_followed_error <= if fault is :wow(..) { 0.5 } else { 0.3 }
  expect outcome.flagged_share < 0.05

  // This is a root mean square of 0.001, of which the hiss is half. It leaves out the first and
  // last half second.
  (output, sung) = (trial.restored(), trial.as_sung(deck, time => sung_by(voice, time)))
  expect decibels_from_hum(output[2000..output.size - 2000], sung[2000..sung.size - 2000]) < -5.8
}

test "any song with no hum is flagged whole, and loses only a named player's" (
  fault: Fault,
  humming: HummingPlayer,
  voice: Voice,
  mains: Mains,
  seed: u8,
) {
  set_time_limit(240s)
  (deck, player) = (fault.deck(seed), humming.over([0.005]))
  tape = deck.play(20, 4000, time => sung_by(voice, time))
  trial = Trial.from_player(player, tape, 4000, mains)
  expect trial.outcome(deck).flagged_share == 1.0
  expect decibels_from_hum(trial.restored(), tape) < -5.8
}

test "a held note doesn't pass for a great swell of a player's faint hum" {
  deck = Deck { speed: 1.034, hiss: 0.0005, seed: 99 }
  tape = deck.play(20, 4000, time => sung_by(:alto, time))
  trial = Trial(tape, mono(4000), :fifty_hertz, :sixty_hertz)
  expect decibels_from_hum(trial.restored(), tape) < -30.0
}

type FadeMs = Int where 1000 <= it <= 8000
type SwellPercent = Int where 1 <= it <= 20
type SwellSeconds = Int where 8 <= it <= 40

// How the level of a 48-second transfer changes, or just that of its player.
type Fading = at_ends(FadeMs) | between_songs(FadeMs) | swell(SwellPercent, SwellSeconds)

fn Fading.transfer(self, tape: F64, player: F64, played: F64) -> F64 {
  from_middle = (played - 24.0).abs()
  match self {
    :at_ends(ms) => (tape + player) * min(1000.0 * (24.0 - from_middle) / F64(ms), 1.0)
    :between_songs(ms) => (tape + player) * (1000.0 * (from_middle - 0.5) / F64(ms)).clamp(0.0, 1.0)
    :swell(percent, seconds) =>
      tape + player * (1.0 + F64(percent) / 100.0 * sine(played, 1.0 / F64(seconds)))
  }
}

fn Fading.max_flagged_seconds(self) -> F64 {
  match self {
    :at_ends(ms) | :between_songs(ms) => 2.0 * F64(ms) / 1000.0 + 5.0
    :swell(..) => 0.15 * 48.0
  }
}

test "a named player never sets the pitch while it fades or swells, and the rest is followed" (
  fading: Fading,
  fault: Fault,
  humming: HummingPlayer,
  has_hum: Bool,
  is_sung: Bool,
  mains: Mains,
  seed: u8,
) {
  set_time_limit(240s)

  // README.md asks that the player have harmonics that the tape lacks.
  player = HummingPlayer { ..humming, harmonics: max(humming.harmonics, 6) }.over([0.005])
  deck = fault.deck(seed)
  voice: Voice? = if is_sung { :alto } else { none }
  tape = deck.play(48, 2000, time => {
    sung_by(voice, time) + if has_hum { four_tone_hum(time, mains.hertz) } else { 0.0 }
  })

  input = List.filled_by(tape.size, at => {
    played = F64(at) / 2000.0
    F32(fading.transfer(F64(tape[at]), player.sound(played), played))
  })

  outcome = Trial(input, mono(2000), mains, player.mains).outcome(deck)
  if has_hum {
    expect outcome.worst_followed_error <= 0.5
    expect 48.0 * outcome.flagged_share <= fading.max_flagged_seconds()
  } else {
    expect outcome.flagged_share == 1.0
  }
}

// A lead-in, a pause or a run-out, in which the transfer has hiss or nothing at all.
data Silence {
  start_ms: Int where 0 <= it <= 24_000,
  ms: Int where 1000 <= it <= 6000,
  has_hiss: Bool,
  spares_right_channel: Bool,
}

test "any silence comes out as quiet as it went in, with any player named" (
  silence: Silence,
  fault: Fault,
  humming: HummingPlayer,
  voice: Voice?,
  mains: Mains,
  seed: u8,
) {
  set_time_limit(240s)
  (deck, player) = (fault.deck(seed), humming.over([0.005]))
  tape = deck.play(25, 2000, time => { four_tone_hum(time, mains.hertz) + sung_by(voice, time) })

  right = mixed(tape, 2000, played => player.sound(played))
  (start, end) = (2 * silence.start_ms, min(2 * (silence.start_ms + silence.ms), tape.size))
  quiet = Deck { hiss: if silence.has_hiss { deck.hiss } else { 0.0 } }.play(25, 2000, _ => 0.0)
  left = List.filled_by(tape.size, at => if start <= at < end { quiet[at] } else { right[at] })
  channels: Channels = if silence.spares_right_channel { :stereo } else { :mono }
  input = if channels == :stereo { interleave(left, right) } else { left }
  trial = Trial(input, Format { sample_rate: 2000, channels }, mains, player.mains)

  // This leaves out 0.25 s at each end.
  middle = trial.restored_part(start + 500, end - 500)
  power =
    math.sum_of(middle.chunks(channels.count).map(frame => frame[0]), sample => F64(sample).powi(2))
  rms = (power * F64(channels.count) / F64(middle.size)).sqrt()

  // Hiss can hide that a hum which is fainter than itself has stopped.
  allowed = if player.strength < deck.hiss { 1.25 } else { 1.1 }
  expect rms <= if silence.has_hiss { allowed * deck.hiss } else { 0.0 }
  expect trial.outcome(deck).worst_followed_error <= 0.5
}

test "no tone is added beneath a long phrase, where it covers one of the player's harmonics" {
  deck = Deck { speed: 0.989, hiss: 0.0005, seed: 19 }
  player = Player {
    mains: :sixty_hertz,
    strength: 0.005732,
    harmonics: 6,
    drift: 0.00097,
    drift_seconds: 88.0,
  }

  tape = deck.play(20, 4000, time => singing(time, 131.0))
  trial = Trial.from_player(player, tape, 4000, :fifty_hertz)
  expect decibels_from_hum(trial.restored(), tape) < -20.0
}

test "a harmonic that a bass only leaves clear in his breaths is measured there" {
  player = Player { mains: :sixty_hertz, strength: 0.002236, harmonics: 2, drift: 0.0 }
  tape = Deck { speed: 0.921, hiss: 0.0005, seed: 0 }.play(20, 4000, time => singing(time, 98.0))
  trial = Trial.from_player(player, tape, 4000, :sixty_hertz)
  expect decibels_from_hum(trial.restored(), tape) < -20.0
}

test "a tape that's flagged for the wrong mains keeps its own hum, and loses the player's" {
  deck = Deck { speed: each(1.0, 1.02), wows: usual_wow, hiss: 0.0005 }
  player = Player { mains: :fifty_hertz, strength: 0.01 }
  tape = deck.play(30, 4000, time => four_tone_hum(time, 50.0))
  trial = Trial.from_player(player, tape, 4000, :sixty_hertz)
  expect trial.outcome(deck).flagged_share == 1.0
  expect decibels_from_hum(trial.restored(), tape) < -25.0
}

test "a player's hum is measured and taken out at any sample rate and scale" {
  (rate, scale) = each((2000, 1.0), (3999, 1e-20), (11_025, 32_768.0), (48_000, 1e29))
  player = Player { mains: each(Mains.all), strength: 0.004 }
  input = mixed(wavering.play(6, rate, hum_and_note), rate, played => player.sound(played))
    .map(sample => F32(scale * F64(sample)))
  trial = Trial(input, mono(rate), :fifty_hertz, player.mains)
  expect (trial.plan.player_hum_level() / scale).is_near(player.level(), 0.05 * player.level())
  expect trial.outcome(wavering).worst_followed_error <= 0.5

  unscaled = trial.restored().map(sample => F32(F64(sample) / scale))
  note = trial.as_sung(wavering, time => 0.3 * cosine(time, 523.0))
  expect decibels_from_hum(unscaled[rate..5 * rate], note[rate..5 * rate]) < -5.8
}

// Holds a disturbance beneath singing to README.md's limits, and returns the share that's flagged.
// A long search can find the rare exceptions that README.md lists.
fn check_sung(disturbance: Disturbance, voice: Voice, setup: Setup) -> F64 {
  input = setup.play(4000, time => {
    disturbance.over_hum(time, setup.mains.hertz) + sung_by(voice, time)
  })

  trial = Trial(input, Format { sample_rate: 4000, channels: setup.channels }, setup.mains)
  outcome = trial.outcome(setup.deck(4000))
  if voice.hides_hum
      and disturbance is :plucks(plucks)
      and plucks.drones_near_hum(setup.mains.hertz) {
    // README.md says that such a note can set the pitch, which is then off by as much as the note.
    expect outcome.worst_followed_error <= 10.0
  } else if setup.is_wavering {
    expect outcome.worst_followed_error <= disturbance.max_wavering_error(setup.mains.hertz)
  } else {
    expect outcome.worst_error <= 0.3
  }

  if not voice.hides_hum {
    expect outcome.flagged_share <= disturbance.max_flagged_share()
  }

  outcome.flagged_share
}

test "knocks under singing stay out of the pitch" (knocks: Knocks, voice: Voice, setup: Setup) {
  set_time_limit(240s)
  _ = check_sung(:knocks(knocks), voice, setup)
}

test "plucks under singing stay out of the pitch" (plucks: Plucks, voice: Voice, setup: Setup) {
  set_time_limit(240s)
  _ = check_sung(:plucks(plucks), voice, setup)
}

test "joins under singing stay out of the pitch" (joins: Joins, voice: Voice, setup: Setup) {
  set_time_limit(240s)
  _ = check_sung(:joins(joins), voice, setup)
}

// Only about one clap in 2,000 moves the hum just as the tape would, so this takes a great many.
test "no claps make a steady tape lurch" (
  claps: Claps,
  has_one_harmonic: Bool,
  voice: Voice?,
  mains: Mains,
  channels: Channels,
  seed: u16,
) {
  set_time_limit(240s)
  deck = Deck { hiss: 0.0006, seed }
  var left = deck.play(60, 4000, time => {
    sung_by(voice, time)
      + if has_one_harmonic {
        0.004 * sine(time, mains.hertz)
      } else {
        four_tone_hum(time, mains.hertz)
      }
  })

  // Each microphone hears its own noise.
  var right = copy left
  claps.add_to(edit left, 4000, -1 - Int(seed))
  if channels == :stereo { claps.add_to(edit right, 4000, 70_000 + Int(seed)) }
  input = if channels == :stereo { interleave(left, right) } else { left }
  trial = Trial(input, Format { sample_rate: 4000, channels }, mains)
  expect trial.outcome(deck).worst_error <= 0.3
}

test "a quiet note beside the first harmonic, while a man's voice hides the rest, isn't followed" {
  // The second pluck's decay and its beat cancel out, and once left 1.5% on this steady tape.
  plucks = Plucks { tune: [29, 3, 32, 19, 36, 10], decibels: 37, decay_ms: 185, period_ms: 2489 }
  setup = Setup {
    is_wavering: false,
    mains: :fifty_hertz,
    channels: each(Channels.all),
    seed: each(0, 1, 2),
  }

  expect check_sung(:plucks(plucks), :tenor, setup) < 0.1
}

test "a bass's lowest note, plucked now and then, leaves a steady minute steady" {
  deck = Deck { hiss: 0.0006, seed: each(0..12) }
  input = deck.play(60, 4000, time => {
    since = time - 18.9 * (time / 18.9).floor()
    note = 0.05 * (-since / 0.43).exp()
      * (sine(since, 41.2) + 0.5 * sine(since, 82.4) + 0.3 * sine(since, 123.6))
    four_tone_hum(time, 50.0) + note + singing(time, 220.0)
  })

  expect Trial(input, mono(4000), :fifty_hertz).outcome(deck).worst_error <= 0.3
}

test "most of any voice's song is followed through taps, a guitar or joins" {
  // A guitar's open strings, and taps as loud as the singing.
  disturbance = each(
    Disturbance.plucks(Plucks {
      tune: [12, 17, 22, 27],
      decibels: 40,
      decay_ms: 250,
      period_ms: 500,
    }),
    Disturbance.knocks(Knocks { hertz: 80, decibels: 20, decay_ms: 30, period_ms: 1013 }),
    Disturbance.joins(Joins { percent_of_cycle: 15, has_thump: true, period_ms: 5000 }),
  )

  setup = Setup { is_wavering: each(false, true), mains: each(Mains.all), channels: :mono, seed: 1 }
  expect check_sung(disturbance, each(Voice.all), setup) < 0.35
}

test "a recording too short to follow is copied" (samples: List<i16>, rate: u16, mains: Mains) {
  channels = each(Channels.all)
  input = samples[..samples.size - samples.size % channels.count].map(sample => F32(sample))
  trial = Trial(input, Format { sample_rate: 2000 + u32(rate), channels }, mains)
  expect trial.restored() == input
  expect Trial(input, trial.format, mains, each(Mains.all)).restored() == input
}

test "an absurd sample rate costs nothing" {
  input: List<F32> = [0.1, 0.2, 0.3, 0.4]
  trial = Trial(input, Format { sample_rate: u32.max_value(), channels: :stereo }, :fifty_hertz)
  expect trial.restored() == input
  expect Trial(input, trial.format, :fifty_hertz, :fifty_hertz).restored() == input
}

test "any mix of hum, notes, clicks and silence gives sound of a sane level" (
  scenes: Scenes,
  seed: u8,
) {
  var input = List<F32>()
  for scene in scenes {
    deck = Deck {
      speed: F64(scene.speed_percent) / 100.0,
      wows: bad_wow,
      hiss: F64(scene.hiss) * 1e-5,
      seed,
    }

    input.append(deck.play(1, 2000, time => {
      F64(scene.hum) / 32.0 * seven_tone_hum(time, 50.0)
        + F64(scene.note) / 512.0 * cosine(time, 40.0 + F64(scene.hertz))
    }))
  }

  trial = Trial(input, mono(2000), :fifty_hertz)
  expect trial.restored().all(sample => sample.abs() < 2.0)
  for stretch in trial.plan.weak_stretches() {
    expect stretch.input_start <= stretch.input_end <= input.size
  }

  named = Trial(input, trial.format, :fifty_hertz, :fifty_hertz)
  expect named.restored().all(sample => sample.abs() < 2.0)
  expect 0.0 <= named.plan.player_hum_level() < 0.1
}

test "half a frame and bad samples are refused" {
  expect Plan([0.0, 0.0, 0.0], stereo(sample_rate), :fifty_hertz) fails :half_frame

  (format, bad) = (mono(sample_rate), each(F32.nan(), F32.infinity(), F32(-2e30)))
  expect Plan([0.0, bad], format, :fifty_hertz) fails :bad_sample(1)
  expect Plan.with_player([0.0, bad], format, :fifty_hertz, :sixty_hertz) fails :bad_sample(1)

  plan = Plan([0.0, 0.0], format, :fifty_hertz)
  var output = List.filled(2, F32(0))
  expect plan.restore([0.0, bad], edit output) fails :bad_sample(1)
}

test "a buffer of the wrong size is refused, and isn't written" {
  plan = Plan([0.5, 0.5], mono(sample_rate), :fifty_hertz)
  var output = List.filled(each(1, 3), F32(7))
  expect plan.restore([0.5, 0.5], edit output) fails :wrong_output_size(2)
  expect plan.restore([0.5], edit output) fails :wrong_input_size(2)
  expect output.all(sample => sample == 7.0)
}

// A plan for a mono tape with these readings, one for every 64 frames.
fn plan_of(readings: [Reading]) -> Plan {
  map = TimeMap(readings.size * 64 - 1, 64, readings)
  Plan { ..Plan([], mono(sample_rate), :fifty_hertz), map }
}

type Readings = List<Reading> where 1 <= it.size <= 8

// Returns frames of a plan's input in order, from its start to its end.
fn cuts_in(plan: Plan, drawn: [u16]) -> List<Size> {
  frames: Size = plan.map.input_frames
  var cuts: List<Size> = [0, frames]
  for cut in drawn { cuts.push(Int(cut) % (frames + 1)) }
  cuts.sorted()
}

test "parts that meet end to end share out the whole's frames and flags" (
  readings: Readings,
  drawn: List<u16>,
) {
  plan = plan_of(readings)
  cuts = cuts_in(plan, drawn)
  var done = 0
  for at in 1..cuts.size {
    (start, end) = (cuts[at - 1], cuts[at])
    (size, stretches) = (plan.part_samples(start, end), plan.part_weak_stretches(start, end))
    for frame in 0..size {
      expect start <= plan.tape_position(done + frame) / units_per_frame < end
      expect plan.map.is_weak(done + frame)
        == stretches.any(stretch => stretch.output_start <= frame < stretch.output_end)
    }

    for stretch in stretches {
      expect stretch.output_start < stretch.output_end <= size
      expect start <= stretch.input_start <= stretch.input_end <= end
    }

    done += size
  }

  expect done == plan.output_samples()
  expect plan.part_weak_stretches(0, plan.input_samples()) == plan.weak_stretches()
}

test "a part's flags are cut at its ends, and only count from its start in the output" {
  step = units_per_frame * 3 / 4
  plan = plan_of([true, false, false, true, true].map(is_weak => Reading { step, is_weak }))
  expect plan.part_weak_stretches(30, 300) == [
    WeakStretch { input_start: 30, input_end: 48, output_start: 0, output_end: 24 },
    WeakStretch { input_start: 192, input_end: 300, output_start: 216, output_end: 360 },
  ]
  expect plan.part_weak_stretches(48, 192) == []
}

test "an empty part has no samples and no flags, even inside a flagged stretch" {
  plan = Plan(List.filled(8, F32(0.5)), stereo(sample_rate), :fifty_hertz)
  at = each(0, 2, 4)
  expect plan.part_samples(at, at) == 0 and plan.part_weak_stretches(at, at) == []
  expect plan.part_samples(0, at) == 2 * at
}

test "a part that ends before it starts, or past the recording, is refused" {
  input = List.filled(8, F32(0.5))
  plan = Plan(input, stereo(sample_rate), :fifty_hertz)
  var output = List.filled(each(0, 2, 10), F32(7))
  expect plan.restore_part(input, 3, 2, edit output) fails BadPart.ends_before_start
  expect plan.part_samples(3, 2) fails :ends_before_start
  expect plan.part_weak_stretches(3, 2) fails :ends_before_start
  start = each(0, 5)
  expect plan.part_samples(start, 5) fails :ends_past_input(4)
  expect plan.part_weak_stretches(start, 5) fails :ends_past_input(4)
  expect plan.restore_part(input, start, 5, edit output) fails BadPart.ends_past_input(4)
  expect output.all(sample => sample == 7.0)
}

// Returns the most that any sample differs from the whole's, if the parts between these cuts are
// joined up again.
fn worst_difference(trial: Trial, cuts: [Size]) -> F64 {
  var joined = List<F32>(), worst = 0.0
  for at in 1..cuts.size { joined.append(trial.restored_part(cuts[at - 1], cuts[at])) }

  whole = trial.restored()
  expect joined.size == whole.size and joined.all(sample => sample.is_finite())
  for at, sample in whole { worst = max(worst, F64(sample - joined[at]).abs()) }
  worst
}

// A side that's longer than what a short part hears. Its hum has a gap, a note covers its
// fourth harmonic for a while, and its fifth only just lasts long enough to count.
data Side { setup: Setup, player: Mains?, gap_at: Second, note_at: Second }
type Second = Int where 0 <= it <= 48
type Cut = Int where 0 <= it <= 48 * 2205

fn Side.play(self) -> List<F32> {
  (deck, hertz) = (@setup.deck(2205), @setup.mains.hertz)
  tape = deck.play(48, 2205, time => {
    var sound = if 0.0 < time - F64(@gap_at) < 3.0 { 0.0 } else { four_tone_hum(time, hertz) }
    if 0.0 < time - F64(@note_at) < 5.0 { sound += 0.1 * cosine(time, 4.0 * hertz) }
    if 16.0 < time < 32.0 { sound += 0.002 * cosine(time, 5.0 * hertz) }
    sound
  })

  left = if @player is some(mains) {
    mixed(tape, 2205, played => Player { mains, strength: 0.005 }.sound(played))
  } else {
    tape
  }

  if @setup.channels == :mono { left } else { interleave(left, tape.map(sample => 0.7 * sample)) }
}

test "any side can be cut anywhere, and its parts join up to its whole" (side: Side, cut: Cut) {
  set_time_limit(240s)
  (input, mains) = (side.play(), side.setup.mains)
  format = Format { sample_rate: 2205, channels: side.setup.channels }
  trial = Trial(input, format, mains, side.player)

  // That's under a thirtieth of a 16-bit sample's step.
  expect worst_difference(trial, [0, cut, 48 * 2205]) < 1e-6
}

test "a part that's the whole transfer is just what `restore` gives, at any scale" {
  scale = each(1.0, 32_768.0)
  input = wavering.play(30, 4000, hum_and_note).map(sample => F32(scale * F64(sample)))
  player: Mains? = each(none, Mains.sixty_hertz)
  trial = Trial(input, mono(4000), :fifty_hertz, player)
  expect trial.restored_part(0, input.size) == trial.restored()
}

test "a quiet part loses its hum, though only a far-off sample shows the full scale" {
  input = wavering
    .play(60, 4000, time => if time < 5.0 {
      hum_and_note(time)
    } else {
      seven_tone_hum(time, 50.0)
    })
    .map(sample => 32_768.0 * sample)
  trial = Trial(input, mono(4000), :fifty_hertz)
  expect worst_difference(trial, [0, 200_000, 204_000, 240_000]) < 32_768.0 * 1e-6
}

test "a part with a buffer of the wrong size, or a bad sample in it, is refused and isn't written" {
  var input = List.filled(60 * sample_rate, F32(0.5))
  plan = Plan(input, mono(sample_rate), :fifty_hertz)
  var output = List.filled(2, F32(7))
  expect plan.restore_part(input, 0, 3, edit output) fails Problem.wrong_output_size(3)
  expect plan.restore_part(input[..2], 0, 2, edit output) fails Problem.wrong_input_size(480_000)

  input[400_001] = F32.nan()
  expect plan.restore_part(input, 400_000, 400_002, edit output) fails Problem.bad_sample(400_001)
  expect output == [7.0, 7.0]

  // A part that's far from the bad sample never reads it.
  plan.restore_part(input, 0, 2, edit output)
  expect output == [0.5, 0.5]
}
