import ./core/format { Channels }
import ./core/tapes {
  Claps, Deck, Disturbance, Joins, Knocks, Player, Plucks, Setup, Voice, bad_wow, cosine,
  four_tone_hum, interleave, mixed, seven_tone_hum, sine, singing, sung_by,
}
import ./tests/trials { Trial, hum_and_note, mono, stereo, wavering }

const sample_rate = 8000

// One second of a tape. Scenes are spliced together with no care for clicks.
type SpeedPercent = Int where 70 <= it <= 130
data Scene { speed_percent: SpeedPercent, hum: u8, hiss: u8, note: u8, hertz: u8 }
type Scenes = List<Scene> where it.size <= 6

// Holds a disturbance beneath singing to README.md's limits, and returns the share that's flagged.
// A long search can find the rare exceptions that README.md lists.
fn check_sung(disturbance: Disturbance, voice: Voice, setup: Setup) -> F64 {
  input = setup.play(4000, time => {
    disturbance.over_hum(time, setup.mains.hertz) + sung_by(voice, time)
  })

  trial = Trial(input, Format { sample_rate: 4000, channels: setup.channels }, setup.mains)
  outcome = trial.outcome(setup.deck(4000))
  if voice.hides_hum
      and disturbance is :plucks(plucks)
      and plucks.drones_near_hum(setup.mains.hertz) {
    // README.md says that such a note can set the pitch, which is then off by as much as the note.
    expect outcome.worst_followed_error <= 10.0
  } else if setup.is_wavering {
    expect outcome.worst_followed_error <= disturbance.max_wavering_error(setup.mains.hertz)
  } else {
    expect outcome.worst_error <= 0.3
  }

  if not voice.hides_hum {
    expect outcome.flagged_share <= disturbance.max_flagged_share()
  }

  outcome.flagged_share
}

test "knocks under singing stay out of the pitch" (knocks: Knocks, voice: Voice, setup: Setup) {
  set_time_limit(240s)
  _ = check_sung(:knocks(knocks), voice, setup)
}

test "plucks under singing stay out of the pitch" (plucks: Plucks, voice: Voice, setup: Setup) {
  set_time_limit(240s)
  _ = check_sung(:plucks(plucks), voice, setup)
}

test "joins under singing stay out of the pitch" (joins: Joins, voice: Voice, setup: Setup) {
  set_time_limit(240s)
  _ = check_sung(:joins(joins), voice, setup)
}

// Only about one clap in 2,000 moves the hum just as the tape would, so this takes a great many.
test "no claps make a steady tape lurch" (
  claps: Claps,
  has_one_harmonic: Bool,
  voice: Voice?,
  mains: Mains,
  channels: Channels,
  seed: u16,
) {
  set_time_limit(240s)
  deck = Deck { hiss: 0.0006, seed }
  var left = deck.play(60, 4000, time => {
    sung_by(voice, time)
      + if has_one_harmonic {
        0.004 * sine(time, mains.hertz)
      } else {
        four_tone_hum(time, mains.hertz)
      }
  })

  // Each microphone hears its own noise.
  var right = copy left
  claps.add_to(edit left, 4000, -1 - Int(seed))
  if channels == :stereo { claps.add_to(edit right, 4000, 70_000 + Int(seed)) }
  input = if channels == :stereo { interleave(left, right) } else { left }
  trial = Trial(input, Format { sample_rate: 4000, channels }, mains)
  expect trial.outcome(deck).worst_error <= 0.3
}

test "a quiet note beside the first harmonic, while a man's voice hides the rest, isn't followed" {
  // The second pluck's decay and its beat cancel out, and once left 1.5% on this steady tape.
  plucks = Plucks { tune: [29, 3, 32, 19, 36, 10], decibels: 37, decay_ms: 185, period_ms: 2489 }
  setup = Setup {
    is_wavering: false,
    mains: :fifty_hertz,
    channels: each(Channels.all),
    seed: each(0, 1, 2),
  }

  expect check_sung(:plucks(plucks), :tenor, setup) < 0.1
}

test "a bass's lowest note, plucked now and then, leaves a steady minute steady" {
  deck = Deck { hiss: 0.0006, seed: each(0..12) }
  input = deck.play(60, 4000, time => {
    since = time - 18.9 * (time / 18.9).floor()
    note = 0.05 * (-since / 0.43).exp()
      * (sine(since, 41.2) + 0.5 * sine(since, 82.4) + 0.3 * sine(since, 123.6))
    four_tone_hum(time, 50.0) + note + singing(time, 220.0)
  })

  expect Trial(input, mono(4000), :fifty_hertz).outcome(deck).worst_error <= 0.3
}

test "most of any voice's song is followed through taps, a guitar or joins" {
  // A guitar's open strings, and taps as loud as the singing.
  disturbance = each(
    Disturbance.plucks(Plucks {
      tune: [12, 17, 22, 27],
      decibels: 40,
      decay_ms: 250,
      period_ms: 500,
    }),
    Disturbance.knocks(Knocks { hertz: 80, decibels: 20, decay_ms: 30, period_ms: 1013 }),
    Disturbance.joins(Joins { percent_of_cycle: 15, has_thump: true, period_ms: 5000 }),
  )

  setup = Setup { is_wavering: each(false, true), mains: each(Mains.all), channels: :mono, seed: 1 }
  expect check_sung(disturbance, each(Voice.all), setup) < 0.35
}

test "a recording too short to follow is copied" (samples: List<i16>, rate: u16, mains: Mains) {
  channels = each(Channels.all)
  input = samples[..samples.size - samples.size % channels.count].map(sample => F32(sample))
  trial = Trial(input, Format { sample_rate: 2000 + u32(rate), channels }, mains)
  expect trial.restored() == input
  expect Trial(input, trial.format, mains, each(Mains.all)).restored() == input
}

test "an absurd sample rate costs nothing" {
  input: List<F32> = [0.1, 0.2, 0.3, 0.4]
  trial = Trial(input, Format { sample_rate: u32.max_value(), channels: :stereo }, :fifty_hertz)
  expect trial.restored() == input
  expect Trial(input, trial.format, :fifty_hertz, :fifty_hertz).restored() == input
}

test "any mix of hum, notes, clicks and silence gives sound of a sane level" (
  scenes: Scenes,
  seed: u8,
) {
  var input = List<F32>()
  for scene in scenes {
    deck = Deck {
      speed: F64(scene.speed_percent) / 100.0,
      wows: bad_wow,
      hiss: F64(scene.hiss) * 1e-5,
      seed,
    }

    input.append(deck.play(1, 2000, time => {
      F64(scene.hum) / 32.0 * seven_tone_hum(time, 50.0)
        + F64(scene.note) / 512.0 * cosine(time, 40.0 + F64(scene.hertz))
    }))
  }

  trial = Trial(input, mono(2000), :fifty_hertz)
  expect trial.restored().all(sample => sample.abs() < 2.0)
  for stretch in trial.plan.weak_stretches() {
    expect stretch.input_start <= stretch.input_end <= input.size
  }

  named = Trial(input, trial.format, :fifty_hertz, :fifty_hertz)
  expect named.restored().all(sample => sample.abs() < 2.0)
  expect 0.0 <= named.plan.player_hum_level() < 0.1
}

test "half a frame and bad samples are refused" {
  expect Plan([0.0, 0.0, 0.0], stereo(sample_rate), :fifty_hertz) fails :half_frame

  (format, bad) = (mono(sample_rate), each(F32.nan(), F32.infinity(), F32(-2e30)))
  expect Plan([0.0, bad], format, :fifty_hertz) fails :bad_sample(1)
  expect Plan.with_player([0.0, bad], format, :fifty_hertz, :sixty_hertz) fails :bad_sample(1)

  plan = Plan([0.0, 0.0], format, :fifty_hertz)
  var output = List.filled(2, F32(0))
  expect plan.restore([0.0, bad], edit output) fails :bad_sample(1)
}

test "a buffer of the wrong size is refused, and isn't written" {
  plan = Plan([0.5, 0.5], mono(sample_rate), :fifty_hertz)
  var output = List.filled(each(1, 3), F32(7))
  expect plan.restore([0.5, 0.5], edit output) fails :wrong_output_size(2)
  expect plan.restore([0.5], edit output) fails :wrong_input_size(2)
  expect output.all(sample => sample == 7.0)
}

// A plan for a mono tape with these readings, one for every 64 frames.
fn plan_of(readings: [Reading]) -> Plan {
  map = TimeMap(readings.size * 64 - 1, 64, readings)
  Plan { ..Plan([], mono(sample_rate), :fifty_hertz), map }
}

type Readings = List<Reading> where 1 <= it.size <= 8

// Returns frames of a plan's input in order, from its start to its end.
fn cuts_in(plan: Plan, drawn: [u16]) -> List<Size> {
  frames: Size = plan.map.input_frames
  var cuts: List<Size> = [0, frames]
  for cut in drawn { cuts.push(Int(cut) % (frames + 1)) }
  cuts.sorted()
}

test "parts that meet end to end share out the whole's frames and flags" (
  readings: Readings,
  drawn: List<u16>,
) {
  plan = plan_of(readings)
  cuts = cuts_in(plan, drawn)
  var done = 0
  for at in 1..cuts.size {
    (start, end) = (cuts[at - 1], cuts[at])
    (size, stretches) = (plan.part_samples(start, end), plan.part_weak_stretches(start, end))
    for frame in 0..size {
      expect start <= plan.tape_position(done + frame) / units_per_frame < end
      expect plan.map.is_weak(done + frame)
        == stretches.any(stretch => stretch.output_start <= frame < stretch.output_end)
    }

    for stretch in stretches {
      expect stretch.output_start < stretch.output_end <= size
      expect start <= stretch.input_start <= stretch.input_end <= end
    }

    done += size
  }

  expect done == plan.output_samples()
  expect plan.part_weak_stretches(0, plan.input_samples()) == plan.weak_stretches()
}

test "a part's flags are cut at its ends, and only count from its start in the output" {
  step = units_per_frame * 3 / 4
  plan = plan_of([true, false, false, true, true].map(is_weak => Reading { step, is_weak }))
  expect plan.part_weak_stretches(30, 300) == [
    WeakStretch { input_start: 30, input_end: 48, output_start: 0, output_end: 24 },
    WeakStretch { input_start: 192, input_end: 300, output_start: 216, output_end: 360 },
  ]
  expect plan.part_weak_stretches(48, 192) == []
}

test "an empty part has no samples and no flags, even inside a flagged stretch" {
  plan = Plan(List.filled(8, F32(0.5)), stereo(sample_rate), :fifty_hertz)
  at = each(0, 2, 4)
  expect plan.part_samples(at, at) == 0 and plan.part_weak_stretches(at, at) == []
  expect plan.part_samples(0, at) == 2 * at
}

test "a part that ends before it starts, or past the recording, is refused" {
  input = List.filled(8, F32(0.5))
  plan = Plan(input, stereo(sample_rate), :fifty_hertz)
  var output = List.filled(each(0, 2, 10), F32(7))
  expect plan.restore_part(input, 3, 2, edit output) fails BadPart.ends_before_start
  expect plan.part_samples(3, 2) fails :ends_before_start
  expect plan.part_weak_stretches(3, 2) fails :ends_before_start
  start = each(0, 5)
  expect plan.part_samples(start, 5) fails :ends_past_input(4)
  expect plan.part_weak_stretches(start, 5) fails :ends_past_input(4)
  expect plan.restore_part(input, start, 5, edit output) fails BadPart.ends_past_input(4)
  expect output.all(sample => sample == 7.0)
}

// Returns the most that any sample differs from the whole's, if the parts between these cuts are
// joined up again.
fn worst_difference(trial: Trial, cuts: [Size]) -> F64 {
  var joined = List<F32>(), worst = 0.0
  for at in 1..cuts.size { joined.append(trial.restored_part(cuts[at - 1], cuts[at])) }

  whole = trial.restored()
  expect joined.size == whole.size and joined.all(sample => sample.is_finite())
  for at, sample in whole { worst = max(worst, F64(sample - joined[at]).abs()) }
  worst
}

// A side that's longer than what a short part hears. Its hum has a gap, a note covers its
// fourth harmonic for a while, and its fifth only just lasts long enough to count.
data Side { setup: Setup, player: Mains?, gap_at: Second, note_at: Second }
type Second = Int where 0 <= it <= 48
type Cut = Int where 0 <= it <= 48 * 2205

fn Side.play(self) -> List<F32> {
  (deck, hertz) = (@setup.deck(2205), @setup.mains.hertz)
  tape = deck.play(48, 2205, time => {
    var sound = if 0.0 < time - F64(@gap_at) < 3.0 { 0.0 } else { four_tone_hum(time, hertz) }
    if 0.0 < time - F64(@note_at) < 5.0 { sound += 0.1 * cosine(time, 4.0 * hertz) }
    if 16.0 < time < 32.0 { sound += 0.002 * cosine(time, 5.0 * hertz) }
    sound
  })

  left = if @player is some(mains) {
    mixed(tape, 2205, played => Player { mains, strength: 0.005 }.sound(played))
  } else {
    tape
  }

  if @setup.channels == :mono { left } else { interleave(left, tape.map(sample => 0.7 * sample)) }
}

test "any side can be cut anywhere, and its parts join up to its whole" (side: Side, cut: Cut) {
  set_time_limit(240s)
  (input, mains) = (side.play(), side.setup.mains)
  format = Format { sample_rate: 2205, channels: side.setup.channels }
  trial = Trial(input, format, mains, side.player)

  // That's under a thirtieth of a 16-bit sample's step.
  expect worst_difference(trial, [0, cut, 48 * 2205]) < 1e-6
}

test "a part that's the whole transfer is just what `restore` gives, at any scale" {
  scale = each(1.0, 32_768.0)
  input = wavering.play(30, 4000, hum_and_note).map(sample => F32(scale * F64(sample)))
  player: Mains? = each(none, Mains.sixty_hertz)
  trial = Trial(input, mono(4000), :fifty_hertz, player)
  expect trial.restored_part(0, input.size) == trial.restored()
}

test "a quiet part loses its hum, though only a far-off sample shows the full scale" {
  input = wavering
    .play(60, 4000, time => if time < 5.0 {
      hum_and_note(time)
    } else {
      seven_tone_hum(time, 50.0)
    })
    .map(sample => 32_768.0 * sample)
  trial = Trial(input, mono(4000), :fifty_hertz)
  expect worst_difference(trial, [0, 200_000, 204_000, 240_000]) < 32_768.0 * 1e-6
}

test "a part with a buffer of the wrong size, or a bad sample in it, is refused and isn't written" {
  var input = List.filled(60 * sample_rate, F32(0.5))
  plan = Plan(input, mono(sample_rate), :fifty_hertz)
  var output = List.filled(2, F32(7))
  expect plan.restore_part(input, 0, 3, edit output) fails Problem.wrong_output_size(3)
  expect plan.restore_part(input[..2], 0, 2, edit output) fails Problem.wrong_input_size(480_000)

  input[400_001] = F32.nan()
  expect plan.restore_part(input, 400_000, 400_002, edit output) fails Problem.bad_sample(400_001)
  expect output == [7.0, 7.0]

  // A part that's far from the bad sample never reads it.
  plan.restore_part(input, 0, 2, edit output)
  expect output == [0.5, 0.5]
}
