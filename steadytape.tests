// How the calls take odd input, what they refuse, and how they count a part's frames. The tests of
// how a tape sounds are in tests/, with a file for each subject.

import ./core/format { Channels }
import ./core/tapes { Deck, bad_wow, cosine, seven_tone_hum }
import ./tests/trials { Trial, mono, stereo }

const sample_rate = 8000

type SpeedPercent = Int where 70 <= it <= 130

// One second of a tape. Scenes are spliced together with no care for clicks.
data Scene { speed_percent: SpeedPercent, hum: u8, hiss: u8, note: u8, hertz: u8 }
type Scenes = List<Scene> where it.size <= 6

// A plan for a mono tape with these readings, one for every 64 frames.
fn plan_of(readings: [Reading]) -> Plan {
  map = TimeMap(readings.size * 64 - 1, 64, readings)
  Plan { ..Plan([], mono(sample_rate), :fifty_hertz), map }
}

type Readings = List<Reading> where 1 <= it.size <= 8

// Returns frames of a plan's input in order, from its start to its end.
fn cuts_in(plan: Plan, drawn: [u16]) -> List<Size> {
  frames: Size = plan.map.input_frames
  var cuts: List<Size> = [0, frames]
  for cut in drawn { cuts.push(Int(cut) % (frames + 1)) }
  cuts.sorted()
}

test "a recording too short to follow is copied" (samples: List<i16>, rate: u16, mains: Mains) {
  channels = each(Channels.all)
  input = samples[..samples.size - samples.size % channels.count].map(sample => F32(sample))
  trial = Trial(input, Format { sample_rate: 2000 + u32(rate), channels }, mains)
  expect trial.restored() == input
  expect Trial(input, trial.format, mains, each(Mains.all)).restored() == input
}

test "an absurd sample rate costs nothing" {
  input: List<F32> = [0.1, 0.2, 0.3, 0.4]
  trial = Trial(input, Format { sample_rate: u32.max_value(), channels: :stereo }, :fifty_hertz)
  expect trial.restored() == input
  expect Trial(input, trial.format, :fifty_hertz, :fifty_hertz).restored() == input
}

test "any mix of hum, notes, clicks and silence gives sound of a sane level" (
  scenes: Scenes,
  seed: u8,
) {
  var input = List<F32>()
  for scene in scenes {
    deck = Deck {
      speed: F64(scene.speed_percent) / 100.0,
      wows: bad_wow,
      hiss: F64(scene.hiss) * 1e-5,
      seed,
    }

    input.append(deck.play(1, 2000, time => {
      F64(scene.hum) / 32.0 * seven_tone_hum(time, 50.0)
        + F64(scene.note) / 512.0 * cosine(time, 40.0 + F64(scene.hertz))
    }))
  }

  trial = Trial(input, mono(2000), :fifty_hertz)
  expect trial.restored().all(sample => sample.abs() < 2.0)
  for stretch in trial.plan.weak_stretches() {
    expect stretch.input_start <= stretch.input_end <= input.size
  }

  named = Trial(input, trial.format, :fifty_hertz, :fifty_hertz)
  expect named.restored().all(sample => sample.abs() < 2.0)
  expect 0.0 <= named.plan.player_hum_level() < 0.1
}

test "half a frame and bad samples are refused" {
  expect Plan([0.0, 0.0, 0.0], stereo(sample_rate), :fifty_hertz) fails :half_frame

  (format, bad) = (mono(sample_rate), each(F32.nan(), F32.infinity(), F32(-2e30)))
  expect Plan([0.0, bad], format, :fifty_hertz) fails :bad_sample(1)
  expect Plan.with_player([0.0, bad], format, :fifty_hertz, :sixty_hertz) fails :bad_sample(1)

  plan = Plan([0.0, 0.0], format, :fifty_hertz)
  var output = List.filled(2, F32(0))
  expect plan.restore([0.0, bad], edit output) fails :bad_sample(1)
}

test "a buffer of the wrong size is refused, and isn't written" {
  plan = Plan([0.5, 0.5], mono(sample_rate), :fifty_hertz)
  var output = List.filled(each(1, 3), F32(7))
  expect plan.restore([0.5, 0.5], edit output) fails :wrong_output_size(2)
  expect plan.restore([0.5], edit output) fails :wrong_input_size(2)
  expect output.all(sample => sample == 7.0)
}

test "parts that meet end to end share out the whole's frames and flags" (
  readings: Readings,
  drawn: List<u16>,
) {
  plan = plan_of(readings)
  cuts = cuts_in(plan, drawn)
  var done = 0
  for at in 1..cuts.size {
    (start, end) = (cuts[at - 1], cuts[at])
    (size, stretches) = (plan.part_samples(start, end), plan.part_weak_stretches(start, end))
    for frame in 0..size {
      expect start <= plan.tape_position(done + frame) / units_per_frame < end
      expect plan.map.is_weak(done + frame)
        == stretches.any(stretch => stretch.output_start <= frame < stretch.output_end)
    }

    for stretch in stretches {
      expect stretch.output_start < stretch.output_end <= size
      expect start <= stretch.input_start <= stretch.input_end <= end
    }

    done += size
  }

  expect done == plan.output_samples()
  expect plan.part_weak_stretches(0, plan.input_samples()) == plan.weak_stretches()
}

test "a part's flags are cut at its ends, and only count from its start in the output" {
  step = units_per_frame * 3 / 4
  plan = plan_of([true, false, false, true, true].map(is_weak => Reading { step, is_weak }))
  expect plan.part_weak_stretches(30, 300) == [
    WeakStretch { input_start: 30, input_end: 48, output_start: 0, output_end: 24 },
    WeakStretch { input_start: 192, input_end: 300, output_start: 216, output_end: 360 },
  ]
  expect plan.part_weak_stretches(48, 192) == []
}

test "an empty part has no samples and no flags, even inside a flagged stretch" {
  plan = Plan(List.filled(8, F32(0.5)), stereo(sample_rate), :fifty_hertz)
  at = each(0, 2, 4)
  expect plan.part_samples(at, at) == 0 and plan.part_weak_stretches(at, at) == []
  expect plan.part_samples(0, at) == 2 * at
}

test "a part that ends before it starts, or past the recording, is refused" {
  input = List.filled(8, F32(0.5))
  plan = Plan(input, stereo(sample_rate), :fifty_hertz)
  var output = List.filled(each(0, 2, 10), F32(7))
  expect plan.restore_part(input, 3, 2, edit output) fails BadPart.ends_before_start
  expect plan.part_samples(3, 2) fails :ends_before_start
  expect plan.part_weak_stretches(3, 2) fails :ends_before_start
  start = each(0, 5)
  expect plan.part_samples(start, 5) fails :ends_past_input(4)
  expect plan.part_weak_stretches(start, 5) fails :ends_past_input(4)
  expect plan.restore_part(input, start, 5, edit output) fails BadPart.ends_past_input(4)
  expect output.all(sample => sample == 7.0)
}

test "a part with a buffer of the wrong size, or a bad sample in it, is refused and isn't written" {
  var input = List.filled(60 * sample_rate, F32(0.5))
  plan = Plan(input, mono(sample_rate), :fifty_hertz)
  var output = List.filled(2, F32(7))
  expect plan.restore_part(input, 0, 3, edit output) fails Problem.wrong_output_size(3)
  expect plan.restore_part(input[..2], 0, 2, edit output) fails Problem.wrong_input_size(480_000)

  input[400_001] = F32.nan()
  expect plan.restore_part(input, 400_000, 400_002, edit output) fails Problem.bad_sample(400_001)
  expect output == [7.0, 7.0]

  // A part that's far from the bad sample never reads it.
  plan.restore_part(input, 0, 2, edit output)
  expect output == [0.5, 0.5]
}
