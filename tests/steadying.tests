// An ordinary tape comes out steady and without its hum, whatever its channels, rate or scale.

import ../core/format { Mains }
import ../core/tapes {
  Deck, Patch, Wow, cosine, decibels_from_hum, hum_of, interleave, pitches, seven_tone_hum, singing,
}
import ./trials { Trial, hum_and_note, mono, stereo, wavering }

const sample_rate = 8000

test "a wavering note comes out steady, at its true pitch and length" {
  input = wavering.play(10, sample_rate, hum_and_note)
  expect pitches(input, sample_rate).any(pitch => pitch > 523.0 * 1.05)

  trial = Trial(input, mono(sample_rate), :fifty_hertz)
  output = trial.restored()
  expect (F64(output.size) / F64(sample_rate)).is_near(wavering.recorded_time(10.0), 0.005)
  expect pitches(output, sample_rate)[2..100].all(pitch => pitch.is_near(523.0, 523.0 * 0.001))
}

test "wavering hum is taken out" {
  mains = each(Mains.all)
  input =
    Deck { ..wavering, hiss: 0.0 }.play(10, sample_rate, time => seven_tone_hum(time, mains.hertz))
  middle = Trial(input, mono(sample_rate), mains).restored()[sample_rate / 2..sample_rate * 19 / 2]
  expect decibels_from_hum(middle, List.filled(middle.size, F32(0))) < -40.0
}

test "a join is reported, and the hum is taken out on both sides of it" {
  shift = each(0.002, 0.01)
  input = Deck {}.play(
    6,
    sample_rate,
    time => seven_tone_hum(if time < 3.0 { time } else { time + shift }, 50.0),
  )
  trial = Trial(input, mono(sample_rate), :fifty_hertz)
  [_, join, _] = trial.plan.weak_stretches() else panic("expected the two ends and the join")
  expect join.input_start < 3 * sample_rate < join.input_end < join.input_start + sample_rate / 4

  output = trial.restored()
  silence = List.filled(sample_rate / 4, F32(0))
  expect decibels_from_hum(output[..join.output_start - 400].last_items(silence.size), silence)
    < -30.0
  expect decibels_from_hum(output[join.output_end + 400..].first_items(silence.size), silence)
    < -30.0
}

test "singing on a steady tape comes out as it was sung" {
  input = Deck {}.play(20, sample_rate, time => seven_tone_hum(time, 50.0) + singing(time, 131.0))
  trial = Trial(input, mono(sample_rate), :fifty_hertz)
  output = trial.restored()
  sung = trial.as_sung(Deck {}, time => singing(time, 131.0))
  expect (output.size - input.size).abs() <= 2
  expect decibels_from_hum(output, sung) < -10.0
}

test "a channel with no hum is steadied along with the one that has it" {
  right = wavering.play(10, sample_rate, time => 0.3 * cosine(time, 660.0))
  input = interleave(wavering.play(10, sample_rate, hum_and_note), right)
  output = Trial(input, stereo(sample_rate), :fifty_hertz).restored()
  new_right = List.filled_by(output.size / 2, frame => output[2 * frame + 1])
  expect pitches(new_right, sample_rate)[2..100].all(pitch => pitch.is_near(660.0, 660.0 * 0.001))
}

test "a channel that falls silent stays silent, while the other hums on" {
  left = Deck { hiss: 0.0007 }.play(24, sample_rate, time => seven_tone_hum(time, 50.0))
  right = Deck {}.play(24, sample_rate, time => if time < 20.0 {
    seven_tone_hum(time, 50.0)
  } else {
    0.0
  })

  input = interleave(left, right)
  output = Trial(input, stereo(sample_rate), :fifty_hertz).restored()
  expect output[2 * sample_rate * 201 / 10..].chunks(2).all(frame => frame[1] == 0.0)
}

test "channels that were the same stay the same" {
  side = wavering.play(3, sample_rate, hum_and_note)
  input = interleave(side, side)
  output = Trial(input, stereo(sample_rate), :fifty_hertz).restored()
  expect output.chunks(2).all(frame => frame[0] == frame[1])
}

test "a second of bad wow is steadied, though the five minutes around it are steady" {
  patch = Patch { start: 20.0, seconds: 1.0, wow: Wow { hertz: 3.0, depth: 0.03 } }
  deck = Deck { patches: [patch], hiss: 0.0005 }
  input = deck.play(300, 4000, time => seven_tone_hum(time, 50.0) + singing(time, 220.0))
  outcome = Trial(input, mono(4000), :fifty_hertz).outcome(deck)
  expect outcome.worst_followed_error <= 0.5
  expect outcome.flagged_share < 0.001
}

test "a bass's notes aren't taken for claps, which would hide a rough patch" {
  patch = Patch { start: 20.0, seconds: 6.0, wow: Wow { hertz: 2.5, depth: each(0.01, 0.025) } }
  deck = Deck { patches: [patch], hiss: 0.0005 }
  mains = each(Mains.all)
  input = deck.play(60, 4000, time => seven_tone_hum(time, mains.hertz) + singing(time, 98.0))
  outcome = Trial(input, mono(4000), mains).outcome(deck)
  expect outcome.worst_followed_error <= 0.5
  expect outcome.flagged_share < 0.01
}

test "a tape that was made at half or double speed passes for one that runs true" {
  input =
    Deck { speed: each(0.5, 2.0), hiss: 0.0005 }.play(10, 4000, time => seven_tone_hum(time, 50.0))
  outcome = Trial(input, mono(4000), :fifty_hertz).outcome(Deck {})
  expect outcome.worst_error <= 0.3 and outcome.flagged_share < 0.05
}

test "a harmonic within 30 dB of full scale is left in, while the others are taken out" {
  deck = Deck { hiss: 0.0005 }
  input = deck.play(10, 4000, time => hum_of([0.003, 0.05, 0.003], time, 50.0))
  output = Trial(input, mono(4000), :fifty_hertz).restored()
  loud = Deck {}.play(10, 4000, time => hum_of([0.0, 0.05], time, 50.0))
  expect decibels_from_hum(output[2000..38_000], loud[2000..38_000]) < -8.0
}

test "a tape comes out steady and without its hum at any sample rate" {
  // Most of these don't divide into whole hops.
  rate = each(2000, 3999, 11_025, 22_050, 48_000, 96_000)
  mains = each(Mains.all)
  deck = Deck { ..wavering, hiss: 0.0 }
  input = deck.play(4, rate, time => seven_tone_hum(time, mains.hertz))
  trial = Trial(input, mono(rate), mains)
  expect trial.outcome(deck).worst_followed_error < 0.1

  // With no hiss at all, 80 ms more can be flagged at the start, whatever the rate.
  [start, end] = trial.plan.weak_stretches() else panic("expected only the two ends")
  expect start.input_end < rate * 15 / 100 and end.input_start > input.size - rate * 8 / 100

  middle = trial.restored()[rate / 2..rate * 7 / 2]
  expect decibels_from_hum(middle, List.filled(middle.size, F32(0))) < -35.0
}

test "a weak stretch is reported where it is in the input and in the output" {
  input = wavering.play(40, sample_rate, time => if time < 20.0 {
    seven_tone_hum(time, 60.0)
  } else {
    0.0
  })

  trial = Trial(input, mono(sample_rate), :sixty_hertz)
  [start, rest] = trial.plan.weak_stretches() else panic("expected two stretches")
  expect start.input_start == 0 and start.input_end < sample_rate / 10
  expect (F64(rest.input_start) / F64(sample_rate)).is_near(20.0 / 1.03, 0.1)
  expect (F64(rest.output_start) / F64(sample_rate)).is_near(20.0, 0.1)
  expect rest.input_end == input.size and rest.output_end == trial.plan.output_frames()
}

test "samples may have any scale" {
  scale = each(1e-20, 32_768.0, 1e30)
  input = wavering.play(3, sample_rate, hum_and_note).map(sample => F32(scale * F64(sample)))
  output = Trial(input, mono(sample_rate), :fifty_hertz).restored()
  expect pitches(output, sample_rate)[2..28].all(pitch => pitch.is_near(523.0, 523.0 * 0.001))
}
