// A part sounds just as that stretch of the whole does.

import ../core/format { Format, Mains }
import ../core/tapes { Player, Setup, cosine, four_tone_hum, interleave, mixed, seven_tone_hum }
import ./trials { Trial, hum_and_note, mono, wavering }

// Returns the most that any sample differs from the whole's, if the parts between these cuts are
// joined up again.
fn worst_difference(trial: Trial, cuts: [Size]) -> F64 {
  var joined = List<F32>(), worst = 0.0
  for at in 1..cuts.size { joined.append(trial.restored_part(cuts[at - 1], cuts[at])) }

  whole = trial.restored()
  expect joined.size == whole.size and joined.all(sample => sample.is_finite())
  for at, sample in whole { worst = max(worst, F64(sample - joined[at]).abs()) }
  worst
}

// A side that's longer than what a short part hears. Its hum has a gap, a note covers its
// fourth harmonic for a while, and its fifth only just lasts long enough to count.
data Side { setup: Setup, player: Mains?, gap_at: Second, note_at: Second }
type Second = Int where 0 <= it <= 48
type Cut = Int where 0 <= it <= 48 * 2205

fn Side.play(self) -> List<F32> {
  (deck, hertz) = (@setup.deck(2205), @setup.mains.hertz)
  tape = deck.play(48, 2205, time => {
    var sound = if 0.0 < time - F64(@gap_at) < 3.0 { 0.0 } else { four_tone_hum(time, hertz) }
    if 0.0 < time - F64(@note_at) < 5.0 { sound += 0.1 * cosine(time, 4.0 * hertz) }
    if 16.0 < time < 32.0 { sound += 0.002 * cosine(time, 5.0 * hertz) }
    sound
  })

  left = if @player is some(mains) {
    mixed(tape, 2205, played => Player { mains, strength: 0.005 }.sound(played))
  } else {
    tape
  }

  if @setup.channels == :mono { left } else { interleave(left, tape.map(sample => 0.7 * sample)) }
}

test "any side can be cut anywhere, and its parts join up to its whole" (side: Side, cut: Cut) {
  set_time_limit(240s)
  (input, mains) = (side.play(), side.setup.mains)
  format = Format { sample_rate: 2205, channels: side.setup.channels }
  trial = Trial(input, format, mains, side.player)

  // That's under a thirtieth of a 16-bit sample's step.
  expect worst_difference(trial, [0, cut, 48 * 2205]) < 1e-6
}

test "a part that's the whole transfer is just what `restore` gives, at any scale" {
  scale = each(1.0, 32_768.0)
  input = wavering.play(30, 4000, hum_and_note).map(sample => F32(scale * F64(sample)))
  player: Mains? = each(none, Mains.sixty_hertz)
  trial = Trial(input, mono(4000), :fifty_hertz, player)
  expect trial.restored_part(0, input.size) == trial.restored()
}

test "a quiet part loses its hum, though only a far-off sample shows the full scale" {
  input = wavering
    .play(60, 4000, time => if time < 5.0 {
      hum_and_note(time)
    } else {
      seven_tone_hum(time, 50.0)
    })
    .map(sample => 32_768.0 * sample)
  trial = Trial(input, mono(4000), :fifty_hertz)
  expect worst_difference(trial, [0, 200_000, 204_000, 240_000]) < 32_768.0 * 1e-6
}
