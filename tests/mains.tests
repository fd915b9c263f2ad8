// Hum with any mix of harmonics is followed if the right mains is named, and flagged if it isn't.

import ../core/format { Mains }
import ../core/tapes {
  Deck, Level, Voice, Wow, decibels_from_hum, hum_of, level_step, singing, sung_by, usual_wow,
}
import ./trials { Trial, mono }

// A tape that runs up to 8% fast or slow. Each of its hum's harmonics is missing or over the hiss,
// and one of the first three is there, as NOTES.md asks.
data HummingTape {
  mains: Mains,
  levels: [Level; 7] where it[0] + it[1] + it[2] > 0,
  speed_per_mille: Int where 920 <= it <= 1080,
  is_wavering: Bool,
  voice: Voice?,
  seed: u8,
}

fn HummingTape.deck(self) -> Deck {
  wows: List<Wow> = if @is_wavering { usual_wow } else { [] }
  Deck { speed: F64(@speed_per_mille) / 1000.0, wows, hiss: 0.0005, seed: @seed }
}

fn HummingTape.play(self) -> List<F32> {
  amplitudes = @levels.map(level => level_step * F64(level))
  @deck().play(6, 4000, time => {
    hum_of(amplitudes, time, @mains.hertz) + sung_by(@voice, time)
  })
}

test "the fourth harmonic of a slow 50 Hz tape isn't taken for the third of 60 Hz" {
  deck = Deck { speed: each(0.93, 0.96), wows: usual_wow, hiss: 0.0007 }
  input = deck.play(20, 8000, time => {
    hum_of([0.003, 0.003, 0.002, 0.001, 0.0007, 0.0005], time, 50.0) + singing(time, 220.0)
  })

  expect Trial(input, mono(8000), :sixty_hertz).is_flagged_whole_and_unchanged()
}

test "with the wrong mains, any tape is flagged whole and comes out unchanged" (tape: HummingTape) {
  set_time_limit(120s)
  told: Mains = if tape.mains == :fifty_hertz { :sixty_hertz } else { :fifty_hertz }
  expect Trial(tape.play(), mono(4000), told).is_flagged_whole_and_unchanged()
}

test "no scrap of the wrong mains is followed where the wow brings it nearest" {
  tape = HummingTape {
    mains: :sixty_hertz,
    levels: [2, 1, 3, 3, 0, 0, 0],
    speed_per_mille: 920,
    is_wavering: true,
    voice: none,
    seed: 60,
  }

  expect Trial(tape.play(), mono(4000), :fifty_hertz).is_flagged_whole_and_unchanged()
}

test "with the right mains, any tape comes out at its true pitch" (tape: HummingTape) {
  set_time_limit(120s)
  outcome = Trial(tape.play(), mono(4000), tape.mains).outcome(tape.deck())
  expect outcome.worst_followed_error <= if tape.is_wavering { 0.5 } else { 0.3 }

  // Fainter hum may rightly be flagged as too weak.
  is_plain = tape.levels[..3].any(level => level >= 3) and not (tape.voice?.hides_hum else false)
  if is_plain { expect outcome.flagged_share < 0.05 }
}

test "a lone faint harmonic that's far off its true pitch is too weak, and is left alone" {
  // The bands start at the true speed, and hear this one 9 dB down.
  tape = HummingTape {
    mains: :sixty_hertz,
    levels: [0, 0, 1, 0, 0, 0, 0],
    speed_per_mille: 1069,
    is_wavering: false,
    voice: none,
    seed: 0,
  }

  expect Trial(tape.play(), mono(4000), :sixty_hertz).is_flagged_whole_and_unchanged()

  true_tape = HummingTape { ..tape, speed_per_mille: 1000 }
  expect Trial(true_tape.play(), mono(4000), :sixty_hertz).outcome(Deck {}).flagged_share < 0.05
}

test "any singing comes out as it was sung, and never with more hum" (
  tape: HummingTape,
  voice: Voice,
) {
  set_time_limit(120s)
  input = HummingTape { ..tape, voice }.play()
  trial = Trial(input, mono(4000), tape.mains)
  output = trial.restored()
  sung = trial.as_sung(tape.deck(), time => sung_by(voice, time))

  // The filter hears the tape start and stop, so its ends are left out.
  left = decibels_from_hum(output[40..output.size - 40], sung[40..sung.size - 40])
  hum_and_hiss = HummingTape { ..tape, voice: none }.play()
  expect left < decibels_from_hum(hum_and_hiss, List.filled(input.size, F32(0))) + 0.5
}
