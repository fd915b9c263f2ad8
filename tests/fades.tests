// A named player's hum is followed through a fade, a swell or a silence.

import math
import ../core/format { Channels, Format, Mains }
import ../core/tapes { Deck, Voice, four_tone_hum, interleave, mixed, sine, sung_by }
import ./player { Fault, HummingPlayer }
import ./trials { Trial, mono }

type FadeMs = Int where 1000 <= it <= 8000
type SwellPercent = Int where 1 <= it <= 20
type SwellSeconds = Int where 8 <= it <= 40

// How the level of a 48-second transfer changes, or just that of its player.
type Fading = at_ends(FadeMs) | between_songs(FadeMs) | swell(SwellPercent, SwellSeconds)

fn Fading.transfer(self, tape: F64, player: F64, played: F64) -> F64 {
  from_middle = (played - 24.0).abs()
  match self {
    :at_ends(ms) => (tape + player) * min(1000.0 * (24.0 - from_middle) / F64(ms), 1.0)
    :between_songs(ms) => (tape + player) * (1000.0 * (from_middle - 0.5) / F64(ms)).clamp(0.0, 1.0)
    :swell(percent, seconds) =>
      tape + player * (1.0 + F64(percent) / 100.0 * sine(played, 1.0 / F64(seconds)))
  }
}

fn Fading.max_flagged_seconds(self) -> F64 {
  match self {
    :at_ends(ms) | :between_songs(ms) => 2.0 * F64(ms) / 1000.0 + 5.0
    :swell(..) => 0.15 * 48.0
  }
}

// A lead-in, a pause or a run-out, in which the transfer has hiss or nothing at all.
data Silence {
  start_ms: Int where 0 <= it <= 24_000,
  ms: Int where 1000 <= it <= 6000,
  has_hiss: Bool,
  spares_right_channel: Bool,
}

test "a named player never sets the pitch while it fades or swells, and the rest is followed" (
  fading: Fading,
  fault: Fault,
  humming: HummingPlayer,
  has_hum: Bool,
  is_sung: Bool,
  mains: Mains,
  seed: u8,
) {
  set_time_limit(240s)

  // README.md asks that the player have harmonics that the tape lacks.
  player = HummingPlayer { ..humming, harmonics: max(humming.harmonics, 6) }.over([0.005])
  deck = fault.deck(seed)
  voice: Voice? = if is_sung { :alto } else { none }
  tape = deck.play(48, 2000, time => {
    sung_by(voice, time) + if has_hum { four_tone_hum(time, mains.hertz) } else { 0.0 }
  })

  input = List.filled_by(tape.size, at => {
    played = F64(at) / 2000.0
    F32(fading.transfer(F64(tape[at]), player.sound(played), played))
  })

  outcome = Trial(input, mono(2000), mains, player.mains).outcome(deck)
  if has_hum {
    expect outcome.worst_followed_error <= 0.5
    expect 48.0 * outcome.flagged_share <= fading.max_flagged_seconds()
  } else {
    expect outcome.flagged_share == 1.0
  }
}

test "any silence comes out as quiet as it went in, with any player named" (
  silence: Silence,
  fault: Fault,
  humming: HummingPlayer,
  voice: Voice?,
  mains: Mains,
  seed: u8,
) {
  set_time_limit(240s)
  (deck, player) = (fault.deck(seed), humming.over([0.005]))
  tape = deck.play(25, 2000, time => { four_tone_hum(time, mains.hertz) + sung_by(voice, time) })

  right = mixed(tape, 2000, played => player.sound(played))
  (start, end) = (2 * silence.start_ms, min(2 * (silence.start_ms + silence.ms), tape.size))
  quiet = Deck { hiss: if silence.has_hiss { deck.hiss } else { 0.0 } }.play(25, 2000, _ => 0.0)
  left = List.filled_by(tape.size, at => if start <= at < end { quiet[at] } else { right[at] })
  channels: Channels = if silence.spares_right_channel { :stereo } else { :mono }
  input = if channels == :stereo { interleave(left, right) } else { left }
  trial = Trial(input, Format { sample_rate: 2000, channels }, mains, player.mains)

  // This leaves out 0.25 s at each end.
  middle = trial.restored_part(start + 500, end - 500)
  power =
    math.sum_of(middle.chunks(channels.count).map(frame => frame[0]), sample => F64(sample).powi(2))
  rms = (power * F64(channels.count) / F64(middle.size)).sqrt()

  // Hiss can hide that a hum which is fainter than itself has stopped.
  allowed = if player.strength < deck.hiss { 1.25 } else { 1.1 }
  expect rms <= if silence.has_hiss { allowed * deck.hiss } else { 0.0 }
  expect trial.outcome(deck).worst_followed_error <= 0.5
}
