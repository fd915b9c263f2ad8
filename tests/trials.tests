// Puts a made-up transfer through the library, and judges how it came out.

import ../core/format { Format, Mains }
import ../core/tapes { Deck, Player, bad_wow, cosine, mixed, seven_tone_hum }
import ../steadytape { Plan, WeakStretch, units_per_frame }

// The deck and the sound for a test that needs only some wavering tape.
pub const wavering = Deck { speed: 1.03, wows: bad_wow, hiss: 0.0007 }

pub fn hum_and_note(time: F64) -> F64 { seven_tone_hum(time, 50.0) + 0.3 * cosine(time, 523.0) }

pub fn mono(sample_rate: Int) -> Format {
  Format { sample_rate: u32(sample_rate), channels: :mono }
}

pub fn stereo(sample_rate: Int) -> Format { Format { ..mono(sample_rate), channels: :stereo } }

// A transfer, and the plan that was made for it.
pub data Trial { input: List<F32>, format: Format, plan: Plan }

// `player` is the mains of the player, if one is to be named.
pub fn Trial.new(
  take input: List<F32>,
  format: Format,
  mains: Mains,
  player: Mains? = none,
) -> Trial {
  plan = if player is some(named) {
    Plan.with_player(input, format, mains, named)
  } else {
    Plan(input, format, mains)
  }

  Trial { input, format, plan }
}

// Mixes a player's hum into a mono tape, and names that player.
pub fn Trial.from_player(player: Player, tape: [F32], sample_rate: Int, mains: Mains) -> Trial {
  input = mixed(tape, sample_rate, played => player.sound(played))
  Trial(input, mono(sample_rate), mains, player.mains)
}

pub fn Trial.restored(self) -> List<F32> {
  var output = List.filled(@plan.output_samples(), F32.nan())
  @plan.restore(@input, edit output)
  output
}

pub fn Trial.restored_part(self, start: Size, end: Size) -> List<F32> {
  var output = List.filled(@plan.part_samples(start, end), F32.nan())
  @plan.restore_part(@input, start, end, edit output)
  output
}

pub fn Trial.is_flagged_whole_and_unchanged(self) -> Bool {
  frames = @input.size / @format.channels.count
  whole = WeakStretch { input_start: 0, input_end: frames, output_start: 0, output_end: frames }
  @plan.weak_stretches() == [whole] and @restored() == @input
}

// Returns what a mono output would hold if it had nothing but this song.
pub fn Trial.as_sung(self, deck: Deck, song: fn(F64) -> F64) -> List<F32> {
  List.filled_by(@plan.output_frames(), frame => F32(song(@recorded_time(deck, frame))))
}

// Returns the moment of the recording that a frame of the output holds.
fn Trial.recorded_time(self, deck: Deck, frame: Size) -> F64 {
  units_per_second = units_per_frame * Int(@format.sample_rate)
  deck.recorded_time(F64(@plan.tape_position(frame)) / F64(units_per_second))
}

// The errors are in the output's pitch over 10 ms, in percent. The followed error leaves out the
// flagged stretches, and the 0.1 s fades beside them.
pub data Outcome {
  worst_error: F64 = 0.0,
  worst_followed_error: F64 = 0.0,
  flagged_share: F64 = 0.0,
}

// Judges the plan by its map, since `restore` reads the tape just where the map says.
pub fn Trial.outcome(self, deck: Deck) -> Outcome {
  (rate, frames) = (Int(@format.sample_rate), @plan.output_frames())
  (window, fade, stretches) = (rate / 100, rate / 10, @plan.weak_stretches())
  flagged = stretches.sum(stretch => stretch.output_end - stretch.output_start)
  var outcome = Outcome { flagged_share: F64(flagged) / F64(frames) }
  for start in 0..frames - window by window / 4 {
    seconds = @recorded_time(deck, start + window) - @recorded_time(deck, start)
    error = 100.0 * (seconds * F64(rate) / F64(window) - 1.0).abs()
    outcome.worst_error = max(outcome.worst_error, error)
    is_near_flag = stretches.any(stretch => {
      stretch.output_start < start + window + fade and start < stretch.output_end + fade
    })

    if not is_near_flag {
      outcome.worst_followed_error = max(outcome.worst_followed_error, error)
    }
  }

  outcome
}
