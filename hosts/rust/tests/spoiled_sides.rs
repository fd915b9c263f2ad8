//! Sides with a tune, flutter, a fade, a silence or a crossfade, made sample for sample as reported.

mod side;

use side::{check_at_most, sine, wow, Restored, RATE};
use std::{f64::consts::TAU, ops::Range};
use stet_steadytape::{Channels, Format, Mains, Plan};

const FORMAT: Format = Format {
    sample_rate: RATE as u32,
    channels: Channels::Mono,
};

/// A deck gives the moment of the recording that's heard this many seconds into the playback.
type Deck = fn(f64) -> f64;

const STEADY: Deck = |played| played;
const WAVERING: Deck = |played| 1.02 * played + wow(played);

/// Returns two minutes in 16 bits. The sound is given the time of playback, and hiss from -1 to 1.
fn transfer(mut sound: impl FnMut(f64, f64) -> f64) -> Vec<f32> {
    let mut state = 1_u32;
    let sample = |frame: usize| {
        state = state.wrapping_mul(1_664_525).wrapping_add(1_013_904_223);
        let hiss = f64::from(state) / 2_f64.powi(31) - 1.0;
        ((32_768.0 * sound(frame as f64 / RATE as f64, hiss)).round() / 32_768.0) as f32
    };
    (0..120 * RATE).map(sample).collect()
}

fn restored(deck: Deck, input: &[f32], mains: Mains) -> Restored {
    Restored::new(deck, Plan::new(input, &FORMAT, mains).unwrap(), input)
}

fn note(time: f64) -> f64 {
    0.2 * sine(880.0, time)
}

fn hum(time: f64) -> f64 {
    0.003 * (sine(50.0, time) + sine(100.0, time))
        + 0.002 * sine(150.0, time)
        + 0.001 * sine(200.0, time)
}

/// The seconds that a tape gains by a further wobble of 0.3%.
fn wobble(hertz: f64, played: f64) -> f64 {
    0.003 * (1.0 - (TAU * hertz * played).cos()) / (TAU * hertz)
}

const A_B_C_B: [f64; 4] = [110.0, 123.47, 130.81, 123.47];

fn tune_over(pitches: [f64; 4], under: fn(f64) -> f64) -> Vec<f32> {
    let mut turns = 0.0;
    transfer(|played, hiss| {
        turns += pitches[(played / 1.5) as usize % 4] / RATE as f64;
        note(played) + 0.025 * sine(1.0, turns) + under(played) + 0.0015 * hiss
    })
}

#[test]
fn a_soft_tune_with_no_hum_is_flagged_whole_and_unchanged() {
    for (pitches, mains) in [
        (A_B_C_B, Mains::SixtyHertz),
        ([98.0, 103.83, 92.5, 103.83], Mains::FiftyHertz),
    ] {
        let input = tune_over(pitches, |_| 0.0);
        let restored = restored(STEADY, &input, mains);
        assert_eq!(restored.flagged_percent(), 100.0);
        assert!(restored.output == input);
    }
}

#[test]
fn a_soft_tune_over_a_little_hum_is_kept_and_leaves_the_pitch_alone() {
    let input = tune_over(A_B_C_B, |time| {
        0.003 * sine(120.0, time) + 0.001 * sine(240.0, time)
    });
    let restored = restored(STEADY, &input, Mains::SixtyHertz);
    check_at_most(restored.error_percent(true), 0.3);
    check_at_most(0.016, restored.hum_left(0, 0..0));
}

#[test]
fn strong_clear_hum_is_followed_through_flutter() {
    let deck: Deck = |played| WAVERING(played) + wobble(12.0, played);
    for (gain, hiss_level, max_low_sound) in [(3.0, 0.0003, 0.001), (8.0, 0.0015, 0.0015)] {
        let input = transfer(|played, hiss| {
            note(deck(played)) + gain * hum(deck(played)) + hiss_level * hiss
        });
        let restored = restored(deck, &input, Mains::FiftyHertz);
        check_at_most(restored.flagged_percent(), 2.0);
        check_at_most(restored.error_percent(false), 0.5);
        check_at_most(restored.hum_left(0, 0..0), max_low_sound);
    }
}

fn side(time: f64, hiss: f64) -> f64 {
    note(time) + hum(time) + 0.0015 * hiss
}

fn player(strength: f64, played: f64) -> f64 {
    let drifted = played + 0.006 * sine(0.01, played);
    let harmonic = |k: f64| strength / k * (TAU * k * 50.0 * drifted + k * k).sin();
    (1..=8).map(f64::from).map(harmonic).sum()
}

fn restored_with_player(deck: Deck, input: &[f32]) -> Restored {
    let plan = Plan::with_player(input, &FORMAT, Mains::FiftyHertz, Mains::FiftyHertz).unwrap();
    Restored::new(deck, plan, input)
}

fn rms(samples: &[f32]) -> f64 {
    let power: f64 = samples.iter().map(|&it| f64::from(it).powi(2)).sum();
    (power / samples.len() as f64).sqrt()
}

fn with_pause(strength: f64, seconds: Range<usize>, hiss_level: f64) -> Vec<f32> {
    transfer(|played, hiss| {
        if seconds.contains(&(played as usize)) {
            hiss_level * hiss
        } else {
            side(WAVERING(played), hiss) + player(strength, played)
        }
    })
}

/// The frames of the transfer in a pause, apart from 0.25 s at each end.
fn middle_of(seconds: Range<usize>) -> Range<usize> {
    seconds.start * RATE + RATE / 4..seconds.end * RATE - RATE / 4
}

impl Restored {
    #[track_caller]
    fn check_in_tune(&self, max_flagged_seconds: f64) {
        check_at_most(self.error_percent(false), 0.5);
        let seconds = self.output.len() as f64 / RATE as f64;
        check_at_most(
            self.flagged_percent() / 100.0 * seconds,
            max_flagged_seconds,
        );
    }

    /// Where these frames of the transfer are, in a part of the output that begins at `start`.
    fn read_from(&self, frames: Range<usize>, start: usize) -> Range<usize> {
        let samples_up_to = |end| self.plan.part_samples(start, end).unwrap();
        samples_up_to(frames.start)..samples_up_to(frames.end)
    }
}

#[test]
fn no_hum_is_put_into_a_silent_lead_in_or_pause() {
    for (strength, seconds) in [(0.006, 0..3), (0.009, 60..61), (0.009, 60..63)] {
        let restored = restored_with_player(WAVERING, &with_pause(strength, seconds.clone(), 0.0));
        let silence = restored.read_from(middle_of(seconds), 0);
        check_at_most(rms(&restored.output[silence]), 0.0005);
        restored.check_in_tune(12.0);
    }
}

#[test]
fn nor_into_a_pause_in_a_part() {
    let input = with_pause(0.009, 60..63, 0.0);
    let whole = restored_with_player(WAVERING, &input);
    let (start, end) = (440_000, 560_000);
    let mut part = vec![0.0; whole.plan.part_samples(start, end).unwrap()];
    whole
        .plan
        .restore_part(&input, start, end, &mut part)
        .unwrap();
    check_at_most(
        rms(&part[whole.read_from(middle_of(60..63), start)]),
        0.0005,
    );
}

#[test]
fn a_pause_that_holds_hiss_gets_no_hum_and_is_flagged() {
    let restored = restored_with_player(WAVERING, &with_pause(0.009, 60..63, 0.0015));
    let pause = middle_of(60..63);
    check_at_most(
        rms(&restored.output[restored.read_from(pause.clone(), 0)]),
        0.0012,
    );
    restored.check_in_tune(12.0);
    let weak = restored.plan.weak_stretches().unwrap();
    assert!(weak
        .iter()
        .any(|it| it.input_start <= pause.start && pause.end <= it.input_end));
}

#[test]
fn a_faded_side_is_in_tune_or_flagged() {
    let gains: [fn(f64) -> f64; 2] = [
        |played| f64::min(played, 120.0 - played) / 5.0,
        |played| ((played - 60.0).abs() - 1.0) / 3.0,
    ];
    for gain in gains {
        let input = transfer(|played, hiss| {
            (side(WAVERING(played), hiss) + player(0.006, played)) * gain(played).clamp(0.0, 1.0)
        });
        restored_with_player(WAVERING, &input).check_in_tune(18.0);
    }
}

#[test]
fn so_is_one_whose_player_swells() {
    let deck: Deck = |played| WAVERING(played) + wobble(3.9, played);
    let input = transfer(|played, hiss| {
        side(deck(played), hiss) + player(0.009, played) * (1.0 + 0.2 * sine(0.1, played))
    });
    let restored = restored_with_player(deck, &input);
    check_at_most(restored.error_percent(false), 0.5);
    check_at_most(restored.flagged_percent(), 15.0);
}

#[test]
fn a_crossfaded_join_leaves_a_steady_tape_steady() {
    for seconds in [0.1, 0.3] {
        let input = transfer(|played, hiss| {
            let share = ((played - 60.0) / seconds).clamp(0.0, 1.0);
            note(played) + (1.0 - share) * hum(played) + share * hum(played + 0.003) + 0.0015 * hiss
        });
        let restored = restored(STEADY, &input, Mains::FiftyHertz);
        check_at_most(restored.error_percent(true), 0.3);
        check_at_most(restored.flagged_percent(), 100.0 * 2.0 / 120.0);
    }
}
