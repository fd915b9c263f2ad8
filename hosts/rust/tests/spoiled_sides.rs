//! Sides with a tune, flutter, a fade, a silence or a crossfade, made sample for sample as reported.

mod side;

use side::{check_at_most, sine, wow, Restored, RATE};
use std::f64::consts::TAU;
use stet_steadytape::{Channels, Format, Mains, Plan};

const FORMAT: Format = Format {
    sample_rate: RATE as u32,
    channels: Channels::Mono,
};

/// A deck gives the moment of the recording that's heard this many seconds into the playback.
type Deck = fn(f64) -> f64;

const STEADY: Deck = |played| played;
const WAVERING: Deck = |played| 1.02 * played + wow(played);

/// Returns two minutes in 16 bits. The sound is given the time of playback, and hiss from -1 to 1.
fn transfer(mut sound: impl FnMut(f64, f64) -> f64) -> Vec<f32> {
    let mut state = 1_u32;
    let sample = |frame: usize| {
        state = state.wrapping_mul(1_664_525).wrapping_add(1_013_904_223);
        let hiss = f64::from(state) / 2_f64.powi(31) - 1.0;
        ((32_768.0 * sound(frame as f64 / RATE as f64, hiss)).round() / 32_768.0) as f32
    };
    (0..120 * RATE).map(sample).collect()
}

fn restored(deck: Deck, input: &[f32], mains: Mains) -> Restored {
    Restored::new(deck, Plan::new(input, &FORMAT, mains).unwrap(), input)
}

fn note(time: f64) -> f64 {
    0.2 * sine(880.0, time)
}

fn hum(time: f64) -> f64 {
    0.003 * (sine(50.0, time) + sine(100.0, time))
        + 0.002 * sine(150.0, time)
        + 0.001 * sine(200.0, time)
}

/// The seconds that a tape gains by a further wobble of 0.3%.
fn wobble(hertz: f64, played: f64) -> f64 {
    0.003 * (1.0 - (TAU * hertz * played).cos()) / (TAU * hertz)
}

const A_B_C_B: [f64; 4] = [110.0, 123.47, 130.81, 123.47];

fn tune_over(pitches: [f64; 4], under: fn(f64) -> f64) -> Vec<f32> {
    let mut turns = 0.0;
    transfer(|played, hiss| {
        turns += pitches[(played / 1.5) as usize % 4] / RATE as f64;
        note(played) + 0.025 * sine(1.0, turns) + under(played) + 0.0015 * hiss
    })
}

#[test]
fn a_soft_tune_with_no_hum_is_flagged_whole_and_unchanged() {
    for (pitches, mains) in [
        (A_B_C_B, Mains::SixtyHertz),
        ([98.0, 103.83, 92.5, 103.83], Mains::FiftyHertz),
    ] {
        let input = tune_over(pitches, |_| 0.0);
        let restored = restored(STEADY, &input, mains);
        assert_eq!(restored.flagged_percent(), 100.0);
        assert!(restored.output == input);
    }
}

#[test]
fn a_soft_tune_over_a_little_hum_is_kept_and_leaves_the_pitch_alone() {
    let input = tune_over(A_B_C_B, |time| {
        0.003 * sine(120.0, time) + 0.001 * sine(240.0, time)
    });
    let restored = restored(STEADY, &input, Mains::SixtyHertz);
    check_at_most(restored.error_percent(true), 0.3);
    check_at_most(0.016, restored.hum_left(0, 0..0));
}

#[test]
fn strong_clear_hum_is_followed_through_flutter() {
    let deck: Deck = |played| WAVERING(played) + wobble(12.0, played);
    for (gain, hiss_level, max_low_sound) in [(3.0, 0.0003, 0.001), (8.0, 0.0015, 0.0015)] {
        let input = transfer(|played, hiss| {
            note(deck(played)) + gain * hum(deck(played)) + hiss_level * hiss
        });
        let restored = restored(deck, &input, Mains::FiftyHertz);
        check_at_most(restored.flagged_percent(), 2.0);
        check_at_most(restored.error_percent(false), 0.5);
        check_at_most(restored.hum_left(0, 0..0), max_low_sound);
    }
}
