//! Tapes with foot taps, a guitar or joins, none of which may get into the restored pitch.
//!
//! Unlike the other tests' tapes, these have a real transfer's sample rate and Gaussian hiss, and
//! the note in the output is checked against the map.

mod common;

use common::{judge::*, tape::*};
use std::f64::consts::TAU;
use stet_steadytape::{Channels, Mains, Plan};
use transfer::Recording;

const CD_RATE: usize = 44_100;
const WINDOW: usize = window(CD_RATE);
const DRAWS_OF_HISS: u64 = 3;

/// A slip of this many radians in 10 ms would be under 0.03% in the note's pitch.
const MAX_SLIP: f64 = 0.015;

fn hum_with_taps(level: f64) -> impl Fn(f64) -> f64 {
    move |time| {
        let since = time % 1.013;
        hum(time) + level * (-since / 0.03).exp() * sine(80.0, since)
    }
}

fn hum_with_guitar(time: f64) -> f64 {
    const NOTES: [f64; 7] = [82.4, 110.0, 146.8, 98.0, 123.5, 196.0, 164.8];
    let latest = (time / 0.5) as usize;
    let ringing = (latest.saturating_sub(5)..=latest).map(|pluck| {
        let (hertz, since) = (NOTES[pluck % NOTES.len()], time - 0.5 * pluck as f64);
        let overtones = 0.5 * sine(2.0 * hertz, since) + 0.3 * sine(3.0 * hertz, since);
        0.01 * (-since / 0.25).exp() * (sine(hertz, since) + overtones)
    });
    hum(time) + ringing.sum::<f64>()
}

fn hum_with_joins(shift: f64) -> impl Fn(f64) -> f64 {
    move |time| hum(time + shift * (time / 10.0).floor())
}

/// White Gaussian noise with an RMS of 0.002, from SplitMix64 by Box and Muller's method.
fn gaussian_hiss(mut state: u64) -> impl FnMut() -> f64 {
    let mut uniform = move || {
        state = state.wrapping_add(0x9e3779b97f4a7c15);
        let bits = (state ^ (state >> 30)).wrapping_mul(0xbf58476d1ce4e5b9);
        let bits = (bits ^ (bits >> 27)).wrapping_mul(0x94d049bb133111eb);
        (((bits ^ (bits >> 31)) >> 11) + 1) as f64 / (1_u64 << 53) as f64
    };
    move || 0.002 * (-2.0 * uniform().ln()).sqrt() * (TAU * uniform()).cos()
}

/// Plays a minute of the sound with the held note, and judges it with each draw of hiss.
fn outcomes(deck: Deck, sound: impl Fn(f64) -> f64) -> impl Iterator<Item = Outcome> {
    let times = moments(CD_RATE, 60).map(deck);
    let clean: Vec<f64> = times.map(|time| sound(time) + note(time)).collect();
    (0..DRAWS_OF_HISS).map(move |draw| {
        let mut hiss = gaussian_hiss(draw);
        let tape = recording(CD_RATE, Channels::Mono, clean.iter().map(|it| it + hiss()));
        let plan = plan(&tape, Mains::FiftyHertz);
        check_note_is_on_the_map(deck, &tape, &plan);
        Outcome::new(deck, &tape, &plan)
    })
}

/// The errors are read off the map, so the output's note has to be just where the map says.
fn check_note_is_on_the_map(deck: Deck, tape: &Recording, plan: &Plan) {
    let output = restored(tape, plan).samples;
    for start in (WINDOW..output.len() - 2 * WINDOW).step_by(WINDOW) {
        let slip = note_slip(&output[start..start + WINDOW], |at| {
            deck(played_at(start + at, plan, CD_RATE))
        });
        assert!(slip < MAX_SLIP, "{slip} off the map at frame {start}");
    }
}

/// How far the held note is from the one that was recorded at these times, as a share of its level.
fn note_slip(samples: &[f32], recorded_time: impl Fn(usize) -> f64) -> f64 {
    let (mut in_phase, mut out_of_phase) = (0.0, 0.0);
    for (at, &sample) in samples.iter().enumerate() {
        let weight = 2.0 * (1.0 - (TAU * at as f64 / WINDOW as f64).cos()) / WINDOW as f64;
        let (sin, cos) = (TAU * NOTE_HERTZ * recorded_time(at)).sin_cos();
        in_phase += weight * f64::from(sample) * sin;
        out_of_phase += weight * f64::from(sample) * cos;
    }
    (in_phase - NOTE_LEVEL).hypot(out_of_phase) / NOTE_LEVEL
}

#[test]
fn taps_leave_a_steady_tape_steady() {
    for level in [0.03, 0.1] {
        for outcome in outcomes(STEADY, hum_with_taps(level)) {
            outcome.check_steady();
            check_at_most(outcome.flagged_percent(), 35.0);
        }
    }
}

#[test]
fn a_wavering_tape_is_followed_between_taps() {
    for outcome in outcomes(WAVERING, hum_with_taps(0.1)) {
        outcome.check_in_tune();
        check_at_most(outcome.flagged_percent(), 35.0);
    }
}

#[test]
fn a_guitar_leaves_a_steady_tape_steady() {
    for outcome in outcomes(STEADY, hum_with_guitar) {
        outcome.check_steady();
        check_at_most(outcome.flagged_percent(), 10.0);
    }
}

#[test]
fn a_guitar_stays_out_of_a_wavering_tapes_correction() {
    for outcome in outcomes(WAVERING, hum_with_guitar) {
        outcome.check_in_tune();
        check_at_most(outcome.flagged_percent(), 10.0);
    }
}

#[test]
fn joins_leave_a_steady_tape_steady() {
    for shift in [0.002, 0.003] {
        for outcome in outcomes(STEADY, hum_with_joins(shift)) {
            outcome.check_steady();
            check_at_most(outcome.flagged_percent(), 5.0);
        }
    }
}

#[test]
fn a_wavering_tape_is_followed_between_joins() {
    for outcome in outcomes(WAVERING, hum_with_joins(0.003)) {
        outcome.check_in_tune();
        check_at_most(outcome.flagged_percent(), 5.0);
    }
}

#[test]
fn an_undisturbed_tape_is_followed_closely_from_end_to_end() {
    for outcome in outcomes(WAVERING, hum) {
        outcome.check_only_the_ends_are_flagged();
        assert!(outcome.flagged_percent() < 0.3);
        assert!(outcome.rms_followed_error() < 0.04);
    }
}
