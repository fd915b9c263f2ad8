//! Tapes with foot taps, a guitar or joins, none of which may get into the restored pitch.

use std::f64::consts::TAU;
use stet_steadytape::{Channels, Format, Mains, Plan, UNITS_PER_FRAME};

const RATE: usize = 44_100;
const SECONDS: usize = 60;
const DRAWS_OF_HISS: u64 = 3;

/// The pitch is averaged over 10 ms, and the correction fades for 0.1 s beside a flagged stretch.
const WINDOW: usize = RATE / 100;
const FADE: usize = RATE / 10;

const NOTE_HERTZ: f64 = 880.0;
const NOTE_LEVEL: f64 = 0.2;

/// A slip of this many radians in 10 ms would be under 0.03% in the note's pitch.
const MAX_SLIP: f64 = 0.015;

/// A deck gives the moment of the recording that's heard this many seconds into the playback.
type Deck = fn(f64) -> f64;

fn steady(played: f64) -> f64 {
    played
}

fn wavering(played: f64) -> f64 {
    let wow = |hertz: f64, depth: f64| depth * (1.0 - (TAU * hertz * played).cos()) / (TAU * hertz);
    1.02 * played + wow(0.6, 0.012) + wow(1.7, 0.007)
}

fn sine(hertz: f64, time: f64) -> f64 {
    (TAU * hertz * time).sin()
}

fn hum(time: f64) -> f64 {
    0.003 * sine(50.0, time)
        + 0.003 * sine(100.0, time)
        + 0.002 * sine(150.0, time)
        + 0.001 * sine(200.0, time)
}

fn hum_with_taps(level: f64) -> impl Fn(f64) -> f64 {
    move |time| {
        let since = time % 1.013;
        hum(time) + level * (-since / 0.03).exp() * sine(80.0, since)
    }
}

fn hum_with_guitar(time: f64) -> f64 {
    const NOTES: [f64; 7] = [82.4, 110.0, 146.8, 98.0, 123.5, 196.0, 164.8];
    let latest = (time / 0.5) as usize;
    let ringing = (latest.saturating_sub(5)..=latest).map(|pluck| {
        let (hertz, since) = (NOTES[pluck % NOTES.len()], time - 0.5 * pluck as f64);
        let overtones = 0.5 * sine(2.0 * hertz, since) + 0.3 * sine(3.0 * hertz, since);
        0.01 * (-since / 0.25).exp() * (sine(hertz, since) + overtones)
    });
    hum(time) + ringing.sum::<f64>()
}

fn hum_with_joins(shift: f64) -> impl Fn(f64) -> f64 {
    move |time| hum(time + shift * (time / 10.0).floor())
}

/// White Gaussian noise with an RMS of 0.002, from SplitMix64 by Box and Muller's method.
fn hiss(mut state: u64) -> impl FnMut() -> f64 {
    let mut uniform = move || {
        state = state.wrapping_add(0x9e3779b97f4a7c15);
        let bits = (state ^ (state >> 30)).wrapping_mul(0xbf58476d1ce4e5b9);
        let bits = (bits ^ (bits >> 27)).wrapping_mul(0x94d049bb133111eb);
        (((bits ^ (bits >> 31)) >> 11) + 1) as f64 / (1_u64 << 53) as f64
    };
    move || 0.002 * (-2.0 * uniform().ln()).sqrt() * (TAU * uniform()).cos()
}

/// All but the count are in percent. The followed errors leave out flagged stretches and their fades.
#[derive(Debug)]
struct Outcome {
    worst_error: f64,
    worst_followed_error: f64,
    rms_followed_error: f64,
    flagged: f64,
    stretches: usize,
}

/// Plays the sound with a held note and several draws of hiss, and checks how each tape comes out.
fn check(deck: Deck, sound: impl Fn(f64) -> f64, is_good: impl Fn(&Outcome) -> bool) {
    let clean: Vec<f64> = (0..SECONDS * RATE)
        .map(|frame| deck(frame as f64 / RATE as f64))
        .map(|time| sound(time) + NOTE_LEVEL * sine(NOTE_HERTZ, time))
        .collect();
    for draw in 0..DRAWS_OF_HISS {
        let mut hiss = hiss(draw);
        let tape: Vec<f32> = clean.iter().map(|it| (it + hiss()) as f32).collect();
        let outcome = outcome(deck, &tape);
        assert!(is_good(&outcome), "draw {draw}: {outcome:.3?}");
    }
}

/// How far the held note is from the one that was recorded at these times, as a share of its level.
fn note_slip(samples: &[f32], recorded_time: impl Fn(usize) -> f64) -> f64 {
    let (mut in_phase, mut out_of_phase) = (0.0, 0.0);
    for (at, &sample) in samples.iter().enumerate() {
        let weight = 2.0 * (1.0 - (TAU * at as f64 / WINDOW as f64).cos()) / WINDOW as f64;
        let (sin, cos) = (TAU * NOTE_HERTZ * recorded_time(at)).sin_cos();
        in_phase += weight * f64::from(sample) * sin;
        out_of_phase += weight * f64::from(sample) * cos;
    }
    (in_phase - NOTE_LEVEL).hypot(out_of_phase) / NOTE_LEVEL
}

fn outcome(deck: Deck, tape: &[f32]) -> Outcome {
    let format = Format {
        sample_rate: RATE as u32,
        channels: Channels::Mono,
    };
    let plan = Plan::new(tape, &format, Mains::FiftyHertz).unwrap();
    let (frames, weak) = (
        plan.output_frames().unwrap(),
        plan.weak_stretches().unwrap(),
    );
    let recorded_time = |frame: usize| {
        deck(plan.tape_position(frame).unwrap() as f64 / UNITS_PER_FRAME as f64 / RATE as f64)
    };

    // The errors are read off the map, so the output's note has to be just where the map says.
    let mut output = vec![0.0; frames];
    plan.restore(tape, &mut output).unwrap();
    for start in (WINDOW..frames - 2 * WINDOW).step_by(WINDOW) {
        let slip = note_slip(&output[start..start + WINDOW], |at| {
            recorded_time(start + at)
        });
        assert!(slip < MAX_SLIP, "{slip} off the map at frame {start}");
    }

    let (mut all, mut followed) = (Vec::new(), Vec::new());
    for start in (0..frames - WINDOW).step_by(WINDOW / 7) {
        let end = start + WINDOW;
        let pitch = (recorded_time(end) - recorded_time(start)) * RATE as f64 / WINDOW as f64;
        let error = 100.0 * (pitch - 1.0).abs();
        all.push(error);
        if weak
            .iter()
            .all(|it| end + FADE <= it.output_start || it.output_end + FADE <= start)
        {
            followed.push(error);
        }
    }

    let power = followed.iter().map(|error| error * error).sum::<f64>() / followed.len() as f64;
    let flagged_frames: usize = weak.iter().map(|it| it.output_end - it.output_start).sum();
    Outcome {
        worst_error: all.into_iter().fold(0.0, f64::max),
        worst_followed_error: followed.into_iter().fold(0.0, f64::max),
        rms_followed_error: power.sqrt(),
        flagged: 100.0 * flagged_frames as f64 / frames as f64,
        stretches: weak.len(),
    }
}

#[test]
fn taps_leave_a_steady_tape_steady() {
    for level in [0.03, 0.1] {
        check(steady, hum_with_taps(level), |it| {
            it.worst_error <= 0.3 && it.flagged <= 35.0
        });
    }
}

#[test]
fn a_wavering_tape_is_followed_between_taps() {
    check(wavering, hum_with_taps(0.1), |it| {
        it.worst_followed_error <= 0.5 && it.flagged <= 35.0
    });
}

#[test]
fn a_guitar_leaves_a_steady_tape_steady() {
    check(steady, hum_with_guitar, |it| {
        it.worst_error <= 0.3 && it.flagged <= 10.0
    });
}

#[test]
fn a_guitar_stays_out_of_a_wavering_tapes_correction() {
    check(wavering, hum_with_guitar, |it| {
        it.worst_followed_error <= 0.5 && it.flagged <= 10.0
    });
}

#[test]
fn joins_leave_a_steady_tape_steady() {
    for shift in [0.002, 0.003] {
        check(steady, hum_with_joins(shift), |it| {
            it.worst_error <= 0.3 && it.flagged <= 5.0
        });
    }
}

#[test]
fn a_wavering_tape_is_followed_between_joins() {
    check(wavering, hum_with_joins(0.003), |it| {
        it.worst_followed_error <= 0.5 && it.flagged <= 5.0
    });
}

#[test]
fn an_undisturbed_tape_is_followed_closely_from_end_to_end() {
    check(wavering, hum, |it| {
        it.stretches == 2 && it.flagged < 0.3 && it.rms_followed_error < 0.04
    });
}
