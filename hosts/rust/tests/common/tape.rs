//! The decks and sounds that made-up transfers are put together from.
//!
//! `played` is a number of seconds into the transfer, and `time` is the moment of the recording
//! that's heard then. What's on the tape is a function of `time`, and so wavers with it.

use std::f64::consts::TAU;
use stet_steadytape::{Channels, Format, Mains, Plan};
use transfer::Recording;

pub const RATE: usize = 8_000;

pub fn sine(hertz: f64, time: f64) -> f64 {
    (TAU * (hertz * time).fract()).sin()
}

/// A deck turns `played` into `time`.
pub type Deck = fn(f64) -> f64;

pub const STEADY: Deck = |played| played;

/// This one runs 2% fast, and has the usual wow.
pub const WAVERING: Deck = |played| 1.02 * played + usual_wow(played);

/// The seconds that a tape gains by a sine wave in its speed. A depth of 0.01 is 1% each way.
pub fn wow(hertz: f64, depth: f64, played: f64) -> f64 {
    depth * (1.0 - (TAU * hertz * played).cos()) / (TAU * hertz)
}

/// This is 1% RMS.
pub fn usual_wow(played: f64) -> f64 {
    wow(0.6, 0.012, played) + wow(1.7, 0.007, played)
}

pub const NOTE_HERTZ: f64 = 880.0;
pub const NOTE_LEVEL: f64 = 0.2;

/// The held note whose pitch is judged.
pub fn note(time: f64) -> f64 {
    NOTE_LEVEL * sine(NOTE_HERTZ, time)
}

/// The tape's hum, at 50 Hz. `hum(1.2 * time)` is the same at 60 Hz.
pub fn hum(time: f64) -> f64 {
    0.003 * (sine(50.0, time) + sine(100.0, time))
        + 0.002 * sine(150.0, time)
        + 0.001 * sine(200.0, time)
}

/// The amplitude of the usual hiss.
pub const HISS: f64 = 0.0015;

/// An ordinary side has the note, the hum and the usual hiss. `noise` is from -1 to 1.
pub fn side(time: f64, noise: f64) -> f64 {
    note(time) + hum(time) + HISS * noise
}

/// The hum of a player whose mains drifts by 0.04%. Harmonic k has an amplitude of `strength` / k.
pub fn player(strength: f64, mains_hertz: f64, played: f64) -> f64 {
    let drifted = played + 0.006 * sine(0.01, played);
    let harmonic = |k: f64| strength / k * (TAU * k * mains_hertz * drifted + k * k).sin();
    (1..=8).map(f64::from).map(harmonic).sum()
}

/// The RMS of that hum, which is 0.874 of its strength.
pub fn player_level(strength: f64) -> f64 {
    let power = |k: f64| (strength / k).powi(2) / 2.0;
    (1..=8).map(f64::from).map(power).sum::<f64>().sqrt()
}

/// White noise that's spread evenly from -1 to 1.
pub fn noise(mut state: u32) -> impl Iterator<Item = f64> {
    std::iter::repeat_with(move || {
        state = state.wrapping_mul(1_664_525).wrapping_add(1_013_904_223);
        f64::from(state) / 2_f64.powi(31) - 1.0
    })
}

/// The `played` of each frame.
pub fn moments(rate: usize, seconds: usize) -> impl Iterator<Item = f64> {
    (0..seconds * rate).map(move |frame| frame as f64 / rate as f64)
}

pub fn recording(rate: usize, channels: Channels, samples: impl Iterator<Item = f64>) -> Recording {
    let sample_rate = rate as u32;
    Recording {
        format: Format {
            sample_rate,
            channels,
        },
        samples: samples.map(|sample| sample as f32).collect(),
    }
}

/// Makes a transfer from a sound, which is given each frame's `played` and its noise.
pub fn mono(seconds: usize, mut sound: impl FnMut(f64, f64) -> f64) -> Recording {
    let frames = moments(RATE, seconds).zip(noise(1));
    recording(
        RATE,
        Channels::Mono,
        frames.map(|(played, noise)| sound(played, noise)),
    )
}

pub fn stereo(seconds: usize, mut sound: impl FnMut(f64, f64) -> [f64; 2]) -> Recording {
    let frames = moments(RATE, seconds).zip(noise(1));
    recording(
        RATE,
        Channels::Stereo,
        frames.flat_map(|(played, noise)| sound(played, noise)),
    )
}

/// Rounds and clips a transfer, as saving it does.
pub fn in_16_bits(tape: Recording) -> Recording {
    transfer::wav::decode(&transfer::wav::encode(&tape).unwrap()).unwrap()
}

pub fn plan(tape: &Recording, mains: Mains) -> Plan {
    Plan::new(&tape.samples, &tape.format, mains).unwrap()
}

/// The tape's own mains is 50 Hz.
pub fn plan_with_player(tape: &Recording, player: Mains) -> Plan {
    Plan::with_player(&tape.samples, &tape.format, Mains::FiftyHertz, player).unwrap()
}
