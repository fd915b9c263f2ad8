//! A made-up cassette, for trying the library without a real one.

use crate::Recording;
use std::f64::consts::TAU;
use stet_steadytape::{Channels, Format};

pub const SAMPLE_RATE: u32 = 44_100;

/// The moment of the recording that's heard this many seconds into the playback. The deck runs 3%
/// fast, and wavers by up to 2.6%.
pub fn recorded_time(played: f64) -> f64 {
    let wow = |hertz: f64, depth: f64| depth * (TAU * hertz * played).sin() / (TAU * hertz);
    1.03 * played + wow(0.55, 0.015) + wow(1.9, 0.008) + wow(4.1, 0.003)
}

/// The opening of "Sakura", with a note each second.
pub fn song(time: f64) -> f64 {
    const SEMITONES: [f64; 14] = [0., 0., 2., 0., 0., 2., 0., 2., 3., 2., 0., 2., 0., -4.];
    let hertz = 440.0 * (SEMITONES[time as usize % SEMITONES.len()] / 12.0).exp2();
    let since = time.fract();
    let swell = (since.min(1.0 - since) / 0.1).min(1.0);
    let phase = TAU * hertz * since;
    swell * swell * (3.0 - 2.0 * swell) * (0.25 * phase.sin() + 0.08 * (2.0 * phase).sin())
}

fn hum(time: f64, mains_hertz: f64) -> f64 {
    let harmonic = |number: f64| (TAU * number * mains_hertz * time + number * number).sin();
    0.003 * harmonic(1.0) + 0.004 * harmonic(2.0) + 0.002 * harmonic(3.0) + 0.001 * harmonic(5.0)
}

/// The song, with hum and hiss, as the wavering deck plays it in stereo.
pub fn cassette(seconds: usize, mains_hertz: f64) -> Recording {
    let mut state = 1_u64;
    let mut hiss = || {
        state = state.wrapping_mul(6364136223846793005).wrapping_add(1);
        0.006 * ((state >> 40) as f64 / f64::from(1 << 24) - 0.5)
    };
    let frames = seconds * SAMPLE_RATE as usize;
    let mut samples = Vec::with_capacity(2 * frames);
    for frame in 0..frames {
        let time = recorded_time(frame as f64 / f64::from(SAMPLE_RATE));
        let (song, hum) = (song(time), hum(time, mains_hertz));
        samples.push((song + hum + hiss()) as f32);
        samples.push((0.7 * song + hum + hiss()) as f32);
    }
    let format = Format {
        sample_rate: SAMPLE_RATE,
        channels: Channels::Stereo,
    };
    Recording { format, samples }
}
