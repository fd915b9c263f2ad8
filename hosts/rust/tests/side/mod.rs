//! A made-up two-minute transfer, and measures of how it came out.

// Each test file uses only some of this.
#![allow(dead_code)]

use std::{f64::consts::TAU, ops::Range};
use stet_steadytape::{Channels, Format, Mains, Plan, UNITS_PER_FRAME};

pub const RATE: usize = 8_000;
const FRAMES: usize = 120 * RATE;

/// The pitch is averaged over 10 ms, and the correction fades for 0.1 s beside a flagged stretch.
pub const WINDOW: usize = RATE / 100;
pub const FADE: usize = RATE / 10;

pub fn sine(hertz: f64, time: f64) -> f64 {
    (TAU * hertz * time).sin()
}

/// The seconds that a tape gains by the wow.
pub fn wow(played: f64) -> f64 {
    let part =
        |hertz: f64, depth: f64| depth * (1.0 - (TAU * hertz * played).cos()) / (TAU * hertz);
    part(0.6, 0.012) + part(1.7, 0.007)
}

#[derive(Clone, Copy)]
pub struct Transfer {
    /// Gives the moment of the recording that's heard this many seconds into the playback.
    pub deck: fn(f64) -> f64,
    pub hum: &'static [f64],
    pub has_hum: fn(f64) -> bool,
    pub song: fn(f64) -> f64,
    pub player: Mains,
    pub strength: f64,
    /// In stereo, only the left channel has the player's hum.
    pub channels: Channels,
    pub unplugged_at: f64,
}

pub const FAST: Transfer = Transfer {
    deck: |played| 1.02 * played + wow(played),
    hum: &[0.003, 0.003, 0.002, 0.001],
    has_hum: |_| true,
    song: |_| 0.0,
    player: Mains::FiftyHertz,
    strength: 0.01,
    channels: Channels::Mono,
    unplugged_at: f64::INFINITY,
};

impl Transfer {
    fn players_hum(&self, played: f64) -> f64 {
        if played >= self.unplugged_at {
            return 0.0;
        }
        let mains = if self.player == Mains::FiftyHertz {
            50.0
        } else {
            60.0
        };
        let drifted = played + 0.006 * sine(0.01, played);
        let harmonic = |k: f64| self.strength / k * (TAU * k * mains * drifted + k * k).sin();
        (1..=8).map(f64::from).map(harmonic).sum()
    }

    pub fn samples(&self) -> Vec<f32> {
        let (mut state, mut samples) = (1_u32, Vec::new());
        for frame in 0..FRAMES {
            state = state.wrapping_mul(1_664_525).wrapping_add(1_013_904_223);
            let played = frame as f64 / RATE as f64;
            let time = (self.deck)(played);
            let mut sound = 0.2 * sine(880.0, time) + (self.song)(time);
            sound += 0.0015 * (f64::from(state) / 2_f64.powi(31) - 1.0);
            let hum = if (self.has_hum)(time) { self.hum } else { &[] };
            for (harmonic, level) in (1..).zip(hum) {
                sound += level * sine(f64::from(harmonic) * 50.0, time);
            }
            samples.push((sound + self.players_hum(played)) as f32);
            if self.channels == Channels::Stereo {
                samples.push(sound as f32);
            }
        }
        samples
    }

    pub fn format(&self) -> Format {
        Format {
            sample_rate: RATE as u32,
            channels: self.channels,
        }
    }
}

pub struct Restored {
    deck: fn(f64) -> f64,
    pub plan: Plan,
    pub output: Vec<f32>,
}

impl Restored {
    pub fn new(deck: fn(f64) -> f64, plan: Plan, input: &[f32]) -> Restored {
        let mut output = vec![0.0; plan.output_samples().unwrap()];
        plan.restore(input, &mut output).unwrap();
        Restored { deck, plan, output }
    }

    pub fn flagged_percent(&self) -> f64 {
        let weak = self.plan.weak_stretches().unwrap();
        let frames: usize = weak.iter().map(|it| it.output_end - it.output_start).sum();
        100.0 * frames as f64 / self.plan.output_frames().unwrap() as f64
    }

    /// Judges the pitch by the map, since `restore` is proved to read just where the map says.
    pub fn error_percent(&self, counts_flagged: bool) -> f64 {
        let weak = self.plan.weak_stretches().unwrap();
        let is_followed = |start: usize| {
            weak.iter()
                .all(|it| start + WINDOW + FADE <= it.output_start || it.output_end + FADE <= start)
        };
        let recorded = |frame| {
            let position = self.plan.tape_position(frame).unwrap() as f64;
            (self.deck)(position / UNITS_PER_FRAME as f64 / RATE as f64)
        };
        (0..self.plan.output_frames().unwrap() - WINDOW)
            .step_by(WINDOW / 2)
            .filter(|&start| counts_flagged || is_followed(start))
            .map(|start| (recorded(start + WINDOW) - recorded(start)) * (RATE / WINDOW) as f64)
            .fold(0.0, |worst, pitch| {
                f64::max(worst, 100.0 * (pitch - 1.0).abs())
            })
    }

    pub fn hum_left(&self, channel: usize, left_out: Range<usize>) -> f64 {
        let count = self.output.len() / self.plan.output_frames().unwrap();
        hum_left(&self.output, count, channel, left_out)
    }
}

/// The RMS of one channel below 600 Hz, apart from its ends and the seconds that are left out.
pub fn hum_left(output: &[f32], count: usize, channel: usize, left_out: Range<usize>) -> f64 {
    const REACH: usize = 200;
    let taps: Vec<f64> = (0..2 * REACH)
        .map(|at| (at as f64 - REACH as f64 + 0.5) / RATE as f64)
        .map(|time| {
            let taper = (0.25 * TAU * time * (RATE / REACH) as f64).cos().powi(4);
            2.0 * sine(600.0, time) / (TAU * time * RATE as f64) * taper
        })
        .collect();
    let frames = output.len() / count;
    // The stride shares no factor with a cycle of the hum.
    let powers: Vec<f64> = (2 * RATE..frames - 2 * RATE)
        .step_by(7)
        .filter(|frame| !left_out.contains(&(frame / RATE)))
        .map(|frame| {
            let near = output[(frame - REACH) * count + channel..]
                .iter()
                .step_by(count);
            let low: f64 = near.zip(&taps).map(|(&it, tap)| f64::from(it) * tap).sum();
            low * low
        })
        .collect();
    (powers.iter().sum::<f64>() / powers.len() as f64).sqrt()
}

#[track_caller]
pub fn check_at_most(found: f64, limit: f64) {
    assert!(found <= limit, "{found} is over {limit}");
}
