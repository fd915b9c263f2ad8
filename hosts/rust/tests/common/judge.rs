//! Measures of how a made-up transfer came out.

use super::tape::{sine, Deck, RATE};
use std::{f64::consts::TAU, ops::Range};
use stet_steadytape::{Channels, Plan, WeakStretch, UNITS_PER_FRAME};
use transfer::{restore, Recording};

#[track_caller]
pub fn check_at_most(found: f64, limit: f64) {
    assert!(found <= limit, "{found} is over {limit}");
}

/// The pitch is averaged over this many frames, which is 10 ms.
pub const fn window(rate: usize) -> usize {
    rate / 100
}

/// Whether the window at this frame is outside the flagged stretches and the 0.1 s fades beside them.
pub fn is_followed(start: usize, weak: &[WeakStretch], rate: usize) -> bool {
    let fade = rate / 10;
    let next = weak.partition_point(|it| it.output_end + fade <= start);
    weak.get(next)
        .is_none_or(|it| start + window(rate) + fade <= it.output_start)
}

/// The moment of the transfer that a frame of the output is read from.
pub fn played_at(frame: usize, plan: &Plan, rate: usize) -> f64 {
    plan.tape_position(frame).unwrap() as f64 / UNITS_PER_FRAME as f64 / rate as f64
}

/// A new window starts this many times in each one.
const OVERLAP: usize = 8;

/// One window of the output. The error in its pitch is in percent.
pub struct Moment {
    pub played: f64,
    pub error: f64,
    pub is_followed: bool,
}

/// The pitch and the flags of a transfer's output.
pub struct Outcome {
    pub moments: Vec<Moment>,
    pub weak: Vec<WeakStretch>,
    frames: usize,
    rate: usize,
}

impl Outcome {
    /// Judges the pitch by the map, since `restore` is proved to read just where the map says.
    pub fn new(deck: Deck, tape: &Recording, plan: &Plan) -> Outcome {
        let rate = tape.format.sample_rate as usize;
        let (frames, window) = (plan.output_frames().unwrap(), window(rate));
        let weak = plan.weak_stretches().unwrap();
        let moment = |start: usize| {
            let [from, to] = [start, start + window].map(|frame| played_at(frame, plan, rate));
            let pitch = (deck(to) - deck(from)) * rate as f64 / window as f64;
            Moment {
                played: from,
                error: 100.0 * (pitch - 1.0).abs(),
                is_followed: is_followed(start, &weak, rate),
            }
        };
        let moments = (0..frames - window)
            .step_by(window / OVERLAP)
            .map(moment)
            .collect();
        Outcome {
            moments,
            weak,
            frames,
            rate,
        }
    }

    fn flagged_frames(&self) -> usize {
        self.weak
            .iter()
            .map(|it| it.output_end - it.output_start)
            .sum()
    }

    pub fn flagged_percent(&self) -> f64 {
        100.0 * self.flagged_frames() as f64 / self.frames as f64
    }

    pub fn flagged_seconds(&self) -> f64 {
        self.flagged_frames() as f64 / self.rate as f64
    }

    /// Whether one flagged stretch covers all of these frames of the transfer.
    pub fn flags(&self, frames: Range<usize>) -> bool {
        self.weak
            .iter()
            .any(|it| it.input_start <= frames.start && frames.end <= it.input_end)
    }

    pub fn rms_followed_error(&self) -> f64 {
        let followed = self.moments.iter().filter(|it| it.is_followed);
        let power: f64 = followed.clone().map(|it| it.error * it.error).sum();
        (power / followed.count() as f64).sqrt()
    }

    /// Checks that all but the first and last quarter of a second is followed.
    #[track_caller]
    pub fn check_only_the_ends_are_flagged(&self) {
        assert_eq!(self.weak.len(), 2);
        let margin = self.rate / 4 / (window(self.rate) / OVERLAP);
        let middle = &self.moments[margin..self.moments.len() - margin];
        assert!(middle.iter().all(|it| it.is_followed));
    }

    #[track_caller]
    pub fn check_error(&self, limit: f64, counts: impl Fn(&Moment) -> bool) {
        let counted = self.moments.iter().filter(|it| counts(it));
        if let Some(worst) = counted.max_by(|a, b| a.error.total_cmp(&b.error)) {
            let Moment { played, error, .. } = *worst;
            assert!(error <= limit, "{error:.2}% off at {played:.2} s");
        }
    }

    /// README.md's limit for a steady tape is 0.3%, all through.
    #[track_caller]
    pub fn check_steady(&self) {
        self.check_error(0.3, |_| true);
    }

    /// Its limit for a wavering tape is 0.5%, wherever the hum is followed.
    #[track_caller]
    pub fn check_in_tune(&self) {
        self.check_error(0.5, |it| it.is_followed);
    }
}

pub fn restored(tape: &Recording, plan: &Plan) -> Recording {
    restore(tape, plan).unwrap().0
}

pub fn rms(samples: &[f32]) -> f64 {
    let power: f64 = samples.iter().map(|&it| f64::from(it).powi(2)).sum();
    (power / samples.len() as f64).sqrt()
}

/// The amplitude of a tone in mono samples, which have to hold a whole number of its cycles.
pub fn amplitude_at(hertz: f64, samples: &[f32]) -> f64 {
    let along = |wave: fn(f64) -> f64| -> f64 {
        let turned =
            |(at, &it): (usize, &f32)| f64::from(it) * wave(TAU * hertz * at as f64 / RATE as f64);
        samples.iter().enumerate().map(turned).sum()
    };
    2.0 * along(f64::sin).hypot(along(f64::cos)) / samples.len() as f64
}

/// The RMS of one channel below 600 Hz, apart from its first and last 2 s.
pub fn low_sound(output: &Recording, channel: usize) -> f64 {
    low_sound_outside(0..0, output, channel)
}

/// The same, with some more seconds left out.
pub fn low_sound_outside(seconds: Range<usize>, output: &Recording, channel: usize) -> f64 {
    const REACH: usize = 200;
    let taps: Vec<f64> = (0..2 * REACH)
        .map(|at| (at as f64 - REACH as f64 + 0.5) / RATE as f64)
        .map(|time| {
            let taper = (0.25 * TAU * time * (RATE / REACH) as f64).cos().powi(4);
            2.0 * sine(600.0, time) / (TAU * time * RATE as f64) * taper
        })
        .collect();
    let count = match output.format.channels {
        Channels::Mono => 1,
        Channels::Stereo => 2,
    };
    let frames = output.samples.len() / count;
    // The stride shares no factor with a cycle of the hum.
    let powers: Vec<f64> = (2 * RATE..frames - 2 * RATE)
        .step_by(7)
        .filter(|frame| !seconds.contains(&(frame / RATE)))
        .map(|frame| {
            let near = output.samples[(frame - REACH) * count + channel..]
                .iter()
                .step_by(count);
            let low: f64 = near.zip(&taps).map(|(&it, tap)| f64::from(it) * tap).sum();
            low * low
        })
        .collect();
    (powers.iter().sum::<f64>() / powers.len() as f64).sqrt()
}
