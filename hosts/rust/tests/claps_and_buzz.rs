//! Tapes with hand claps, a player's buzz or a motor.

mod common;

use common::{judge::*, tape::*};
use stet_steadytape::{Channels, Mains, Mains::*};

const FRAMES_PER_CLAP: usize = 6_400;

/// A clap is a burst of the hiss. This has its level, and the seconds in which it decays.
type Claps = (f64, f64);

const NO_CLAPS: Claps = (0.0, 1.0);
const USUAL_CLAPS: Claps = (0.05, 0.015);

/// A side's note and hum, which are worked out once for all the draws of its hiss and claps.
struct Tones {
    deck: Deck,
    mains: Mains,
    samples: Vec<f64>,
}

impl Tones {
    fn new(seconds: usize, deck: Deck, mains: Mains) -> Tones {
        let pace = if mains == SixtyHertz { 1.2 } else { 1.0 };
        let times = moments(RATE, seconds).map(deck);
        let samples = times.map(|time| note(time) + hum(pace * time)).collect();
        Tones {
            deck,
            mains,
            samples,
        }
    }

    fn judge_with(&self, (level, decay): Claps, seed: u32) -> Outcome {
        let envelope: Vec<f64> = (0..FRAMES_PER_CLAP)
            .map(|at| HISS + level * (-(at as f64 / RATE as f64) / decay).exp())
            .collect();
        let noises = noise(seed)
            .zip(envelope.iter().cycle())
            .map(|(noise, loudness)| loudness * noise);
        let samples = self
            .samples
            .iter()
            .zip(noises)
            .map(|(tone, noise)| tone + noise);
        let tape = recording(RATE, Channels::Mono, samples);
        Outcome::new(self.deck, &tape, &plan(&tape, self.mains))
    }
}

#[test]
fn a_tape_with_nothing_added_is_followed_closely() {
    let outcome = Tones::new(60, STEADY, FiftyHertz).judge_with(NO_CLAPS, 1);
    outcome.check_only_the_ends_are_flagged();
    outcome.check_error(0.01, |_| true);
}

#[test]
fn claps_leave_a_steady_tape_steady() {
    for (mains, claps, seed) in [
        (FiftyHertz, (0.1, 0.015), 277),
        (FiftyHertz, USUAL_CLAPS, 102),
        (SixtyHertz, (0.05, 0.03), 88),
    ] {
        let outcome = Tones::new(60, STEADY, mains).judge_with(claps, seed);
        outcome.check_steady();
        check_at_most(outcome.flagged_percent(), 5.0);
    }
}

#[test]
fn claps_leave_whole_sides_steady() {
    let side = &Tones::new(30 * 60, STEADY, FiftyHertz);
    std::thread::scope(|scope| {
        for seeds in [1..=5, 6..=10, 11..=15, 16..=20] {
            scope.spawn(move || {
                for seed in seeds {
                    let outcome = side.judge_with(USUAL_CLAPS, seed);
                    outcome.check_steady();
                    check_at_most(outcome.flagged_percent(), 5.0);
                }
            });
        }
    });
}

/// This deck is steady, but for one second of bad wow.
const ROUGH: Deck = |played| played + wow(2.0, 0.03, (played - 150.0).clamp(0.0, 1.0));

#[test]
fn a_rough_patch_is_followed() {
    let outcome = Tones::new(300, ROUGH, FiftyHertz).judge_with(NO_CLAPS, 1);
    outcome.check_only_the_ends_are_flagged();
    outcome.check_steady();
}

#[test]
fn a_rough_patch_is_followed_between_claps() {
    let side = Tones::new(300, ROUGH, FiftyHertz);
    for seed in 1..=4 {
        let outcome = side.judge_with(USUAL_CLAPS, seed);
        outcome.check_error(0.3, |it| !(149.0..152.0).contains(&it.played));
        outcome.check_in_tune();
        check_at_most(outcome.flagged_percent(), 0.5);
    }
}

/// The tape has only the hum's first harmonic, and an unnamed player buzzes at the next eight.
fn judge_with_buzz(deck: Deck) -> Outcome {
    let tape = mono(60, |played, noise| {
        let buzz: f64 = (2..=9)
            .map(|k| 0.001 * sine(f64::from(k) * 50.0, played))
            .sum();
        note(deck(played)) + 0.004 * sine(50.0, deck(played)) + buzz + HISS * noise
    });
    Outcome::new(deck, &tape, &plan(&tape, FiftyHertz))
}

#[test]
fn a_players_buzz_never_sets_the_pitch() {
    let decks: [Deck; 3] = [
        |played| 1.03 * played,
        |played| 0.98 * played,
        |played| 1.03 * played + wow(0.6, 0.003, played),
    ];
    for deck in decks {
        judge_with_buzz(deck).check_error(0.3, |it| it.is_followed);
    }
}

#[test]
fn hum_that_plainly_wavers_is_followed_beside_a_players_buzz() {
    let outcome = judge_with_buzz(|played| 1.03 * played + wow(0.6, 0.012, played));
    check_at_most(outcome.flagged_percent(), 5.0);
    outcome.check_in_tune();
}

fn judge_with_motor(deck: Deck) -> Outcome {
    let tape = mono(60, |played, noise| {
        side(deck(played), noise) + 0.01 * sine(48.5, deck(played))
    });
    Outcome::new(deck, &tape, &plan(&tape, FiftyHertz))
}

#[test]
fn a_motor_never_sets_the_pitch_and_is_outvoted_on_a_fast_tape() {
    judge_with_motor(STEADY).check_steady();

    let fast = judge_with_motor(|played| 1.02 * played);
    fast.check_only_the_ends_are_flagged();
    fast.check_steady();
}
