//! Tapes with hand claps or a player's buzz, made sample for sample as they were reported.

use std::f64::consts::TAU;
use stet_steadytape::{Channels, Format, Mains, Plan, UNITS_PER_FRAME};

const RATE: usize = 8_000;

/// The pitch is averaged over 10 ms, and the correction fades for 0.1 s beside a flagged stretch.
const WINDOW: usize = RATE / 100;
const FADE: usize = RATE / 10;

const FRAMES_PER_CLAP: usize = 6_400;

fn sine(hertz: f64, time: f64) -> f64 {
    (TAU * (hertz * time).fract()).sin()
}

/// The seconds that a tape gains by a sine wave in its speed.
fn wow(hertz: f64, depth: f64, played: f64) -> f64 {
    depth * (1.0 - (TAU * hertz * played).cos()) / (TAU * hertz)
}

#[derive(Clone, Copy)]
struct Tape {
    seconds: usize,
    mains: f64,
    /// Gives the moment of the recording that's heard this many seconds into the playback.
    deck: fn(f64) -> f64,
    hum: &'static [f64],
    /// The level of a motor on the tape, and of each harmonic of the player's buzz.
    motor: f64,
    buzz: f64,
    /// Their level, and the seconds in which they decay.
    claps: (f64, f64),
    seed: u32,
}

const STEADY: Tape = Tape {
    seconds: 60,
    mains: 50.0,
    deck: |played| played,
    hum: &[0.003, 0.003, 0.002, 0.001],
    motor: 0.0,
    buzz: 0.0,
    claps: (0.0, 1.0),
    seed: 1,
};

impl Tape {
    /// All but the hiss and the claps.
    fn tones(&self) -> Vec<f64> {
        let sample = |at: usize| {
            let played = at as f64 / RATE as f64;
            let time = (self.deck)(played);
            let mut sound = 0.2 * sine(880.0, time) + self.motor * sine(48.5, time);
            for (harmonic, level) in (1..).zip(self.hum) {
                sound += level * sine(f64::from(harmonic) * self.mains, time);
            }
            for harmonic in (2..=9).filter(|_| self.buzz > 0.0) {
                sound += self.buzz * sine(f64::from(harmonic) * self.mains, played);
            }
            sound
        };
        (0..self.seconds * RATE).map(sample).collect()
    }

    fn with_noise(&self, tones: &[f64]) -> Vec<f32> {
        let (level, decay) = self.claps;
        let envelope: Vec<f64> = (0..FRAMES_PER_CLAP)
            .map(|at| 0.0015 + level * (-(at as f64 / RATE as f64) / decay).exp())
            .collect();
        let mut state = self.seed;
        let sample = |(tone, loudness): (&f64, &f64)| {
            state = state.wrapping_mul(1_664_525).wrapping_add(1_013_904_223);
            (tone + loudness * (f64::from(state) / 2_f64.powi(31) - 1.0)) as f32
        };
        tones
            .iter()
            .zip(envelope.iter().cycle())
            .map(sample)
            .collect()
    }

    fn outcome(&self) -> Outcome {
        self.outcome_with(&self.tones())
    }

    /// Judges the tape by its map, since `restore` is proved to read just where the map says.
    fn outcome_with(&self, tones: &[f64]) -> Outcome {
        let format = Format {
            sample_rate: RATE as u32,
            channels: Channels::Mono,
        };
        let mains = if self.mains == 50.0 {
            Mains::FiftyHertz
        } else {
            Mains::SixtyHertz
        };
        let plan = Plan::new(&self.with_noise(tones), &format, mains).unwrap();
        let frames = plan.output_frames().unwrap();
        let weak = plan.weak_stretches().unwrap();
        let played = |frame| {
            plan.tape_position(frame).unwrap() as f64 / UNITS_PER_FRAME as f64 / RATE as f64
        };

        let moments = (0..frames - WINDOW).step_by(WINDOW / 2).map(|start| {
            let (from, to) = (played(start), played(start + WINDOW));
            let pitch = ((self.deck)(to) - (self.deck)(from)) * RATE as f64 / WINDOW as f64;
            Moment {
                played: from,
                error: 100.0 * (pitch - 1.0).abs(),
                is_followed: weak.iter().all(|it| {
                    start + WINDOW + FADE <= it.output_start || it.output_end + FADE <= start
                }),
            }
        });
        let flagged_frames: usize = weak.iter().map(|it| it.output_end - it.output_start).sum();
        Outcome {
            moments: moments.collect(),
            flagged: 100.0 * flagged_frames as f64 / frames as f64,
            stretches: weak.len(),
        }
    }
}

/// The error is in percent. A moment isn't followed in a flagged stretch or its fades.
struct Moment {
    played: f64,
    error: f64,
    is_followed: bool,
}

/// The share that's flagged is in percent.
struct Outcome {
    moments: Vec<Moment>,
    flagged: f64,
    stretches: usize,
}

impl Outcome {
    #[track_caller]
    fn check_error(&self, limit: f64, counts: impl Fn(&Moment) -> bool) {
        let counted = self.moments.iter().filter(|it| counts(it));
        if let Some(worst) = counted.max_by(|a, b| a.error.total_cmp(&b.error)) {
            let Moment { played, error, .. } = *worst;
            assert!(error <= limit, "{error:.2}% off at {played:.2} s");
        }
    }

    #[track_caller]
    fn check_flagged(&self, limit: f64) {
        assert!(self.flagged <= limit, "{:.1}% flagged", self.flagged);
    }

    #[track_caller]
    fn check_only_the_ends_are_flagged(&self) {
        assert_eq!(self.stretches, 2);
        let followed: Vec<bool> = self.moments.iter().map(|it| it.is_followed).collect();
        let quarter_second = RATE / 4 / (WINDOW / 2);
        assert!(!followed[quarter_second..followed.len() - quarter_second].contains(&false));
    }
}

#[test]
fn a_tape_with_nothing_added_is_followed_closely() {
    let outcome = STEADY.outcome();
    outcome.check_only_the_ends_are_flagged();
    outcome.check_error(0.01, |_| true);
}

#[test]
fn claps_leave_a_steady_tape_steady() {
    for (mains, claps, seed) in [
        (50.0, (0.1, 0.015), 277),
        (50.0, (0.05, 0.015), 102),
        (60.0, (0.05, 0.03), 88),
    ] {
        let tape = Tape {
            mains,
            claps,
            seed,
            ..STEADY
        };
        let outcome = tape.outcome();
        outcome.check_error(0.3, |_| true);
        outcome.check_flagged(5.0);
    }
}

#[test]
fn claps_leave_whole_sides_steady() {
    let side = Tape {
        seconds: 30 * 60,
        claps: (0.05, 0.015),
        ..STEADY
    };
    let tones = &side.tones();
    std::thread::scope(|scope| {
        for seeds in [1..=5, 6..=10, 11..=15, 16..=20] {
            scope.spawn(move || {
                for seed in seeds {
                    let outcome = Tape { seed, ..side }.outcome_with(tones);
                    outcome.check_error(0.3, |_| true);
                    outcome.check_flagged(5.0);
                }
            });
        }
    });
}

const ROUGH: Tape = Tape {
    seconds: 300,
    deck: |played| played + wow(2.0, 0.03, (played - 150.0).clamp(0.0, 1.0)),
    ..STEADY
};

#[test]
fn a_rough_patch_is_followed() {
    let outcome = ROUGH.outcome();
    outcome.check_only_the_ends_are_flagged();
    outcome.check_error(0.3, |_| true);
}

#[test]
fn a_rough_patch_is_followed_between_claps() {
    for seed in 1..=4 {
        let tape = Tape {
            claps: (0.05, 0.015),
            seed,
            ..ROUGH
        };
        let outcome = tape.outcome();
        outcome.check_error(0.3, |it| !(149.0..152.0).contains(&it.played));
        outcome.check_error(0.5, |it| it.is_followed);
        outcome.check_flagged(0.5);
    }
}

const BUZZING: Tape = Tape {
    hum: &[0.004],
    buzz: 0.001,
    ..STEADY
};

#[test]
fn a_players_buzz_never_sets_the_pitch() {
    let decks: [fn(f64) -> f64; 3] = [
        |played| 1.03 * played,
        |played| 0.98 * played,
        |played| 1.03 * played + wow(0.6, 0.003, played),
    ];
    for deck in decks {
        let outcome = Tape { deck, ..BUZZING }.outcome();
        outcome.check_error(0.3, |it| it.is_followed);
    }
}

#[test]
fn hum_that_plainly_wavers_is_followed_beside_a_players_buzz() {
    let tape = Tape {
        deck: |played| 1.03 * played + wow(0.6, 0.012, played),
        ..BUZZING
    };
    let outcome = tape.outcome();
    outcome.check_flagged(5.0);
    outcome.check_error(0.5, |it| it.is_followed);
}

#[test]
fn a_motor_never_sets_the_pitch_and_is_outvoted_on_a_fast_tape() {
    let with_motor = Tape {
        motor: 0.01,
        ..STEADY
    };
    with_motor.outcome().check_error(0.3, |_| true);

    let fast = Tape {
        deck: |played| 1.02 * played,
        ..with_motor
    };
    let outcome = fast.outcome();
    outcome.check_only_the_ends_are_flagged();
    outcome.check_error(0.3, |_| true);
}
