//! Transfers from a player that hums, made sample for sample as they were reported.

mod common;
mod side;

use common::program::{folder_with_tape, take_output, transfer, Ran};
use side::{check_at_most, sine, wow, Restored, Transfer, FAST, RATE};
use std::f64::consts::TAU;
use stet_steadytape::{Channels, Mains, Plan};
use transfer::{wav, Recording};

impl Transfer {
    fn restored(&self) -> Restored {
        let input = self.samples();
        let plan =
            Plan::with_player(&input, &self.format(), Mains::FiftyHertz, self.player).unwrap();
        Restored::new(self.deck, plan, &input)
    }
}

impl Restored {
    #[track_caller]
    fn check_followed(&self, max_error: f64) {
        check_at_most(self.flagged_percent(), 5.0);
        check_at_most(self.error_percent(false), max_error);
        check_at_most(self.hum_left(0, 0..0), 0.001);
    }

    #[track_caller]
    fn check_level(&self, expected: f64) {
        let allowed = if expected == 0.0 {
            0.0003
        } else {
            0.2 * expected
        };
        check_at_most(
            (self.plan.player_hum_level().unwrap() - expected).abs(),
            allowed,
        );
    }
}

#[test]
fn a_wavering_tape_is_followed_beneath_the_players_hum_at_any_speed() {
    for deck in [FAST.deck, |played| played + wow(played)] {
        for strength in [0.0, 0.001, 0.003, 0.01] {
            let restored = Transfer {
                deck,
                strength,
                ..FAST
            }
            .restored();
            restored.check_followed(0.5);
            restored.check_level(0.874 * strength);
        }
    }
}

#[test]
fn so_is_a_steady_tape_that_is_off_speed() {
    let sharp = Transfer {
        deck: |played| 1.01 * played,
        strength: 0.003,
        ..FAST
    };
    sharp.restored().check_followed(0.3);
    let flat = Transfer {
        deck: |played| 0.98 * played,
        hum: &[0.004],
        ..sharp
    };
    flat.restored().check_followed(0.3);
}

#[test]
fn a_tape_with_no_hum_is_flagged_whole_and_loses_the_players() {
    let restored = Transfer { hum: &[], ..FAST }.restored();
    assert_eq!(restored.flagged_percent(), 100.0);
    assert_eq!(restored.output.len(), 960_000);
    check_at_most(restored.hum_left(0, 0..0), 0.001);
}

#[test]
fn the_player_may_have_the_other_mains() {
    let restored = Transfer {
        player: Mains::SixtyHertz,
        ..FAST
    }
    .restored();
    restored.check_followed(0.5);
    restored.check_level(0.00874);
}

#[test]
fn a_note_that_is_sung_at_the_players_pitch_is_kept() {
    let restored = Transfer {
        deck: |played| played,
        song: |time| {
            if (60.0..63.0).contains(&time) {
                0.1 * sine(200.0, time)
            } else {
                0.0
            }
        },
        strength: 0.003,
        ..FAST
    }
    .restored();
    check_at_most(restored.error_percent(true), 0.3);
    for tenth in 605..625 {
        let part = &restored.output[tenth * RATE / 10..][..RATE / 10];
        let along = |wave: fn(f64) -> f64| -> f64 {
            let turned = |(at, &it): (usize, &f32)| {
                f64::from(it) * wave(TAU * 200.0 * at as f64 / RATE as f64)
            };
            part.iter().enumerate().map(turned).sum()
        };
        let amplitude = 2.0 * along(f64::sin).hypot(along(f64::cos)) / part.len() as f64;
        check_at_most((20.0 * (amplitude / 0.1).log10()).abs(), 1.0);
    }
}

#[test]
fn the_players_hum_may_be_in_one_channel_and_stop_partway() {
    let restored = Transfer {
        channels: Channels::Stereo,
        unplugged_at: 60.0,
        ..FAST
    }
    .restored();
    check_at_most(restored.flagged_percent(), 10.0);
    check_at_most(restored.error_percent(false), 0.5);
    for channel in 0..2 {
        check_at_most(restored.hum_left(channel, 59..64), 0.001);
    }
    restored.check_level(0.0044);
}

#[test]
fn the_transfer_program_takes_the_players_hum_out_and_gives_its_level() {
    let side = Transfer { hum: &[], ..FAST };
    let tape = Recording {
        format: side.format(),
        samples: side.samples(),
    };
    let folder = folder_with_tape("humming_player", &wav::encode(&tape).unwrap());
    assert_eq!(
        transfer(&folder, "--player 55 50 tape.wav out.wav"),
        Ran::usage()
    );
    assert!(take_output(&folder).is_none());

    let report = "wrote 960000 samples to out.wav\n\
                  hum too weak to follow from 0.00 s to 120.00 s\n\
                  the player's hum was 41.2 dB below full scale\n";
    assert_eq!(
        transfer(&folder, "--player 50 50 tape.wav out.wav"),
        Ran::success(report)
    );
    let saved = take_output(&folder).unwrap();
    let clean = Transfer {
        strength: 0.0,
        ..side
    }
    .samples();
    assert_eq!(saved.samples.len(), 960_000);
    assert!(saved
        .samples
        .iter()
        .zip(clean)
        .all(|(found, wanted)| (found - wanted).abs() < 0.001));
}

#[test]
fn with_no_player_named_its_hum_is_still_followed_and_has_no_level() {
    let transfer = Transfer { hum: &[], ..FAST };
    let plan = Plan::new(&transfer.samples(), &transfer.format(), Mains::FiftyHertz).unwrap();
    assert_eq!(plan.weak_stretches().unwrap().len(), 2);
    assert_eq!(plan.player_hum_level().unwrap(), 0.0);
}
