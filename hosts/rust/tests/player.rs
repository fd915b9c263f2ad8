//! Transfers from a player that hums.

mod common;

use common::{judge::*, program::*, tape::*};
use stet_steadytape::{Mains::*, Plan};
use transfer::{wav, Recording};

/// An ordinary side, from a player whose mains has this frequency.
fn side_from_player(deck: Deck, strength: f64, mains_hertz: f64) -> Recording {
    mono(120, |played, noise| {
        side(deck(played), noise) + player(strength, mains_hertz, played)
    })
}

/// A wavering tape with no hum of its own, from a player on 50 Hz.
fn humless_side_from_player(strength: f64) -> Recording {
    mono(120, |played, noise| {
        note(WAVERING(played)) + HISS * noise + player(strength, 50.0, played)
    })
}

/// Checks that nearly all of the tape is followed to within this percentage, and both hums are gone.
#[track_caller]
fn check_followed(deck: Deck, tape: &Recording, plan: &Plan, max_error: f64) {
    let outcome = Outcome::new(deck, tape, plan);
    check_at_most(outcome.flagged_percent(), 5.0);
    outcome.check_error(max_error, |it| it.is_followed);
    check_at_most(low_sound(&restored(tape, plan), 0), 0.001);
}

#[track_caller]
fn check_level(plan: &Plan, expected: f64) {
    let allowed = if expected == 0.0 {
        0.0003
    } else {
        0.2 * expected
    };
    check_at_most((plan.player_hum_level().unwrap() - expected).abs(), allowed);
}

#[test]
fn a_wavering_tape_is_followed_beneath_the_players_hum_at_any_speed() {
    for deck in [WAVERING, |played| played + usual_wow(played)] {
        for strength in [0.0, 0.001, 0.003, 0.01] {
            let tape = side_from_player(deck, strength, 50.0);
            let plan = plan_with_player(&tape, FiftyHertz);
            check_followed(deck, &tape, &plan, 0.5);
            check_level(&plan, player_level(strength));
        }
    }
}

#[test]
fn a_steady_tape_that_is_off_speed_is_followed_beneath_the_players_hum() {
    let sharp: Deck = |played| 1.01 * played;
    let tape = side_from_player(sharp, 0.003, 50.0);
    check_followed(sharp, &tape, &plan_with_player(&tape, FiftyHertz), 0.3);

    let flat: Deck = |played| 0.98 * played;
    let tape = mono(120, |played, noise| {
        let lone_hum = 0.004 * sine(50.0, flat(played));
        note(flat(played)) + lone_hum + HISS * noise + player(0.003, 50.0, played)
    });
    check_followed(flat, &tape, &plan_with_player(&tape, FiftyHertz), 0.3);
}

#[test]
fn a_tape_with_no_hum_is_flagged_whole_and_loses_the_players() {
    let tape = humless_side_from_player(0.01);
    let plan = plan_with_player(&tape, FiftyHertz);
    assert_eq!(
        Outcome::new(WAVERING, &tape, &plan).flagged_percent(),
        100.0
    );
    let output = restored(&tape, &plan);
    assert_eq!(output.samples.len(), 960_000);
    check_at_most(low_sound(&output, 0), 0.001);
}

#[test]
fn the_player_may_have_the_other_mains() {
    let tape = side_from_player(WAVERING, 0.01, 60.0);
    let plan = plan_with_player(&tape, SixtyHertz);
    check_followed(WAVERING, &tape, &plan, 0.5);
    check_level(&plan, player_level(0.01));
}

#[test]
fn a_note_that_is_sung_at_the_players_pitch_is_kept() {
    let tape = mono(120, |played, noise| {
        let level = if (60.0..63.0).contains(&played) {
            0.1
        } else {
            0.0
        };
        side(played, noise) + level * sine(200.0, played) + player(0.003, 50.0, played)
    });
    let plan = plan_with_player(&tape, FiftyHertz);
    Outcome::new(STEADY, &tape, &plan).check_steady();
    let output = restored(&tape, &plan);
    for tenth in 605..625 {
        let amplitude = amplitude_at(200.0, &output.samples[tenth * RATE / 10..][..RATE / 10]);
        check_at_most((20.0 * (amplitude / 0.1).log10()).abs(), 1.0);
    }
}

/// A player on 50 Hz that's unplugged halfway through the side.
fn unplugged_player(played: f64) -> f64 {
    if played < 60.0 {
        player(0.01, 50.0, played)
    } else {
        0.0
    }
}

#[test]
fn the_players_hum_may_be_in_one_channel_and_stop_partway() {
    let tape = stereo(120, |played, noise| {
        let sound = side(WAVERING(played), noise);
        [sound + unplugged_player(played), sound]
    });
    let plan = plan_with_player(&tape, FiftyHertz);
    let outcome = Outcome::new(WAVERING, &tape, &plan);
    check_at_most(outcome.flagged_percent(), 10.0);
    outcome.check_in_tune();
    let output = restored(&tape, &plan);
    for channel in 0..2 {
        check_at_most(low_sound_outside(59..64, &output, channel), 0.001);
    }
    check_level(&plan, 0.0044);
}

#[test]
fn the_transfer_program_takes_the_players_hum_out_and_gives_its_level() {
    let tape = wav::encode(&humless_side_from_player(0.01)).unwrap();
    let folder = folder_with_tape("humming_player", &tape);
    assert_eq!(
        transfer(&folder, "--player 55 50 tape.wav out.wav"),
        Ran::usage()
    );
    assert!(take_output(&folder).is_none());

    let report = "wrote 960000 samples to out.wav\n\
                  hum too weak to follow from 0.00 s to 120.00 s\n\
                  the player's hum was 41.2 dB below full scale\n";
    assert_eq!(
        transfer(&folder, "--player 50 50 tape.wav out.wav"),
        Ran::success(report)
    );
    let saved = take_output(&folder).unwrap();
    assert_eq!(saved.samples.len(), 960_000);
    let clean = humless_side_from_player(0.0).samples;
    assert!(saved
        .samples
        .iter()
        .zip(clean)
        .all(|(found, wanted)| (found - wanted).abs() < 0.001));
}

#[test]
fn the_transfer_program_gives_the_whole_sides_level_beside_a_part_with_none_of_that_hum() {
    let tape = mono(120, |played, noise| {
        side(WAVERING(played), noise) + unplugged_player(played)
    });
    let folder = folder_with_tape("unplugged_player", &wav::encode(&tape).unwrap());
    let level = "the player's hum was 44.2 dB below full scale";

    let ran = transfer(&folder, "--player 50 --part 80 110 50 tape.wav out.wav");
    let samples = take_output(&folder).unwrap().samples.len();
    assert!(samples.abs_diff(244_800) <= 16);
    assert_eq!(
        ran,
        Ran::success(&format!("wrote {samples} samples to out.wav\n{level}\n"))
    );

    let whole = transfer(&folder, "--player 50 50 tape.wav out.wav");
    assert_eq!((whole.code, whole.stdout.lines().last()), (0, Some(level)));
}

#[test]
fn with_no_player_named_its_hum_is_still_followed_and_has_no_level() {
    let plan = plan(&humless_side_from_player(0.01), FiftyHertz);
    assert_eq!(plan.weak_stretches().unwrap().len(), 2);
    assert_eq!(plan.player_hum_level().unwrap(), 0.0);
}
