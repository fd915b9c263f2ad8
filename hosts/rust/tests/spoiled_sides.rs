//! Sides with a tune, flutter, a fade, a silence or a crossfade. Each is rounded to 16 bits.

mod common;

use common::{judge::*, tape::*};
use std::ops::Range;
use stet_steadytape::{Mains::*, Plan};
use transfer::{restore_part, Recording};

const A_B_C_B: [f64; 4] = [110.0, 123.47, 130.81, 123.47];
const AROUND_G: [f64; 4] = [98.0, 103.83, 92.5, 103.83];

/// A soft tune that holds each pitch for 1.5 s. It has to be called once for each frame, in order.
fn soft_tune(pitches: [f64; 4]) -> impl FnMut(f64) -> f64 {
    let mut turns = 0.0;
    move |played| {
        turns += pitches[(played / 1.5) as usize % 4] / RATE as f64;
        0.025 * sine(1.0, turns)
    }
}

fn tune_over(pitches: [f64; 4], under: fn(f64) -> f64) -> Recording {
    let mut tune = soft_tune(pitches);
    in_16_bits(mono(120, |played, noise| {
        note(played) + tune(played) + under(played) + HISS * noise
    }))
}

#[test]
fn a_soft_tune_with_no_hum_is_flagged_whole_and_unchanged() {
    for (pitches, mains) in [(A_B_C_B, SixtyHertz), (AROUND_G, FiftyHertz)] {
        let tape = tune_over(pitches, |_| 0.0);
        let plan = plan(&tape, mains);
        assert_eq!(Outcome::new(STEADY, &tape, &plan).flagged_percent(), 100.0);
        assert!(restored(&tape, &plan).samples == tape.samples);
    }
}

#[test]
fn a_soft_tune_over_a_little_hum_is_kept_and_leaves_the_pitch_alone() {
    let tape = tune_over(A_B_C_B, |time| {
        0.003 * sine(120.0, time) + 0.001 * sine(240.0, time)
    });
    let plan = plan(&tape, SixtyHertz);
    Outcome::new(STEADY, &tape, &plan).check_steady();
    check_at_most(0.016, low_sound(&restored(&tape, &plan), 0));
}

#[test]
fn a_soft_tune_in_one_channel_is_kept_while_the_others_hum_is_followed() {
    let mut tune = soft_tune(AROUND_G);
    let tape = in_16_bits(stereo(120, |played, noise| {
        [
            side(played, noise),
            note(played) + tune(played) + HISS * noise,
        ]
    }));
    let plan = plan(&tape, FiftyHertz);
    let outcome = Outcome::new(STEADY, &tape, &plan);
    outcome.check_steady();
    check_at_most(outcome.flagged_seconds(), 1.0);
    let output = restored(&tape, &plan);
    check_at_most(low_sound(&output, 0), 0.001);
    check_at_most(0.016, low_sound(&output, 1));
}

#[test]
fn strong_clear_hum_is_followed_through_flutter() {
    let deck: Deck = |played| WAVERING(played) + wow(12.0, 0.003, played);
    for (gain, hiss, max_low_sound) in [(3.0, 0.0003, 0.001), (8.0, HISS, 0.0015)] {
        let tape = in_16_bits(mono(120, |played, noise| {
            note(deck(played)) + gain * hum(deck(played)) + hiss * noise
        }));
        let plan = plan(&tape, FiftyHertz);
        let outcome = Outcome::new(deck, &tape, &plan);
        outcome.check_in_tune();
        check_at_most(outcome.flagged_percent(), 2.0);
        check_at_most(low_sound(&restored(&tape, &plan), 0), max_low_sound);
    }
}

/// A wavering side from a player of this strength, with only hiss in some of its seconds.
fn with_pause(strength: f64, seconds: Range<usize>, hiss: f64) -> Recording {
    in_16_bits(mono(120, |played, noise| {
        if seconds.contains(&(played as usize)) {
            hiss * noise
        } else {
            side(WAVERING(played), noise) + player(strength, 50.0, played)
        }
    }))
}

/// The frames of the transfer in a pause, apart from 0.25 s at each end.
fn middle_of(seconds: Range<usize>) -> Range<usize> {
    seconds.start * RATE + RATE / 4..seconds.end * RATE - RATE / 4
}

/// The RMS of what's read from these frames of the transfer, in an output that begins at `start`.
fn rms_from(frames: Range<usize>, output: &Recording, start: usize, plan: &Plan) -> f64 {
    let samples_up_to = |end| plan.part_samples(start, end).unwrap();
    rms(&output.samples[samples_up_to(frames.start)..samples_up_to(frames.end)])
}

#[test]
fn no_hum_is_put_into_a_silent_lead_in_or_pause() {
    for (strength, seconds) in [(0.006, 0..3), (0.009, 60..61), (0.009, 60..63)] {
        let tape = with_pause(strength, seconds.clone(), 0.0);
        let plan = plan_with_player(&tape, FiftyHertz);
        let output = restored(&tape, &plan);
        check_at_most(rms_from(middle_of(seconds), &output, 0, &plan), 0.0005);
        let outcome = Outcome::new(WAVERING, &tape, &plan);
        outcome.check_in_tune();
        check_at_most(outcome.flagged_seconds(), 12.0);
    }
}

#[test]
fn no_hum_is_put_into_a_pause_in_a_part() {
    let tape = with_pause(0.009, 60..63, 0.0);
    let plan = plan_with_player(&tape, FiftyHertz);
    let (part, _) = restore_part(&tape, &plan, 440_000..560_000).unwrap();
    check_at_most(rms_from(middle_of(60..63), &part, 440_000, &plan), 0.0005);
}

#[test]
fn a_pause_that_holds_hiss_gets_no_hum_and_is_flagged() {
    let tape = with_pause(0.009, 60..63, HISS);
    let plan = plan_with_player(&tape, FiftyHertz);
    let output = restored(&tape, &plan);
    check_at_most(rms_from(middle_of(60..63), &output, 0, &plan), 0.0012);
    let outcome = Outcome::new(WAVERING, &tape, &plan);
    outcome.check_in_tune();
    check_at_most(outcome.flagged_seconds(), 12.0);
    assert!(outcome.flags(middle_of(60..63)));
}

fn fade_at_ends(played: f64) -> f64 {
    (f64::min(played, 120.0 - played) / 5.0).min(1.0)
}

fn fade_between_songs(played: f64) -> f64 {
    (((played - 60.0).abs() - 1.0) / 3.0).clamp(0.0, 1.0)
}

/// A wavering side from a player with this mains, with a gain on the whole transfer.
fn faded(gain: fn(f64) -> f64, players_hertz: f64) -> Recording {
    in_16_bits(mono(120, |played, noise| {
        (side(WAVERING(played), noise) + player(0.006, players_hertz, played)) * gain(played)
    }))
}

#[test]
fn a_faded_side_is_in_tune_or_flagged() {
    for gain in [fade_at_ends, fade_between_songs] {
        let tape = faded(gain, 50.0);
        let outcome = Outcome::new(WAVERING, &tape, &plan_with_player(&tape, FiftyHertz));
        outcome.check_in_tune();
        check_at_most(outcome.flagged_seconds(), 18.0);
    }
}

#[test]
fn a_faded_side_is_in_tune_and_loses_the_hum_of_a_player_on_the_other_mains() {
    let tape = faded(fade_between_songs, 60.0);
    let plan = plan_with_player(&tape, SixtyHertz);
    let outcome = Outcome::new(WAVERING, &tape, &plan);
    outcome.check_in_tune();
    check_at_most(outcome.flagged_seconds(), 6.0);
    check_at_most(low_sound(&restored(&tape, &plan), 0), 0.001);
}

#[test]
fn a_part_that_starts_in_a_fade_is_that_stretch_of_the_whole() {
    let tape = faded(fade_between_songs, 60.0);
    let plan = plan_with_player(&tape, SixtyHertz);
    let (part, _) = restore_part(&tape, &plan, 496_000..560_000).unwrap();
    assert!(part.samples.len().abs_diff(65_280) <= 80);
    let whole = restored(&tape, &plan).samples;
    let stretch = &whole[plan.part_samples(0, 496_000).unwrap()..][..part.samples.len()];
    for (found, wanted) in part.samples.iter().zip(stretch) {
        check_at_most(f64::from(found - wanted).abs(), 5e-6);
    }
}

#[test]
fn a_side_whose_player_swells_is_in_tune_or_flagged() {
    let deck: Deck = |played| WAVERING(played) + wow(3.9, 0.003, played);
    let tape = in_16_bits(mono(120, |played, noise| {
        side(deck(played), noise) + player(0.009, 50.0, played) * (1.0 + 0.2 * sine(0.1, played))
    }));
    let outcome = Outcome::new(deck, &tape, &plan_with_player(&tape, FiftyHertz));
    outcome.check_in_tune();
    check_at_most(outcome.flagged_percent(), 15.0);
}

#[test]
fn a_crossfaded_join_leaves_a_steady_tape_steady() {
    for seconds in [0.1, 0.3] {
        let tape = in_16_bits(mono(120, |played, noise| {
            let way = ((played - 60.0) / seconds).clamp(0.0, 1.0);
            note(played) + (1.0 - way) * hum(played) + way * hum(played + 0.003) + HISS * noise
        }));
        let outcome = Outcome::new(STEADY, &tape, &plan(&tape, FiftyHertz));
        outcome.check_steady();
        check_at_most(outcome.flagged_percent(), 100.0 * 2.0 / 120.0);
    }
}

#[test]
fn a_crossfade_in_stereo_at_sixty_hertz_is_flagged_and_the_rest_is_in_tune() {
    let tape = in_16_bits(stereo(120, |played, noise| {
        let (time, way) = (WAVERING(played), ((played - 60.0) / 0.3).clamp(0.0, 1.0));
        let hums = (1.0 - way) * hum(1.2 * time) + way * hum(1.2 * (time + 0.006));
        let left = note(time) + hums + HISS * noise;
        [left, left / 2.0]
    }));
    let outcome = Outcome::new(WAVERING, &tape, &plan(&tape, SixtyHertz));
    outcome.check_in_tune();
    assert!(outcome.flags(480_000..482_400));
    check_at_most(outcome.flagged_seconds(), 2.0);
}
