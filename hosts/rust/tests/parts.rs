//! Saving one part of a side.

mod common;

use common::{judge::*, program::*, tape::*};
use std::{f64::consts::TAU, ops::Range};
use stet_steadytape::{
    stet::Error::Failed, BadPart, Mains::*, Plan, PlanRestorePartFailure, Problem, WeakStretch,
};
use transfer::{restore, restore_part, wav, Recording};

const WINDOW: usize = window(RATE);
const MIDDLE_MINUTE: Range<usize> = 240_000..720_000;

/// A wavering side, with a whistle of one second that shows where a part was cut from.
fn whistled_side(played: f64, noise: f64) -> f64 {
    let time = WAVERING(played);
    let level = if (51.0..52.0).contains(&time) {
        0.2
    } else {
        0.0
    };
    side(time, noise) + level * sine(2000.0, time)
}

fn planned(sound: impl FnMut(f64, f64) -> f64) -> (Recording, Plan) {
    let tape = mono(120, sound);
    let plan = plan(&tape, FiftyHertz);
    (tape, plan)
}

/// The amplitude of a tone over the 10 ms around a frame, and its phase in turns.
fn tone_at(samples: &[f32], frame: usize, hertz: f64) -> (f64, f64) {
    let along = |wave: fn(f64) -> f64| -> f64 {
        let term = |at: usize| {
            let taper = 1.0 + (TAU * (at as f64 - frame as f64) / WINDOW as f64).cos();
            taper * f64::from(samples[at]) * wave(TAU * hertz * at as f64 / RATE as f64)
        };
        (frame - WINDOW / 2..frame + WINDOW / 2).map(term).sum()
    };
    let (re, im) = (along(f64::cos), -along(f64::sin));
    (2.0 * re.hypot(im) / WINDOW as f64, im.atan2(re) / TAU)
}

#[test]
fn a_part_comes_out_steady_and_without_its_hum() {
    let (tape, plan) = planned(whistled_side);
    let (part, weak) = restore_part(&tape, &plan, MIDDLE_MINUTE).unwrap();
    check_at_most(low_sound(&part, 0), 0.001);
    let samples = part.samples;
    assert!(samples.len().abs_diff(489_600) <= 16);
    let flagged: usize = weak.iter().map(|it| it.output_end - it.output_start).sum();
    assert!(100 * flagged <= samples.len());

    let frames = (WINDOW / 2..samples.len() - 3 * WINDOW / 2).step_by(4);
    let is_whistled = |frame: &usize| tone_at(&samples, *frame, 2000.0).0 > 0.1;
    let whistled: Vec<usize> = frames.clone().filter(is_whistled).collect();
    let seconds = |frame: usize| frame as f64 / RATE as f64;
    check_at_most((seconds(whistled[0]) - 20.4).abs(), 0.005);
    check_at_most((seconds(whistled[whistled.len() - 1]) - 21.4).abs(), 0.005);

    // This hears the note itself, where the other tests trust the map.
    for start in frames.filter(|&start| is_followed(start, &weak, RATE)) {
        let gain = tone_at(&samples, start + WINDOW, NOTE_HERTZ).1
            - tone_at(&samples, start, NOTE_HERTZ).1;
        let hertz_off = (gain - gain.round()) / seconds(WINDOW);
        check_at_most(hertz_off.abs(), 0.005 * NOTE_HERTZ);
    }
}

#[test]
fn parts_that_meet_end_to_end_add_up_to_the_whole() {
    let (tape, plan) = planned(whistled_side);
    let (whole, weak) = restore(&tape, &plan).unwrap();
    let part = |frames| {
        let (restored, weak) = restore_part(&tape, &plan, frames).unwrap();
        (restored.samples, weak)
    };

    // Threads that share the plan restore the three parts at once.
    let joined = std::thread::scope(|scope| {
        [0..320_001, 320_001..700_000, 700_000..960_000]
            .map(|frames| scope.spawn(|| part(frames).0))
            .map(|thread| thread.join().unwrap())
            .concat()
    });
    assert_eq!(joined.len(), whole.samples.len());
    for (found, wanted) in joined.iter().zip(&whole.samples) {
        check_at_most(f64::from(found - wanted).abs(), 1e-6);
    }

    assert!(part(0..960_000) == (whole.samples, weak));
    assert_eq!(part(480_000..480_000), (vec![], vec![]));
}

#[test]
fn a_flagged_stretch_is_cut_at_the_parts_start() {
    let (_, plan) = planned(|played, noise| {
        let time = WAVERING(played);
        let gain = if (51.0..61.2).contains(&time) {
            0.0
        } else {
            1.0
        };
        note(time) + gain * hum(time) + HISS * noise
    });
    let first = &plan.part_weak_stretches(440_000, 800_000).unwrap()[0];
    assert_eq!((first.input_start, first.output_start), (440_000, 0));
    assert!((480_000..=484_000).contains(&first.input_end));
}

#[test]
fn a_part_loses_a_named_players_hum_too() {
    let tape = stereo(120, |played, noise| {
        let sound = whistled_side(played, noise);
        [sound + player(0.01, 50.0, played), sound]
    });
    let plan = plan_with_player(&tape, FiftyHertz);
    let (part, _) = restore_part(&tape, &plan, MIDDLE_MINUTE).unwrap();
    assert!(part.samples.len().abs_diff(2 * 489_600) <= 2 * 16);
    for channel in 0..2 {
        check_at_most(low_sound(&part, channel), 0.001);
    }
    check_at_most((plan.player_hum_level().unwrap() / 0.0062 - 1.0).abs(), 0.2);
}

#[test]
fn a_part_of_a_side_with_no_hum_is_flagged_whole_and_unchanged() {
    let (tape, plan) = planned(|played, noise| note(WAVERING(played)) + HISS * noise);
    let (part, weak) = restore_part(&tape, &plan, MIDDLE_MINUTE).unwrap();
    assert!(part.samples == tape.samples[MIDDLE_MINUTE]);
    let whole = WeakStretch {
        input_start: 240_000,
        input_end: 720_000,
        output_start: 0,
        output_end: 480_000,
    };
    assert_eq!(weak, [whole]);
}

/// README.md gives this as a limit. Steadying takes the clipped second beyond 1, which raises the
/// whole's full scale, and so how loud its hum may be. The part doesn't hear that second.
#[test]
fn a_part_keeps_a_loud_harmonic_that_the_whole_loses_if_the_side_clips_elsewhere() {
    let tape = in_16_bits(mono(120, |played, noise| {
        let time = WAVERING(played);
        let blast = if (5.0..6.0).contains(&played) {
            1.5
        } else {
            0.0
        };
        side(time, noise) + 0.03 * sine(50.0, time) + blast * sine(880.0, time)
    }));
    let plan = plan(&tape, FiftyHertz);
    let whole = restored(&tape, &plan).samples;
    check_at_most(amplitude_at(50.0, &whole[70 * RATE..80 * RATE]), 0.0001);
    let (part, _) = restore_part(&tape, &plan, 480_000..720_000).unwrap();
    let kept = amplitude_at(50.0, &part.samples[10 * RATE..20 * RATE]);
    check_at_most((kept - 0.033).abs(), 0.001);
}

#[test]
fn a_part_that_runs_backward_or_past_the_end_is_refused() {
    let (tape, plan) = planned(whistled_side);
    let mut output = vec![7.0; plan.output_samples().unwrap()];
    for (start, end, why) in [
        (500_000, 400_000, BadPart::EndsBeforeStart),
        (0, 960_001, BadPart::EndsPastInput { frames: 960_000 }),
    ] {
        assert!(matches!(plan.part_samples(start, end), Err(Failed(it)) if it == why));
        assert!(matches!(plan.part_weak_stretches(start, end), Err(Failed(it)) if it == why));
        assert!(matches!(
            plan.restore_part(&tape.samples, start, end, &mut output),
            Err(Failed(PlanRestorePartFailure::BadPart(it))) if it == why
        ));
    }
    assert!(output.iter().all(|&sample| sample == 7.0));
}

#[test]
fn the_transfer_program_saves_a_part_or_says_why_it_cant() {
    let folder = folder_with_tape("part", &wav::encode(&mono(120, whistled_side)).unwrap());

    // Returns how it ended, and the number of samples in any file that was saved.
    let run = |options: &str| {
        let ran = transfer(&folder, &format!("{options} tape.wav out.wav"));
        (ran, take_output(&folder).map(|saved| saved.samples.len()))
    };

    for (options, samples) in [
        ("--part 30 90 50", 489_600),
        ("--part 30.0 90 --player 60 50", 489_600),
        ("--player 60 --part 30 90 50", 489_600),
        ("--part 90 500 50", 244_800),
        ("--part 90 99999999999999999999999999 50", 244_800),
    ] {
        let (ran, saved) = run(options);
        assert_eq!(ran.code, 0, "{options}");
        assert!(saved.unwrap().abs_diff(samples) <= 16, "{options}");
    }
    for empty in ["--part 30 30.0 50", "--part 120 130 50"] {
        let report = "wrote 0 samples to out.wav\n";
        assert_eq!(run(empty), (Ran::success(report), Some(0)), "{empty}");
    }

    let complaint = "transfer: the part starts past the end of the recording\n";
    assert_eq!(run("--part 121 130 50"), (Ran::failure(1, complaint), None));

    for options in [
        "--part 90 30 50",
        "--part -1 30 50",
        "--part 1:30 100 50",
        "--part 130 121 50",
        "--part 30.00002 30.00001 50",
        "--part 30 50",
        "--part 50",
        "--part 30 --player 60 50",
        "--part 30 90 --part 30 90 50",
        "--player 60 --part 30 90 --player 60 50",
        "50 --part 30 90",
    ] {
        assert_eq!(run(options), (Ran::usage(), None), "{options}");
    }
}

/// This stops compiling if `Problem` gains a case, as a caller's own match would.
const _: fn(Problem) = |problem| match problem {
    Problem::HalfFrame
    | Problem::BadSample(_)
    | Problem::WrongInputSize { .. }
    | Problem::WrongOutputSize { .. } => {}
};
