//! Saving one part of a side, with the sides made sample for sample as they were asked for.

mod common;
mod side;

use common::program::{folder_with_tape, take_output, transfer, Ran};
use side::{check_at_most, hum_left, sine, Transfer, FADE, FAST, RATE, WINDOW};
use std::{f64::consts::TAU, ops::Range};
use stet_steadytape::{
    stet::Error::Failed, BadPart, Channels, Mains, Plan, PlanRestorePartFailure, Problem,
    WeakStretch,
};
use transfer::{restore, restore_part, wav, Recording};

const SIDE: Transfer = Transfer {
    song: |time| {
        if (51.0..52.0).contains(&time) {
            0.2 * sine(2000.0, time)
        } else {
            0.0
        }
    },
    strength: 0.0,
    ..FAST
};

const MIDDLE_MINUTE: Range<usize> = 240_000..720_000;

fn recording(side: Transfer) -> Recording {
    Recording {
        format: side.format(),
        samples: side.samples(),
    }
}

fn planned(side: Transfer) -> (Recording, Plan) {
    let tape = recording(side);
    let plan = Plan::new(&tape.samples, &tape.format, Mains::FiftyHertz).unwrap();
    (tape, plan)
}

/// The amplitude of a tone over the 10 ms around a frame, and its phase in turns.
fn tone_at(samples: &[f32], frame: usize, hertz: f64) -> (f64, f64) {
    let along = |wave: fn(f64) -> f64| -> f64 {
        let term = |at: usize| {
            let taper = 1.0 + (TAU * (at as f64 - frame as f64) / WINDOW as f64).cos();
            taper * f64::from(samples[at]) * wave(TAU * hertz * at as f64 / RATE as f64)
        };
        (frame - WINDOW / 2..frame + WINDOW / 2).map(term).sum()
    };
    let (re, im) = (along(f64::cos), -along(f64::sin));
    (2.0 * re.hypot(im) / WINDOW as f64, im.atan2(re) / TAU)
}

#[test]
fn a_part_comes_out_steady_and_without_its_hum() {
    let (tape, plan) = planned(SIDE);
    let (Recording { samples, .. }, weak) = restore_part(&tape, &plan, MIDDLE_MINUTE).unwrap();
    assert!(samples.len().abs_diff(489_600) <= 16);
    let flagged: usize = weak.iter().map(|it| it.output_end - it.output_start).sum();
    assert!(100 * flagged <= samples.len());
    check_at_most(hum_left(&samples, 1, 0, 0..0), 0.001);

    let frames = (WINDOW / 2..samples.len() - 3 * WINDOW / 2).step_by(4);
    let is_whistled = |frame: &usize| tone_at(&samples, *frame, 2000.0).0 > 0.1;
    let whistled: Vec<usize> = frames.clone().filter(is_whistled).collect();
    let seconds = |frame: usize| frame as f64 / RATE as f64;
    check_at_most((seconds(whistled[0]) - 20.4).abs(), 0.005);
    check_at_most((seconds(whistled[whistled.len() - 1]) - 21.4).abs(), 0.005);

    let is_followed = |start: &usize| {
        weak.iter()
            .all(|it| start + WINDOW + FADE <= it.output_start || it.output_end + FADE <= *start)
    };
    for start in frames.filter(is_followed) {
        let gain = tone_at(&samples, start + WINDOW, 880.0).1 - tone_at(&samples, start, 880.0).1;
        let hertz_off = (gain - gain.round()) / seconds(WINDOW);
        check_at_most(hertz_off.abs(), 0.005 * 880.0);
    }
}

#[test]
fn parts_that_meet_end_to_end_add_up_to_the_whole() {
    let (tape, plan) = planned(SIDE);
    let (whole, weak) = restore(&tape, &plan).unwrap();
    let part = |frames| {
        let (restored, weak) = restore_part(&tape, &plan, frames).unwrap();
        (restored.samples, weak)
    };

    // Threads that share the plan restore the three parts at once.
    let joined = std::thread::scope(|scope| {
        [0..320_001, 320_001..700_000, 700_000..960_000]
            .map(|frames| scope.spawn(|| part(frames).0))
            .map(|thread| thread.join().unwrap())
            .concat()
    });
    assert_eq!(joined.len(), whole.samples.len());
    for (found, wanted) in joined.iter().zip(&whole.samples) {
        check_at_most(f64::from(found - wanted).abs(), 1e-6);
    }

    assert!(part(0..960_000) == (whole.samples, weak));
    assert_eq!(part(480_000..480_000), (vec![], vec![]));
}

#[test]
fn a_flagged_stretch_is_cut_at_the_parts_start() {
    let (_, plan) = planned(Transfer {
        song: |_| 0.0,
        has_hum: |time| !(51.0..61.2).contains(&time),
        ..SIDE
    });
    let first = &plan.part_weak_stretches(440_000, 800_000).unwrap()[0];
    assert_eq!((first.input_start, first.output_start), (440_000, 0));
    assert!((480_000..=484_000).contains(&first.input_end));
}

#[test]
fn a_part_loses_a_named_players_hum_too() {
    let tape = recording(Transfer {
        channels: Channels::Stereo,
        strength: 0.01,
        ..SIDE
    });
    let mains = Mains::FiftyHertz;
    let plan = Plan::with_player(&tape.samples, &tape.format, mains, mains).unwrap();
    let (part, _) = restore_part(&tape, &plan, MIDDLE_MINUTE).unwrap();
    assert!(part.samples.len().abs_diff(2 * 489_600) <= 2 * 16);
    for channel in 0..2 {
        check_at_most(hum_left(&part.samples, 2, channel, 0..0), 0.001);
    }
    check_at_most((plan.player_hum_level().unwrap() / 0.0062 - 1.0).abs(), 0.2);
}

#[test]
fn a_part_of_a_side_with_no_hum_is_flagged_whole_and_unchanged() {
    let (tape, plan) = planned(Transfer {
        song: |_| 0.0,
        hum: &[],
        ..SIDE
    });
    let (part, weak) = restore_part(&tape, &plan, MIDDLE_MINUTE).unwrap();
    assert!(part.samples == tape.samples[MIDDLE_MINUTE]);
    let whole = WeakStretch {
        input_start: 240_000,
        input_end: 720_000,
        output_start: 0,
        output_end: 480_000,
    };
    assert_eq!(weak, [whole]);
}

#[test]
fn a_part_that_runs_backward_or_past_the_end_is_refused() {
    let (tape, plan) = planned(SIDE);
    let mut output = vec![7.0; plan.output_samples().unwrap()];
    for (start, end, why) in [
        (500_000, 400_000, BadPart::EndsBeforeStart),
        (0, 960_001, BadPart::EndsPastInput { frames: 960_000 }),
    ] {
        assert!(matches!(plan.part_samples(start, end), Err(Failed(it)) if it == why));
        assert!(matches!(plan.part_weak_stretches(start, end), Err(Failed(it)) if it == why));
        assert!(matches!(
            plan.restore_part(&tape.samples, start, end, &mut output),
            Err(Failed(PlanRestorePartFailure::BadPart(it))) if it == why
        ));
    }
    assert!(output.iter().all(|&sample| sample == 7.0));
}

#[test]
fn the_transfer_program_saves_a_part_or_says_why_it_cant() {
    let folder = folder_with_tape("part", &wav::encode(&recording(SIDE)).unwrap());

    // Returns how it ended, and the number of samples in any file that was saved.
    let run = |options: &str| {
        let ran = transfer(&folder, &format!("{options} tape.wav out.wav"));
        (ran, take_output(&folder).map(|saved| saved.samples.len()))
    };

    for (options, samples) in [
        ("--part 30 90 50", 489_600),
        ("--part 30.0 90 --player 60 50", 489_600),
        ("--player 60 --part 30 90 50", 489_600),
        ("--part 90 500 50", 244_800),
        ("--part 90 99999999999999999999999999 50", 244_800),
    ] {
        let (ran, saved) = run(options);
        assert_eq!(ran.code, 0, "{options}");
        assert!(saved.unwrap().abs_diff(samples) <= 16, "{options}");
    }
    for empty in ["--part 30 30.0 50", "--part 120 130 50"] {
        let report = "wrote 0 samples to out.wav\n";
        assert_eq!(run(empty), (Ran::success(report), Some(0)), "{empty}");
    }

    let complaint = "transfer: the part starts past the end of the recording\n";
    assert_eq!(run("--part 121 130 50"), (Ran::failure(1, complaint), None));

    for options in [
        "--part 90 30 50",
        "--part -1 30 50",
        "--part 1:30 100 50",
        "--part 130 121 50",
        "--part 30.00002 30.00001 50",
        "--part 30 50",
        "--part 50",
        "--part 30 --player 60 50",
        "--part 30 90 --part 30 90 50",
        "--player 60 --part 30 90 --player 60 50",
        "50 --part 30 90",
    ] {
        assert_eq!(run(options), (Ran::usage(), None), "{options}");
    }
}

/// This stops compiling if `Problem` gains a case, as a caller's own match would.
const _: fn(Problem) = |problem| match problem {
    Problem::HalfFrame
    | Problem::BadSample(_)
    | Problem::WrongInputSize { .. }
    | Problem::WrongOutputSize { .. } => {}
};
