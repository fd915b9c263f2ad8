//! The library, as a Rust program sees it.

mod common;

use common::{judge::restored, tape::plan};
use stet_steadytape::{stet, Channels, Format, Mains, Plan, Problem, UNITS_PER_FRAME};
use transfer::{demo, restore, restore_part};

const RATE: usize = demo::SAMPLE_RATE as usize;

/// The pitch of the left channel over a tenth of a second, from the times at which it crosses 0.
fn pitch(stereo: &[f32], from_second: f64) -> f64 {
    let first = (from_second * RATE as f64) as usize;
    let left = |frame: usize| {
        (0..20)
            .map(|n| f64::from(stereo[2 * (frame + n)]))
            .sum::<f64>()
    };
    let crossings: Vec<f64> = (first..first + RATE / 10)
        .filter(|&frame| left(frame) < 0.0 && left(frame + 1) >= 0.0)
        .map(|frame| frame as f64 + left(frame) / (left(frame) - left(frame + 1)))
        .collect();
    ((crossings.len() - 1) * RATE) as f64 / (crossings[crossings.len() - 1] - crossings[0])
}

fn cents_off(pitch: f64, wanted: f64) -> f64 {
    (1200.0 * (pitch / wanted).log2()).abs()
}

#[test]
fn the_song_comes_back_in_tune_at_either_mains_frequency() {
    for (mains, hertz) in [(Mains::FiftyHertz, 50.0), (Mains::SixtyHertz, 60.0)] {
        let tape = demo::cassette(10, hertz);
        let (steadied, weak) = restore(&tape, &plan(&tape, mains)).unwrap();
        assert!(cents_off(pitch(&tape.samples, 3.5), 440.0) > 50.0);
        // These are the seconds in which the song has an A.
        for second in [1.0, 3.0, 4.0, 6.0] {
            for tenth in 2..8 {
                let pitch = pitch(&steadied.samples, second + f64::from(tenth) / 10.0);
                assert!(cents_off(pitch, 440.0) < 3.0, "{pitch} Hz at {second} s");
            }
        }
        let weak_frames: usize = weak.iter().map(|it| it.input_end - it.input_start).sum();
        assert!(weak_frames < RATE / 5);
    }
}

#[test]
fn a_whole_side_of_the_longest_cassette_stays_in_tune_to_its_end() {
    // These 100 seconds hold whole notes and whole cycles, so their copies join without a seam.
    let mut tape = demo::cassette(100, 50.0);
    tape.samples = tape.samples.repeat(36);
    let plan = plan(&tape, Mains::FiftyHertz);
    let (steadied, weak) = restore(&tape, &plan).unwrap();
    let seconds = steadied.samples.len() as f64 / (2 * RATE) as f64;
    assert!((seconds - 36.0 * 103.0).abs() < 0.02, "{seconds} s");
    assert_eq!(weak.len(), 2, "only the two ends should be flagged");
    for copy in 0..36 {
        let pitch = pitch(&steadied.samples, f64::from(copy) * 103.0 + 3.5);
        assert!(cents_off(pitch, 440.0) < 3.0, "{pitch} Hz in copy {copy}");
    }

    // Its last minute is the same when that's saved alone, but for rounding. By then the whole's
    // running sum of the hum's phase is off by 3e-5 of a turn, which leaves up to 4.2e-6.
    let (minute, _) = restore_part(&tape, &plan, 3540 * RATE..3600 * RATE).unwrap();
    let ending = &steadied.samples[plan.part_samples(0, 3540 * RATE).unwrap()..];
    assert_eq!(minute.samples.len(), ending.len());
    assert!(ending
        .iter()
        .zip(minute.samples)
        .all(|(a, b)| (a - b).abs() < 4.2e-6));
}

#[test]
fn the_map_moves_forward_and_every_announced_sample_is_written() {
    let tape = demo::cassette(3, 50.0);
    let plan = plan(&tape, Mains::FiftyHertz);
    let frames = plan.output_frames().unwrap();
    let positions: Vec<i64> = (0..frames)
        .map(|at| plan.tape_position(at).unwrap())
        .collect();
    assert!(positions.windows(2).all(|pair| pair[0] < pair[1]));
    assert!(positions[frames - 1] / UNITS_PER_FRAME < 3 * RATE as i64);

    let mut output = vec![f32::NAN; plan.output_samples().unwrap()];
    plan.restore(&tape.samples, &mut output).unwrap();
    assert_eq!(output.len(), 2 * frames);
    assert!(output.iter().all(|sample| sample.is_finite()));
}

#[test]
fn with_the_wrong_mains_the_tape_is_flagged_and_unchanged() {
    let tape = demo::cassette(5, 60.0);
    let (steadied, weak) = restore(&tape, &plan(&tape, Mains::FiftyHertz)).unwrap();
    assert!(steadied.samples == tape.samples);
    assert_eq!(weak.len(), 1);
    assert_eq!((weak[0].input_start, weak[0].input_end), (0, 5 * RATE));
}

#[test]
fn threads_that_share_a_plan_get_the_same_output() {
    let tape = demo::cassette(3, 50.0);
    let expected = restored(&tape, &plan(&tape, Mains::FiftyHertz));
    let plan = plan(&tape, Mains::FiftyHertz);
    std::thread::scope(|scope| {
        for _ in 0..4 {
            scope.spawn(|| {
                let mut output = vec![0.0; plan.output_samples().unwrap()];
                plan.restore(&tape.samples, &mut output).unwrap();
                assert!(output == expected.samples);
            });
        }
    });
}

#[test]
fn a_callers_mistakes_come_back_as_errors() {
    let mono = |sample_rate| Format {
        sample_rate,
        channels: Channels::Mono,
    };
    let plan = Plan::new(&[0.5; 4], &mono(8000), Mains::FiftyHertz).unwrap();
    assert!(matches!(
        plan.restore(&[0.5; 4], &mut [0.0; 5]),
        Err(stet::Error::Failed(Problem::WrongOutputSize {
            expected: 4
        }))
    ));
    assert!(plan.tape_position(5).is_err());
    assert_eq!(plan.output_samples().unwrap(), 4);

    assert!(matches!(
        Plan::new(&[0.0, f32::NAN], &mono(8000), Mains::FiftyHertz),
        Err(stet::Error::Failed(Problem::BadSample(1)))
    ));
    assert!(matches!(
        Plan::new(&[], &mono(1999), Mains::FiftyHertz),
        Err(stet::Error::Call(_))
    ));
}
