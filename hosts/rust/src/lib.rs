//! The parts of a small transfer program, which keeps the files and calls steadytape for the rest.

pub mod demo;
pub mod seconds;
pub mod wav;

use std::{error::Error, ops::Range};
use stet_steadytape::{Format, Plan, WeakStretch};

/// `cargo test` runs the Rust example in README.md.
#[cfg(doctest)]
#[doc = include_str!("../../../README.md")]
struct Readme;

pub struct Recording {
    pub format: Format,
    pub samples: Vec<f32>,
}

/// Returns the steadied recording, and the stretches where the hum was too weak to follow. The plan
/// has to have been made from this recording.
pub fn restore(
    tape: &Recording,
    plan: &Plan,
) -> Result<(Recording, Vec<WeakStretch>), Box<dyn Error>> {
    let mut samples = vec![0.0; plan.output_samples()?];
    plan.restore(&tape.samples, &mut samples)?;
    let format = tape.format;
    Ok((Recording { format, samples }, plan.weak_stretches()?))
}

/// Does the same for just these frames of the recording.
pub fn restore_part(
    tape: &Recording,
    plan: &Plan,
    frames: Range<usize>,
) -> Result<(Recording, Vec<WeakStretch>), Box<dyn Error>> {
    let Range { start, end } = frames;
    let mut samples = vec![0.0; plan.part_samples(start, end)?];
    plan.restore_part(&tape.samples, start, end, &mut samples)?;
    let format = tape.format;
    Ok((
        Recording { format, samples },
        plan.part_weak_stretches(start, end)?,
    ))
}
