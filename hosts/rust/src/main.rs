//! Steadies a WAV file or part of one, and lists the stretches where the hum was too weak to follow.

use std::{
    env, error::Error, ffi::OsString, fs, io, io::Write, ops::Range, path::Path, process::ExitCode,
};
use stet_steadytape::{Channels, Mains, Plan, WeakStretch};
use transfer::{restore, restore_part, seconds::Seconds, wav, Recording};

struct Job<'a> {
    player: Option<Mains>,
    part: Option<Range<Seconds<'a>>>,
    mains: Mains,
    input: &'a Path,
    output: &'a Path,
}

fn parse(arguments: &[OsString]) -> Option<Job<'_>> {
    let (mut player, mut part, mut rest) = (None, None, arguments);
    loop {
        rest = match rest {
            [flag, hertz, rest @ ..] if flag == "--player" && player.is_none() => {
                player = Some(parse_mains(hertz)?);
                rest
            }
            [flag, from, to, rest @ ..] if flag == "--part" && part.is_none() => {
                part = Some(parse_part(from, to)?);
                rest
            }
            _ => break,
        };
    }
    let [hertz, input, output] = rest else {
        return None;
    };
    Some(Job {
        player,
        part,
        mains: parse_mains(hertz)?,
        input: Path::new(input),
        output: Path::new(output),
    })
}

fn parse_mains(hertz: &OsString) -> Option<Mains> {
    match hertz.to_str()? {
        "50" => Some(Mains::FiftyHertz),
        "60" => Some(Mains::SixtyHertz),
        _ => None,
    }
}

fn parse_part<'a>(from: &'a OsString, to: &'a OsString) -> Option<Range<Seconds<'a>>> {
    let (from, to) = (
        Seconds::parse(from.to_str()?)?,
        Seconds::parse(to.to_str()?)?,
    );
    (from <= to).then_some(from..to)
}

/// A part may run past the tape's end, and then stops there. It can't start past it.
fn frames_of(part: Range<Seconds>, tape: &Recording) -> Result<Range<usize>, &'static str> {
    let frames = match tape.format.channels {
        Channels::Mono => tape.samples.len(),
        Channels::Stereo => tape.samples.len() / 2,
    };
    let frame = |time: Seconds| time.frame(tape.format.sample_rate, frames);
    let start = frame(part.start).ok_or("the part starts past the end of the recording")?;
    Ok(start..frame(part.end).unwrap_or(frames))
}

fn main() -> ExitCode {
    let arguments: Vec<_> = env::args_os().skip(1).collect();
    let Some(job) = parse(&arguments) else {
        eprintln!("usage: transfer [--player 50|60] [--part FROM TO] 50|60 INPUT.wav OUTPUT.wav");
        return ExitCode::from(2);
    };
    match run(job) {
        Ok(()) => ExitCode::SUCCESS,
        Err(error) => {
            eprintln!("transfer: {error}");
            ExitCode::FAILURE
        }
    }
}

fn run(job: Job) -> Result<(), Box<dyn Error>> {
    let (input, output) = (job.input, job.output);
    let (from, to) = (input.display(), output.display());
    let file = fs::read(input).map_err(|why| format!("can't read {from}: {why}"))?;
    let tape = wav::decode(&file).map_err(|why| format!("can't read {from}: {why}"))?;
    drop(file);
    let part = job.part.map(|part| frames_of(part, &tape)).transpose()?;
    let plan = match job.player {
        Some(player) => Plan::with_player(&tape.samples, &tape.format, job.mains, player)?,
        None => Plan::new(&tape.samples, &tape.format, job.mains)?,
    };
    let players_level = job.player.map(|_| plan.player_hum_level()).transpose()?;
    let (steadied, weak_stretches) = match part {
        Some(frames) => restore_part(&tape, &plan, frames)?,
        None => restore(&tape, &plan)?,
    };
    drop(plan);

    let bytes = wav::encode(&steadied).map_err(|why| format!("can't write {to}: {why}"))?;
    save_new(output, &bytes).map_err(|why| format!("can't write {to}: {why}"))?;
    report(output, &steadied, &weak_stretches, players_level)
        .map_err(|why| format!("wrote {to}, but can't print the report: {why}"))?;
    Ok(())
}

fn report(
    path: &Path,
    steadied: &Recording,
    weak_stretches: &[WeakStretch],
    players_level: Option<f64>,
) -> io::Result<()> {
    let mut out = io::stdout().lock();
    let count = steadied.samples.len();
    writeln!(out, "wrote {count} samples to {}", path.display())?;
    let seconds = |frame: usize| frame as f64 / f64::from(steadied.format.sample_rate);
    for stretch in weak_stretches {
        let (from, to) = (seconds(stretch.output_start), seconds(stretch.output_end));
        writeln!(out, "hum too weak to follow from {from:.2} s to {to:.2} s")?;
    }
    match players_level {
        None => Ok(()),
        Some(0.0) => writeln!(out, "found no hum from the player"),
        Some(level) => {
            let decibels = -20.0 * level.log10();
            writeln!(
                out,
                "the player's hum was {decibels:.1} dB below full scale"
            )
        }
    }
}

/// A transfer may be the only copy, so no file is ever replaced, and a failed write leaves none.
fn save_new(path: &Path, bytes: &[u8]) -> io::Result<()> {
    let mut file = fs::File::create_new(path)?;
    let saved = file.write_all(bytes).and_then(|()| file.sync_all());
    drop(file);
    // The write's own error is the one to report.
    saved.inspect_err(|_| _ = fs::remove_file(path))
}
