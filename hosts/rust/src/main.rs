//! Steadies a WAV file, and lists the stretches where the hum was too weak to follow.

use std::{env, error::Error, ffi::OsString, fs, io, io::Write, path::Path, process::ExitCode};
use stet_steadytape::{Mains, Plan, WeakStretch};
use transfer::{restore, wav, Recording};

struct Job<'a> {
    player: Option<Mains>,
    mains: Mains,
    input: &'a Path,
    output: &'a Path,
}

fn parse(arguments: &[OsString]) -> Option<Job<'_>> {
    let (player, rest) = match arguments {
        [flag, hertz, rest @ ..] if flag == "--player" => (Some(parse_mains(hertz)?), rest),
        _ => (None, arguments),
    };
    let [hertz, input, output] = rest else {
        return None;
    };
    Some(Job {
        player,
        mains: parse_mains(hertz)?,
        input: Path::new(input),
        output: Path::new(output),
    })
}

fn parse_mains(hertz: &OsString) -> Option<Mains> {
    match hertz.to_str()? {
        "50" => Some(Mains::FiftyHertz),
        "60" => Some(Mains::SixtyHertz),
        _ => None,
    }
}

fn main() -> ExitCode {
    let arguments: Vec<_> = env::args_os().skip(1).collect();
    let Some(job) = parse(&arguments) else {
        eprintln!("usage: transfer [--player 50|60] 50|60 INPUT.wav OUTPUT.wav");
        return ExitCode::from(2);
    };
    match run(job) {
        Ok(()) => ExitCode::SUCCESS,
        Err(error) => {
            eprintln!("transfer: {error}");
            ExitCode::FAILURE
        }
    }
}

fn run(job: Job) -> Result<(), Box<dyn Error>> {
    let (input, output) = (job.input, job.output);
    let (from, to) = (input.display(), output.display());
    let file = fs::read(input).map_err(|why| format!("can't read {from}: {why}"))?;
    let tape = wav::decode(&file).map_err(|why| format!("can't read {from}: {why}"))?;
    drop(file);
    let plan = match job.player {
        Some(player) => Plan::with_player(&tape.samples, &tape.format, job.mains, player)?,
        None => Plan::new(&tape.samples, &tape.format, job.mains)?,
    };
    let players_level = job.player.map(|_| plan.player_hum_level()).transpose()?;
    let (steadied, weak_stretches) = restore(&tape, &plan)?;
    drop(plan);

    let bytes = wav::encode(&steadied).map_err(|why| format!("can't write {to}: {why}"))?;
    save_new(output, &bytes).map_err(|why| format!("can't write {to}: {why}"))?;
    report(output, &steadied, &weak_stretches, players_level)
        .map_err(|why| format!("wrote {to}, but can't print the report: {why}"))?;
    Ok(())
}

fn report(
    path: &Path,
    steadied: &Recording,
    weak_stretches: &[WeakStretch],
    players_level: Option<f64>,
) -> io::Result<()> {
    let mut out = io::stdout().lock();
    let count = steadied.samples.len();
    writeln!(out, "wrote {count} samples to {}", path.display())?;
    let seconds = |frame: usize| frame as f64 / f64::from(steadied.format.sample_rate);
    for stretch in weak_stretches {
        let (from, to) = (seconds(stretch.output_start), seconds(stretch.output_end));
        writeln!(out, "hum too weak to follow from {from:.2} s to {to:.2} s")?;
    }
    match players_level {
        None => Ok(()),
        Some(0.0) => writeln!(out, "found no hum from the player"),
        Some(level) => {
            let decibels = -20.0 * level.log10();
            writeln!(
                out,
                "the player's hum was {decibels:.1} dB below full scale"
            )
        }
    }
}

/// A transfer may be the only copy, so no file is ever replaced, and a failed write leaves none.
fn save_new(path: &Path, bytes: &[u8]) -> io::Result<()> {
    let mut file = fs::File::create_new(path)?;
    let saved = file.write_all(bytes).and_then(|()| file.sync_all());
    drop(file);
    // The write's own error is the one to report.
    saved.inspect_err(|_| _ = fs::remove_file(path))
}
