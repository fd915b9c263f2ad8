//! Steadies a WAV file, and lists the stretches where the hum was too weak to follow.

use std::{env, error::Error, fs, io, io::Write, path::Path, process::ExitCode};
use stet_steadytape::{Mains, WeakStretch};
use transfer::{steady, wav, Recording};

fn main() -> ExitCode {
    let arguments: Vec<_> = env::args_os().skip(1).collect();
    let (mains, from, to) = match &arguments[..] {
        [hertz, from, to] if hertz == "50" => (Mains::FiftyHertz, from, to),
        [hertz, from, to] if hertz == "60" => (Mains::SixtyHertz, from, to),
        _ => {
            eprintln!("usage: transfer 50|60 INPUT.wav OUTPUT.wav");
            return ExitCode::from(2);
        }
    };
    match run(mains, Path::new(from), Path::new(to)) {
        Ok(()) => ExitCode::SUCCESS,
        Err(error) => {
            eprintln!("transfer: {error}");
            ExitCode::FAILURE
        }
    }
}

fn run(mains: Mains, input: &Path, output: &Path) -> Result<(), Box<dyn Error>> {
    let (from, to) = (input.display(), output.display());
    let file = fs::read(input).map_err(|why| format!("can't read {from}: {why}"))?;
    let tape = wav::decode(&file).map_err(|why| format!("can't read {from}: {why}"))?;
    drop(file);
    let (steadied, weak_stretches) = steady(&tape, mains)?;

    let bytes = wav::encode(&steadied).map_err(|why| format!("can't write {to}: {why}"))?;
    save_new(output, &bytes).map_err(|why| format!("can't write {to}: {why}"))?;
    report(output, &steadied, &weak_stretches)
        .map_err(|why| format!("wrote {to}, but can't print the report: {why}"))?;
    Ok(())
}

fn report(path: &Path, steadied: &Recording, weak_stretches: &[WeakStretch]) -> io::Result<()> {
    let mut out = io::stdout().lock();
    let count = steadied.samples.len();
    writeln!(out, "wrote {count} samples to {}", path.display())?;
    let seconds = |frame: usize| frame as f64 / f64::from(steadied.format.sample_rate);
    for stretch in weak_stretches {
        let (from, to) = (seconds(stretch.output_start), seconds(stretch.output_end));
        writeln!(out, "hum too weak to follow from {from:.2} s to {to:.2} s")?;
    }
    Ok(())
}

/// A transfer may be the only copy, so no file is ever replaced, and a failed write leaves none.
fn save_new(path: &Path, bytes: &[u8]) -> io::Result<()> {
    let mut file = fs::File::create_new(path)?;
    let saved = file.write_all(bytes).and_then(|()| file.sync_all());
    drop(file);
    // The write's own error is the one to report.
    saved.inspect_err(|_| _ = fs::remove_file(path))
}
