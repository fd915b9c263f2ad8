//! Steadies a WAV file, and lists the stretches where the hum was too weak to follow.

use std::{env, error::Error, fs, io, io::Write, process::ExitCode};
use stet_steadytape::Mains;
use transfer::{steady, wav};

fn main() -> ExitCode {
    let arguments: Vec<String> = env::args().skip(1).collect();
    let (mains, from, to) = match &arguments[..] {
        [hertz, from, to] if hertz == "50" => (Mains::FiftyHertz, from, to),
        [hertz, from, to] if hertz == "60" => (Mains::SixtyHertz, from, to),
        _ => {
            eprintln!("usage: transfer 50|60 INPUT.wav OUTPUT.wav");
            return ExitCode::from(2);
        }
    };
    match run(mains, from, to) {
        Ok(()) => ExitCode::SUCCESS,
        Err(error) => {
            eprintln!("transfer: {error}");
            ExitCode::FAILURE
        }
    }
}

fn run(mains: Mains, from: &str, to: &str) -> Result<(), Box<dyn Error>> {
    let file = fs::read(from).map_err(|why| format!("can't read {from}: {why}"))?;
    let tape = wav::decode(&file).map_err(|why| format!("can't read {from}: {why}"))?;
    drop(file);
    let (steadied, weak_stretches) = steady(&tape, mains)?;

    let bytes = wav::encode(&steadied).map_err(|why| format!("can't write {to}: {why}"))?;
    save_new(to, &bytes).map_err(|why| format!("can't write {to}: {why}"))?;

    println!("wrote {} samples to {to}", steadied.samples.len());
    let seconds = |frame: usize| frame as f64 / f64::from(tape.format.sample_rate);
    for stretch in weak_stretches {
        let (start, end) = (seconds(stretch.output_start), seconds(stretch.output_end));
        println!("hum too weak to follow from {start:.2} s to {end:.2} s");
    }
    Ok(())
}

/// A transfer may be the only copy, so no file is ever replaced, and a failed write leaves none.
fn save_new(path: &str, bytes: &[u8]) -> io::Result<()> {
    let mut file = fs::File::create_new(path)?;
    let saved = file.write_all(bytes).and_then(|()| file.sync_all());
    drop(file);
    // The write's own error is the one to report.
    saved.inspect_err(|_| _ = fs::remove_file(path))
}
