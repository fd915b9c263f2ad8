//! Writes half a minute of a made-up, badly wavering cassette with 50 Hz hum.

use std::{env, error::Error, fs, io::Write};
use transfer::{demo, wav};

fn main() -> Result<(), Box<dyn Error>> {
    let path = env::args_os()
        .nth(1)
        .ok_or("usage: make_cassette OUTPUT.wav")?;
    fs::File::create_new(path)?.write_all(&wav::encode(&demo::cassette(30, 50.0))?)?;
    Ok(())
}
