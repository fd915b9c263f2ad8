//! Runs the built transfer program in a folder of its own.

use std::{
    fs,
    path::{Path, PathBuf},
    process::Command,
};
use transfer::{wav, Recording};

pub const TRANSFER: &str = env!("CARGO_BIN_EXE_transfer");

#[derive(Debug, PartialEq)]
pub struct Ran {
    pub code: i32,
    pub stdout: String,
    pub stderr: String,
}

impl Ran {
    pub fn success(report: &str) -> Ran {
        Ran {
            code: 0,
            stdout: report.into(),
            stderr: String::new(),
        }
    }

    pub fn failure(code: i32, complaint: &str) -> Ran {
        Ran {
            code,
            stdout: String::new(),
            stderr: complaint.into(),
        }
    }

    pub fn usage() -> Ran {
        Ran::failure(
            2,
            "usage: transfer [--player 50|60] [--part FROM TO] 50|60 INPUT.wav OUTPUT.wav\n",
        )
    }
}

/// Makes a folder that has nothing but the given bytes in tape.wav.
pub fn folder_with_tape(name: &str, tape: &[u8]) -> PathBuf {
    let folder = PathBuf::from(env!("CARGO_TARGET_TMPDIR")).join(name);
    if folder.exists() {
        fs::remove_dir_all(&folder).unwrap();
    }
    fs::create_dir_all(&folder).unwrap();
    fs::write(folder.join("tape.wav"), tape).unwrap();
    folder
}

/// The arguments have a space between each and the next.
pub fn transfer(folder: &Path, arguments: &str) -> Ran {
    run(folder, Command::new(TRANSFER).args(arguments.split(' ')))
}

pub fn run(folder: &Path, command: &mut Command) -> Ran {
    let ran = command.current_dir(folder).output().unwrap();
    Ran {
        code: ran.status.code().unwrap(),
        stdout: String::from_utf8(ran.stdout).unwrap(),
        stderr: String::from_utf8(ran.stderr).unwrap(),
    }
}

/// Returns what's in out.wav and removes it, so that the program can save there again.
pub fn take_output(folder: &Path) -> Option<Recording> {
    let path = folder.join("out.wav");
    path.exists().then(|| {
        let file = fs::read(&path).unwrap();
        fs::remove_file(&path).unwrap();
        wav::decode(&file).unwrap()
    })
}
