//! The built transfer program, run on real files.

mod common;

use common::{program::*, tape::mono};
use std::{fs, path::Path, process::Command};
use transfer::{demo, wav};

fn tape() -> Vec<u8> {
    wav::encode(&demo::cassette(5, 60.0)).unwrap()
}

#[test]
fn a_tape_is_saved_at_its_true_length() {
    let folder = folder_with_tape("steadied", &tape());
    let ran = transfer(&folder, "60 tape.wav out.wav");
    let saved = take_output(&folder).unwrap();
    assert_eq!(ran.code, 0);
    assert!(ran
        .stdout
        .starts_with(&format!("wrote {} samples", saved.samples.len())));
    let seconds = saved.samples.len() as f64 / f64::from(2 * demo::SAMPLE_RATE);
    assert!((seconds - demo::recorded_time(5.0)).abs() < 0.005);
}

#[test]
fn a_tape_that_cant_be_followed_is_reported_and_copied_exactly() {
    let folder = folder_with_tape("copied", &tape());
    let report = "wrote 441000 samples to out.wav\nhum too weak to follow from 0.00 s to 5.00 s\n";
    assert_eq!(
        transfer(&folder, "50 tape.wav out.wav"),
        Ran::success(report)
    );
    assert!(fs::read(folder.join("out.wav")).unwrap() == tape());
}

#[test]
fn a_named_player_that_doesnt_hum_is_reported_and_changes_nothing() {
    let folder = folder_with_tape("silent_player", &tape());
    let plain = transfer(&folder, "60 tape.wav plain.wav").stdout;
    let report = plain.replace("plain.wav", "out.wav") + "found no hum from the player\n";
    assert_eq!(
        transfer(&folder, "--player 50 60 tape.wav out.wav"),
        Ran::success(&report)
    );
    let saved = |name| fs::read(folder.join(name)).unwrap();
    assert!(saved("out.wav") == saved("plain.wav"));
}

#[test]
fn a_player_with_no_mains_or_an_unknown_one_is_refused() {
    let folder = folder_with_tape("unknown_player", &tape());
    for arguments in [
        "--player 55 50 tape.wav out.wav",
        "--player 50 tape.wav out.wav",
        "--player tape.wav out.wav",
        "--player",
        "50 --player 50 tape.wav out.wav",
    ] {
        assert_eq!(transfer(&folder, arguments), Ran::usage(), "{arguments}");
    }
    assert_eq!(fs::read_dir(&folder).unwrap().count(), 1);
}

#[test]
fn a_part_of_a_stereo_tape_is_cut_at_the_nearest_frames_and_reported_in_its_own_time() {
    let folder = folder_with_tape("cut", &tape());
    let report = "wrote 352358 samples to out.wav\nhum too weak to follow from 0.00 s to 3.99 s\n";
    assert_eq!(
        transfer(&folder, "--part 1.005 7 50 tape.wav out.wav"),
        Ran::success(report)
    );

    // 1.005 s is 44,320.5 frames, but a little less if it's worked out in floats.
    let saved = take_output(&folder).unwrap();
    assert!(saved.samples == wav::decode(&tape()).unwrap().samples[2 * 44_321..]);
}

#[test]
fn a_file_with_no_samples_is_saved_with_none() {
    let empty = wav::encode(&mono(0, |_, _| 0.0)).unwrap();
    for (options, ending) in [
        ("50", ""),
        ("--player 60 50", "found no hum from the player\n"),
    ] {
        let folder = folder_with_tape("empty", &empty);
        let ran = transfer(&folder, &format!("{options} tape.wav out.wav"));
        assert_eq!(
            ran,
            Ran::success(&format!("wrote 0 samples to out.wav\n{ending}"))
        );
        assert_eq!(fs::read(folder.join("out.wav")).unwrap().len(), 44);
    }
}

#[test]
fn the_original_is_never_replaced() {
    let folder = folder_with_tape("kept", &tape());
    assert_eq!(transfer(&folder, "60 tape.wav tape.wav").code, 1);
    assert!(fs::read(folder.join("tape.wav")).unwrap() == tape());
}

#[test]
fn a_damaged_file_or_an_unknown_mains_is_refused() {
    let folder = folder_with_tape("refused", &tape()[..1000]);
    let complaint = "transfer: can't read tape.wav: it's cut short\n";
    assert_eq!(
        transfer(&folder, "60 tape.wav out.wav"),
        Ran::failure(1, complaint)
    );
    assert_eq!(transfer(&folder, "55 tape.wav out.wav").code, 2);
    assert!(!folder.join("out.wav").exists());

    let whole = tape();
    assert!((0..100).all(|size| wav::decode(&whole[..size]).is_err()));
}

#[test]
fn a_recording_whose_header_was_never_finished_is_refused() {
    // A recorder that's stopped by a crash leaves the size that it last wrote.
    for size in [0_u32, 176_400] {
        let mut file = tape();
        file[4..8].copy_from_slice(&(36 + size).to_le_bytes());
        file[40..44].copy_from_slice(&size.to_le_bytes());
        let folder = folder_with_tape("unfinished", &file);
        let complaint = "transfer: can't read tape.wav: its header leaves out some of its sound\n";
        assert_eq!(
            transfer(&folder, "60 tape.wav out.wav"),
            Ran::failure(1, complaint)
        );
        assert!(!folder.join("out.wav").exists());
    }
}

/// Runs the program as if the disk had room for only this many blocks of 512 bytes.
fn transfer_with_room(folder: &Path, blocks: usize) -> Ran {
    let script = format!("trap '' XFSZ; ulimit -f {blocks}; exec \"$0\" 60 tape.wav out.wav");
    run(folder, Command::new("sh").args(["-c", &script, TRANSFER]))
}

#[test]
fn a_transfer_that_filled_the_disk_can_be_tried_again() {
    let folder = folder_with_tape("full", &tape());
    let ran = transfer_with_room(&folder, 200);
    assert!(ran.code == 1 && ran.stderr.starts_with("transfer: can't write out.wav: "));
    assert_eq!(ran.stdout, "");
    assert_eq!(transfer(&folder, "60 tape.wav out.wav").code, 0);
}

#[test]
fn wherever_the_disk_fills_the_output_is_whole_or_absent() {
    let folder = folder_with_tape("whole_or_absent", &tape());
    let output = folder.join("out.wav");
    assert_eq!(transfer(&folder, "60 tape.wav out.wav").code, 0);
    let whole = fs::read(&output).unwrap();
    fs::remove_file(&output).unwrap();

    let needed = whole.len().div_ceil(512);
    for blocks in (0..needed).step_by(needed / 8).chain([needed - 1]) {
        assert_eq!(transfer_with_room(&folder, blocks).code, 1);
        assert!(!output.exists(), "with room for {blocks} blocks");
    }
    assert_eq!(transfer_with_room(&folder, needed).code, 0);
    assert!(fs::read(&output).unwrap() == whole);
    assert!(fs::read(folder.join("tape.wav")).unwrap() == tape());
}

#[test]
#[cfg(target_os = "linux")]
fn a_file_may_be_named_in_shift_jis() {
    use std::{ffi::OsStr, os::unix::ffi::OsStrExt};

    let [mains, from, to] = [&b"60"[..], b"\x89\xcc.wav", b"\x89\xcc2.wav"].map(OsStr::from_bytes);
    let folder = folder_with_tape("named", &tape());
    fs::rename(folder.join("tape.wav"), folder.join(from)).unwrap();
    let ran = run(&folder, Command::new(TRANSFER).args([mains, from, to]));
    assert_eq!(ran.code, 0);
    assert!(folder.join(to).exists());
}

#[test]
#[cfg(target_os = "linux")]
fn a_report_that_cant_be_printed_is_a_plain_failure_and_the_song_is_kept() {
    let folder = folder_with_tape("unreported", &tape());
    let mut command = Command::new(TRANSFER);
    command.args(["60", "tape.wav", "out.wav"]);
    command.stdout(fs::File::create("/dev/full").unwrap());
    let ran = run(&folder, &mut command);
    assert_eq!(ran.code, 1);
    assert!(ran
        .stderr
        .starts_with("transfer: wrote out.wav, but can't print the report: "));
    assert!(take_output(&folder).is_some());
}
