//! Reads and writes 16-bit PCM WAV files.

use crate::Recording;
use stet_steadytape::{Channels, Format};

const FULL_SCALE: f32 = 32_768.0;
const PCM: u16 = 1;

/// A header with this encoding gives the real one further on, as a GUID.
const EXTENSIBLE: u16 = 0xfffe;
const PCM_GUID: &[u8] = b"\x01\0\0\0\0\0\x10\0\x80\0\0\xaa\0\x38\x9b\x71";

pub fn decode(file: &[u8]) -> Result<Recording, &'static str> {
    if !file.starts_with(b"RIFF") || file.get(8..12) != Some(b"WAVE") {
        return Err("it isn't a WAV file");
    }
    let (header, _) = chunk(file, b"fmt ")?;
    if header.len() < 16 {
        return Err("its format is cut short");
    }
    let u16_at = |at: usize| u16::from_le_bytes([header[at], header[at + 1]]);
    let encoding = match u16_at(0) {
        EXTENSIBLE if header.get(24..40) == Some(PCM_GUID) => PCM,
        other => other,
    };
    let channels = match (encoding, u16_at(2), u16_at(14)) {
        (PCM, 1, 16) => Channels::Mono,
        (PCM, 2, 16) => Channels::Stereo,
        _ => return Err("it isn't 16-bit PCM in mono or stereo"),
    };
    let sample_rate = u32::from_le_bytes([header[4], header[5], header[6], header[7]]);

    // A recorder that crashes leaves too small a size in the header.
    let (data, rest) = chunk(file, b"data")?;
    if !holds_no_sound(rest) {
        return Err("its header leaves out some of its sound");
    }
    let samples = data
        .chunks_exact(2)
        .map(|pair| f32::from(i16::from_le_bytes([pair[0], pair[1]])) / FULL_SCALE)
        .collect();
    let format = Format {
        sample_rate,
        channels,
    };
    Ok(Recording { format, samples })
}

/// Returns the body of the chunk with this name, and all that comes after it.
fn chunk<'a>(file: &'a [u8], name: &[u8; 4]) -> Result<(&'a [u8], &'a [u8]), &'static str> {
    let mut at = 12;
    while let Some(head) = file.get(at..at + 8) {
        let size = body_size(head);
        if head.starts_with(name) {
            let body = file[at + 8..].split_at_checked(size);
            return body.ok_or("it's cut short");
        }
        at += 8 + size.next_multiple_of(2);
    }
    Err("it has no format or no sound")
}

fn body_size(head: &[u8]) -> usize {
    u32::from_le_bytes([head[4], head[5], head[6], head[7]]) as usize
}

/// Returns whether the end of a file has only whole chunks, and then padding or an ID3 tag.
fn holds_no_sound(mut rest: &[u8]) -> bool {
    while let Some((head, body)) = rest.split_at_checked(8) {
        let is_named = head[..4].iter().all(|byte| (b' '..=b'~').contains(byte));
        let size = body_size(head);
        if !is_named || size > body.len() {
            break;
        }
        rest = &body[size.next_multiple_of(2).min(body.len())..];
    }
    let is_tag = matches!(rest, [b'I', b'D', b'3', 2..=4, 0, ..])
        || (rest.starts_with(b"TAG") && rest.len() == 128);
    is_tag || rest.iter().all(|&byte| byte == 0)
}

/// A sample beyond full scale is clipped.
pub fn encode(recording: &Recording) -> Result<Vec<u8>, &'static str> {
    const TOO_LARGE: &str = "it's too large for a WAV file";
    let channels: u16 = match recording.format.channels {
        Channels::Mono => 1,
        Channels::Stereo => 2,
    };
    let sample_rate = recording.format.sample_rate;
    let byte_rate = sample_rate
        .checked_mul(2 * u32::from(channels))
        .ok_or(TOO_LARGE)?;
    let riff_size = u32::try_from(36 + 2 * recording.samples.len()).map_err(|_| TOO_LARGE)?;

    let mut file = Vec::with_capacity(8 + riff_size as usize);
    file.extend(b"RIFF");
    file.extend(riff_size.to_le_bytes());
    file.extend(b"WAVEfmt ");
    file.extend(16_u32.to_le_bytes());
    file.extend(PCM.to_le_bytes());
    file.extend(channels.to_le_bytes());
    file.extend(sample_rate.to_le_bytes());
    file.extend(byte_rate.to_le_bytes());
    file.extend((2 * channels).to_le_bytes());
    file.extend(16_u16.to_le_bytes());
    file.extend(b"data");
    file.extend((riff_size - 36).to_le_bytes());
    for sample in &recording.samples {
        file.extend(((sample * FULL_SCALE).round() as i16).to_le_bytes());
    }
    Ok(file)
}
