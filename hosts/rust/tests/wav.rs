//! WAV files as other programs write them, whole and damaged.

use transfer::wav;

fn chunk(name: &[u8; 4], body: &[u8]) -> Vec<u8> {
    let padding = vec![0; body.len() % 2];
    [name, &(body.len() as u32).to_le_bytes(), body, &padding].concat()
}

fn riff(chunks: &[&[u8]]) -> Vec<u8> {
    chunk(b"RIFF", &[b"WAVE", &chunks.concat()[..]].concat())
}

/// 16-bit samples at 44.1 kHz.
fn format(encoding: u16, channels: u16, extension: &[u8]) -> Vec<u8> {
    let fields = [
        &encoding.to_le_bytes()[..],
        &channels.to_le_bytes(),
        &44_100_u32.to_le_bytes(),
        &(88_200 * u32::from(channels)).to_le_bytes(),
        &(2 * channels).to_le_bytes(),
        &16_u16.to_le_bytes(),
        extension,
    ];
    chunk(b"fmt ", &fields.concat())
}

/// It starts in silence, and then takes values whose bytes could be anything, even a chunk's name.
fn sound() -> Vec<i16> {
    let loud = (1..=2000_i16).map(|at| at.wrapping_mul(at).wrapping_mul(12_345) | 1);
    [0; 100].into_iter().chain(loud).collect()
}

fn data() -> Vec<u8> {
    let bytes: Vec<u8> = sound().into_iter().flat_map(i16::to_le_bytes).collect();
    chunk(b"data", &bytes)
}

fn read(file: &[u8]) -> Result<Vec<i16>, &'static str> {
    let samples = wav::decode(file)?.samples;
    Ok(samples.iter().map(|it| (it * 32_768.0) as i16).collect())
}

#[test]
fn whatever_size_the_header_gives_no_sound_is_dropped() {
    for after in [Vec::new(), chunk(b"LIST", b"INFOabc")] {
        let mut file = riff(&[&format(1, 1, &[]), &data(), &after]);
        let true_size = 2 * sound().len() as u32;
        for size in 0..=true_size {
            file[40..44].copy_from_slice(&size.to_le_bytes());
            let expected = (size == true_size).then(sound);
            assert!(read(&file).ok() == expected, "a size of {size}");
        }
    }
}

#[test]
fn labels_and_padding_around_the_sound_are_passed_over() {
    let (format, label) = (format(1, 2, &[]), chunk(b"LIST", b"INFOabc"));
    let file = riff(&[&format, &data()]);
    let labeled = riff(&[&label, &format, &label, &data(), &label, &label]);
    let files = [
        // Some programs leave out the last chunk's padding.
        labeled[..labeled.len() - 1].to_vec(),
        labeled,
        riff(&[&data(), &format]),
        [&file[..], &[0; 300]].concat(),
        [&file[..], b"TAG", &[b' '; 125]].concat(),
        [&file[..], b"ID3\x03\0\0\0\0\0\x02ab"].concat(),
    ];
    for (at, file) in files.iter().enumerate() {
        assert!(read(file) == Ok(sound()), "file {at}");
    }
}

/// The longer header, which gives the encoding as the start of a GUID.
fn extensible_format(encoding: u8, channels: u16) -> Vec<u8> {
    let guid = b"\0\0\0\0\0\x10\0\x80\0\0\xaa\0\x38\x9b\x71";
    let extension = [&[22, 0, 16, 0, 0, 0, 0, 0, encoding][..], guid].concat();
    format(0xfffe, channels, &extension)
}

#[test]
fn a_file_with_the_extensible_header_is_read() {
    assert!(read(&riff(&[&extensible_format(1, 2), &data()])) == Ok(sound()));
}

#[test]
fn every_form_of_header_is_read_just_if_it_holds_pcm_in_mono_or_stereo() {
    for (encoding, channels) in (0..=u8::MAX).flat_map(|it| [0, 1, 2, 3].map(|n| (it, n))) {
        let expected = (encoding == 1 && matches!(channels, 1 | 2)).then(sound);
        for format in [
            format(encoding.into(), channels, &[]),
            format(encoding.into(), channels, &[0, 0]),
            extensible_format(encoding, channels),
        ] {
            let found = read(&riff(&[&format, &data()])).ok();
            assert!(found == expected, "{format:x?}");
        }
    }
    assert!(read(&riff(&[&format(0xfffe, 2, &[]), &data()])).is_err());
}
