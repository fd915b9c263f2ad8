//! Reading times from the command line, and rounding them to frames.

use transfer::seconds::Seconds;

fn seconds(text: &str) -> Seconds<'_> {
    Seconds::parse(text).unwrap()
}

#[test]
fn only_digits_with_an_optional_fraction_are_a_time() {
    for text in [
        "", ".", "1.", ".5", "1.2.3", "-1", "+1", "1:30", "1e3", "1,5", " 1", "inf", "３",
    ] {
        assert_eq!(Seconds::parse(text), None, "{text:?}");
    }
}

#[test]
fn times_are_compared_exactly() {
    assert_eq!(seconds("030.500"), seconds("30.5"));
    let rising = [
        "0",
        "0.05",
        "0.5",
        "9",
        "9.000000000000000000001",
        "9.1",
        "10",
        "0100",
    ];
    assert!(rising
        .windows(2)
        .all(|pair| seconds(pair[0]) < seconds(pair[1])));
}

#[test]
fn a_time_goes_to_the_nearest_frame_and_halves_go_up() {
    // Some of these, such as 0.005 s, are exactly halfway between two frames at 44.1 kHz.
    for rate in [8_000, 44_100, 48_000] {
        for parts in (0..20_000_000).step_by(1_250).chain(0..2_000) {
            let text = format!("{}.{:07}", parts / 10_000_000, parts % 10_000_000);
            let nearest = (parts * rate + 5_000_000) / 10_000_000;
            assert_eq!(seconds(&text).frame(rate as u32, usize::MAX), Some(nearest));
        }
    }
    assert_eq!(seconds("0.0000625").frame(8_000, 9), Some(1));
    assert_eq!(
        seconds("0.00006249999999999999999999").frame(8_000, 9),
        Some(0)
    );
}

#[test]
fn a_time_past_the_end_has_no_frame_however_large_it_is() {
    assert_eq!(seconds("120.00006").frame(8_000, 960_000), Some(960_000));
    assert_eq!(seconds("120.0000625").frame(8_000, 960_000), None);
    assert_eq!(seconds(&"9".repeat(400)).frame(8_000, 960_000), None);
    assert_eq!(seconds("18446744073709551615.5").frame(1, usize::MAX), None);
}
