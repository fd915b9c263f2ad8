//! Times from the command line. They're kept as digits, since a float would misround some halves.

use std::cmp::Ordering;

/// `whole` has no leading zeros, and `fraction` has no trailing ones.
#[derive(Clone, Copy, Debug, PartialEq)]
pub struct Seconds<'a> {
    whole: &'a str,
    fraction: &'a str,
}

impl<'a> Seconds<'a> {
    /// Reads digits with an optional decimal fraction.
    pub fn parse(text: &'a str) -> Option<Self> {
        let (whole, fraction) = text.split_once('.').unwrap_or((text, "0"));
        let is_digits = |it: &str| !it.is_empty() && it.bytes().all(|byte| byte.is_ascii_digit());
        (is_digits(whole) && is_digits(fraction)).then(|| Seconds {
            whole: whole.trim_start_matches('0'),
            fraction: fraction.trim_end_matches('0'),
        })
    }

    /// Returns the nearest frame, with halves going up, or `None` if that's past `end`.
    pub fn frame(self, sample_rate: u32, end: usize) -> Option<usize> {
        let rate = u64::from(sample_rate);
        let value = |digit: u8| u64::from(digit - b'0');

        // In long multiplication, what's carried over the point is the whole number of half frames.
        let digits = self.fraction.bytes().rev();
        let halves = digits.fold(0, |carry, digit| (value(digit) * 2 * rate + carry) / 10);
        let frames = self.whole.bytes().try_fold(0_u64, |frames, digit| {
            frames.checked_mul(10)?.checked_add(value(digit) * rate)
        })?;
        let frame = usize::try_from(frames.checked_add(halves.div_ceil(2))?).ok()?;
        (frame <= end).then_some(frame)
    }
}

impl PartialOrd for Seconds<'_> {
    fn partial_cmp(&self, other: &Self) -> Option<Ordering> {
        let key = |it: &Self| (it.whole.len(), it.whole, it.fraction);
        key(self).partial_cmp(&key(other))
    }
}
