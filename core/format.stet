// How a recording's samples are laid out, and the mains that it was made beside.

// Stereo samples are interleaved, with the left one first.
pub table Channels | count: Int {
  mono             | 1
  stereo           | 2
}

// Frames each second. Anything slower couldn't hold the harmonics of the hum.
pub type SampleRate = u32 where it >= 2000

pub data Format { sample_rate: SampleRate, channels: Channels }

// The frequency of the electricity where the tape was recorded.
pub table Mains | hertz: F64 {
  fifty_hertz   | 50.0
  sixty_hertz   | 60.0
}

// The mains is within 0.1% of its own frequency. The rest is for the error in measuring it.
pub const max_mains_error = 0.0011
