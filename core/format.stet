// How a recording's samples are laid out.

// Stereo samples are interleaved, with the left one first.
pub table Channels | count: Int {
  mono             | 1
  stereo           | 2
}

// Frames each second. Anything slower couldn't hold the harmonics of the hum.
pub type SampleRate = u32 where it >= 2000

pub data Format { sample_rate: SampleRate, channels: Channels }

// The frequency of the electricity where the tape was recorded.
pub table Mains | hertz: F64 {
  fifty_hertz   | 50.0
  sixty_hertz   | 60.0
}
