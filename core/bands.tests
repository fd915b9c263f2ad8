import ./tapes { Deck, bad_wow, cosine, interleave }

fn true_speed(low: LowBand) -> List<F64> { List.filled(low.hop_count, 1.0) }

// The phasors that don't hear the silence beyond the recording's ends.
fn inner(band: Band) -> [Phasor] { band.phasors[4..band.phasors.size - 5] }

test "a harmonic shows in its own band and channel, with its amplitude and phase" {
  sample_rate = each(2000, 3999, 11_025, 44_100)
  mains = each(Mains.all)
  left = Deck {}.play(1, sample_rate, _ => 0.0)
  right = Deck {}.play(1, sample_rate, time => 0.5 * cosine(time, 12.0 * mains.hertz))
  low = LowBand(interleave(left, right), Format {
    sample_rate: u32(sample_rate),
    channels: :stereo,
  })

  bands = low.bands(mains, true_speed(low), harmonic_count)
  expect bands.size == 24
  for band in bands {
    expected = Phasor { re: if band.harmonic == 12 and band.channel == 1 { 0.5 } else { 0.0 } }
    expect band.phasors.size == low.hop_count + 1
    expect inner(band).all(phasor => (phasor - expected).amplitude() < 1e-4)
  }
}

test "high notes don't fold down into the bands" {
  samples = Deck {}.play(1, 8000, time => cosine(time, 1400.0) + cosine(time, 2050.0))
  low = LowBand(samples, Format { sample_rate: 8000, channels: :mono })
  for band in low.bands(:fifty_hertz, true_speed(low), harmonic_count) {
    expect inner(band).all(phasor => phasor.amplitude() < 1e-4)
  }
}

test "the hum of a fast tape turns forward" {
  samples = Deck { speed: 1.02 }.play(1, 2000, time => cosine(time, 50.0))
  low = LowBand(samples, Format { sample_rate: 2000, channels: :mono })
  phasors = low.bands(:fifty_hertz, true_speed(low), 1)[0].phasors
  expect phasors[21].turns_from(phasors[20]).is_near(0.02, 1e-5)
}

test "wavering hum stands still when the bands are given the tape's speed" {
  deck = Deck { speed: 0.96, wows: bad_wow }
  samples = deck.play(3, 2000, time => cosine(time, 180.0))
  low = LowBand(samples, Format { sample_rate: 2000, channels: :mono })
  speeds = List.filled_by(low.hop_count, hop => deck.speed_at((F64(hop) + 0.5) * 0.02))
  band = low.bands(:sixty_hertz, speeds, 3)[2]
  expect inner(band).all(phasor => (phasor - Phasor { re: 1.0 }).amplitude() < 0.02)
}
