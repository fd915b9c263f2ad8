import ./bands { LowBand }
import ./format { Format }
import ./tapes { Deck, cosine, seven_tone_hum }

// Returns the first three harmonics of six seconds of a steady tape, once they've been judged.
fn judged(sound: fn(F64) -> F64) -> List<Heard> {
  samples = Deck { hiss: 0.0002 }.play(6, 2000, sound)
  low = LowBand(samples, Format { sample_rate: 2000, channels: :mono })
  tuned = low.bands(:fifty_hertz, List.filled(low.hop_count, 1.0), 3)
  var bands = tuned.map(band => Heard(band, 1.0, 1.0))
  distrust_disturbed(edit bands)
  bands
}

// Its phase is taken to be good to a tenth of a radian.
fn is_trusted(found: Tone) -> Bool { found.trust > 100.0 }

// The tones that hear nothing of the recording's start or end.
fn inner(band: Heard) -> [Tone] { band.tones[5..band.tones.size - 6] }

// A note that's plucked after three seconds, which is at edge 150.
fn pluck(time: F64, hertz: F64, decay: F64) -> F64 {
  if time < 3.0 { 0.0 } else { ((3.0 - time) / decay).exp() * cosine(time, hertz) }
}

test "hum is trusted, even while a recorder's automatic gain moves it" {
  depth = each(0.0, 0.3)
  bands = judged(time => {
    (if time < 3.0 { 1.0 } else { 1.0 - depth }) * (1.0 + depth * cosine(time, 0.3))
      * seven_tone_hum(time, 50.0)
  })

  expect bands.all(band => inner(band).all(is_trusted))
}

test "a soft note near one harmonic casts doubt on that one, while it rings" {
  hertz = each(97.0, 102.0, 106.0)
  bands = judged(time => seven_tone_hum(time, 50.0) + 0.0015 * pluck(time, hertz, 0.3))
  expect not bands[1].tones[150..165].any(is_trusted)
  expect bands[1].tones[5..145].all(is_trusted) and bands[1].tones[220..290].all(is_trusted)
  expect bands[2].tones[155..290].all(is_trusted)
}

test "a soft tap is doubted, even if it moves the phase and not the level" {
  // The hum's first harmonic is a cosine, and this is a sine.
  bands = judged(time => seven_tone_hum(time, 50.0) + 0.002 * pluck(time - 0.005, 50.0, 0.02))
  expect bands[0].tones[151].weight > 0.0 and not is_trusted(bands[0].tones[151])
}

test "a note isn't trusted because its overtones die away with it" {
  bands = judged(time => {
    seven_tone_hum(time, 50.0)
      + 0.02 * (pluck(time, 49.0, 0.3) + pluck(time, 98.0, 0.3) + pluck(time, 147.0, 0.3))
  })

  expect bands.all(band => not band.tones[150..195].any(is_trusted))
}
