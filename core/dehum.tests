import math
import ./tapes {
  Deck, amplitude_of, cosine, decibels_from_hum, interleave, seven_tone_hum, singing,
}

const sample_rate = 4410
const mono = Format { sample_rate, channels: :mono }
const deck = Deck { hiss: 0.0003 }

fn remove_hum(edit samples: [F32], format: Format, mains: Mains, weak_spans: [Span]) {
  Hum(samples, format, mains, weak_spans).remove_from(edit samples)
}

// Returns how much the cleaned sound differs from one that never had hum.
fn decibels_left(mains: Mains, sound: fn(F64) -> F64) -> F64 {
  var samples = deck.play(20, sample_rate, time => sound(time) + seven_tone_hum(time, mains.hertz))
  remove_hum(edit samples, mono, mains, [])
  decibels_from_hum(samples, deck.play(20, sample_rate, sound))
}

test "hum is taken out, and the hiss stays" {
  expect decibels_left(each(Mains.all), _ => 0.0) < -30.0
}

test "hum is taken out from under singing" {
  expect decibels_left(:sixty_hertz, time => singing(time, 220.0)) < -18.0
}

test "a note at a harmonic's own pitch is kept" {
  left = decibels_left(:fifty_hertz, time => if 5.0 < time < 15.0 {
    0.2 * cosine(time, 200.0)
  } else {
    0.0
  })

  expect left < -15.0
}

test "each channel has its own hum taken out" {
  left = Deck {}.play(5, sample_rate, time => seven_tone_hum(time, 50.0))
  right = Deck {}.play(5, sample_rate, time => -0.5 * seven_tone_hum(time + 0.004, 50.0))
  var samples = interleave(left, right)
  remove_hum(edit samples, Format { sample_rate, channels: :stereo }, :fifty_hertz, [])
  expect decibels_from_hum(samples, List.filled(samples.size, F32(0))) < -40.0
}

test "a weak span is left alone, and the hum may come back from it in another phase" {
  input = Deck {}.play(
    6,
    sample_rate,
    time => seven_tone_hum(if time < 3.0 { time } else { time + 0.007 }, 50.0),
  )
  (start, end) = (12_500, 14_000)
  var samples = copy input
  remove_hum(edit samples, mono, :fifty_hertz, [Span { start, end }])
  expect samples[start..end] == input[start..end]

  after = samples[end + 200..end + 2000]
  expect decibels_from_hum(after, List.filled(after.size, F32(0))) < -40.0
}

// An appliance that adds to one harmonic, and is switched on or off after 20 seconds.
data Buzz {
  harmonic: Int where 1 <= it <= 12,
  decibels: Int where 32 <= it <= 60,
  percent_of_cycle: Int where 0 <= it <= 99,
  starts_on: Bool,
}

fn Buzz.sound(self, time: F64, mains: Mains) -> F64 {
  if (time < 20.0) != @starts_on { return 0.0 }
  hertz = F64(@harmonic) * mains.hertz
  amplitude_of(@decibels) * cosine(time + F64(@percent_of_cycle) / 100.0 / hertz, hertz)
}

test "whatever is switched on or off, no moment comes out louder than it went in" (
  buzz: Buzz,
  has_hum: Bool,
  mains: Mains,
) {
  set_time_limit(120s)
  input = deck.play(40, 2000, time => {
    buzz.sound(time, mains) + if has_hum { seven_tone_hum(time, mains.hertz) } else { 0.0 }
  })

  var output = copy input
  remove_hum(edit output, Format { sample_rate: 2000, channels: :mono }, mains, [])

  // The bands blur the switch by 60 ms each way, and each of these moments is 0.2 s.
  for start in 200..input.size - 400 by 400 {
    (before, after) = (input[start..start + 400], output[start..start + 400])
    expect math.dot(after, after) <= 1.1 * math.dot(before, before)
  }
}
