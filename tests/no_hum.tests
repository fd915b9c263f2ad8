// A tape with no hum is flagged whole, and none of its notes is followed instead.

import math
import ../core/format { Mains }
import ../core/tapes { Deck, amplitude_of, cosine }
import ./trials { Trial, mono, wavering }

const sample_rate = 8000

// A note that's too loud to be hum, and never stops.
data Drone { decihertz: Int where 300 <= it <= 19_000, decibels: Int where 6 <= it <= 28 }
type Drones = List<Drone> where 1 <= it.size <= 3
type HissDecibels = Int where 60 <= it <= 160

test "a recording with no hum is flagged whole, and comes out unchanged" {
  input = wavering.play(5, sample_rate, time => 0.3 * cosine(time, 523.0))
  expect Trial(input, mono(sample_rate), :fifty_hertz).is_flagged_whole_and_unchanged()
}

test "a clean note with no hum or hiss keeps its pitch" {
  hertz = each(196.0, 261.6, 440.0)
  input = Deck {}.play(5, 4000, time => 0.5 * cosine(time, hertz))
  expect Trial(input, mono(4000), :fifty_hertz).is_flagged_whole_and_unchanged()
}

test "two loud notes aren't hum, though each is faint in a band that's tuned to the other" {
  input = Deck { hiss: 0.0005 }.play(
    4,
    4000,
    time => 0.444 * cosine(time, 140.2) + 0.042 * cosine(time, 108.3),
  )
  expect Trial(input, mono(4000), :fifty_hertz).is_flagged_whole_and_unchanged()
}

test "loud notes with no hum come out unchanged, however clean the tape" (
  drones: Drones,
  hiss_decibels: HissDecibels?,
  mains: Mains,
) {
  set_time_limit(120s)
  deck = Deck { hiss: hiss_decibels.map(decibels => amplitude_of(decibels)) else 0.0 }
  input = deck.play(4, 4000, time => {
    math.sum_of(
      drones,
      drone => amplitude_of(drone.decibels) * cosine(time, F64(drone.decihertz) / 10.0),
    )
  })

  expect Trial(input, mono(4000), mains).is_flagged_whole_and_unchanged()
}
