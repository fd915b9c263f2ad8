// Gathers what each band hears of the hum, and sets aside the tones that can't be hum.

import math { tau }
import parallel
import ./bands { Band, LowBand, Phasor, hops_per_second, is_inner }
import ./clarity { clarity }
import ./format { Mains }
import ./runs { Run }
import ./statistics { variance }

// A tone that would put the tape's speed further off than this is something else, such as the hum
// of the other mains frequency. A tape may be 8% off, and 50 Hz on such a tape passes for 60 Hz on
// one that's 10% off, so this lies midway.
pub const max_speed_error = 0.09

// No deck is this far off, even for a moment, so such a speed doesn't come from the hum.
pub const min_speed = 0.85
pub const max_speed = 1.15

// The higher harmonics are so close together that one could be taken for its neighbor. They only
// count where they agree with lower ones.
pub const highest_anchor = 3

// A band is accepted or not for a block at a time, by how it agrees on both sides of that block.
const verdict_block_size = hops_per_second / 2
const agreement_reach = 2 * hops_per_second
const min_shared_hops = 15
const max_disagreement = 0.005

// A tone that has lost more trust than this may be a ringing note, and mustn't outvote the hum.
const min_trusted_share = 0.25

// Hum's phase stays within this many turns of where it was a hop before, as a root mean square.
const max_scatter = 0.15

// This is far below any sample, and gives digital silence a finite level.
const silence = 1e-100

// What one band holds at one edge of a hop.
pub data Tone {
  // The log of the amplitude.
  level: F64,
  // The phase.
  turns: F64,
  // This is 1 over the variance that noise gives the level, or the phase in radians. It's 0 where
  // there's no hum.
  weight: F64,
  // The weight that's left, given the other sounds that may have disturbed it.
  trust: F64,
}

pub fn Tone.drop(edit self) { (@weight, @trust) = (0.0, 0.0) }

// One harmonic in one channel. At the true speed, it makes `turns_per_hop`.
pub data Heard { channel: Size, harmonic: Size, turns_per_hop: F64, tones: List<Tone> }

pub fn Heard.new(band: Band, hum_turns_per_hop: F64, full_scale: F64) -> Heard {
  clarities = clarity(band.phasors, full_scale)
  Heard {
    channel: band.channel,
    harmonic: band.harmonic,
    turns_per_hop: F64(band.harmonic) * hum_turns_per_hop,
    tones: List.filled_by(clarities.size, edge => {
      weight = if is_inner(edge, clarities.size) { 2.0 * clarities[edge] } else { 0.0 }
      Tone {
        level: (band.phasors[edge].amplitude() + silence).ln(),
        turns: band.phasors[edge].turns_from(Phasor { re: 1.0 }),
        weight,
        trust: weight,
      }
    }),
  }
}

// Returns what's heard of the first few harmonics, in bands that are tuned to these speeds.
pub fn hear(low: LowBand, mains: Mains, speeds: [F64], harmonics: Size) -> List<Heard> {
  parallel.map(low.bands(mains, speeds, harmonics), band => {
    var heard = Heard(band, mains.hertz * low.seconds_per_hop, low.full_scale)
    for edge, edit tone in heard.tones {
      if band.phasors[edge].amplitude() < low.leak(edge) { tone.drop() }
    }

    heard
  })
}

pub fn channel_count(bands: [Heard]) -> Size { bands.count(band => band.harmonic == 1) }

// Returns what's heard in the hops from `start` up to `end`.
pub fn Heard.excerpt(self, start: Size, end: Size) -> Heard {
  Heard {
    channel: @channel,
    harmonic: @harmonic,
    turns_per_hop: @turns_per_hop,
    tones: @tones[start..end + 1],
  }
}

pub fn Heard.drop(edit self, edges: Run) {
  for edit tone in @tones[edges.start..edges.end] { tone.drop() }
}

// Turns the weight of a phase into that of a time in hops.
pub fn Heard.sharpness(self) -> F64 { (tau * @turns_per_hop).powi(2) }

// Returns the same phase, from -0.5 to 0.5 of a turn.
pub fn wrapped(turns: F64) -> F64 { turns - turns.round() }

// Takes the weight from the tones that give a speed which can't be believed. The bands were tuned
// to `speeds`, and come lowest first, since those are the least likely to be a voice or a motor.
pub fn drop_unbelievable(edit bands: [Heard], speeds: [F64]) {
  var pool = List.filled(speeds.size, Measurement {})
  for edit band in bands {
    measured = measure(band, speeds)
    verdicts = add_band(edit pool, measured, band.harmonic)
    drop_impossible(edit band, measured)
    for edge, edit tone in band.tones[..speeds.size] {
      if not verdicts[edge / verdict_block_size] { tone.drop() }
    }
  }
}

// The tail of a note can pass for hum for a moment, which hardly shows in a block's average. Noise
// or a join can put one hop far off, so it takes both of an edge's hops to drop its tone.
fn drop_impossible(edit band: Heard, measured: [Measurement]) {
  for edge in 1..measured.size {
    (before, after) = (measured[edge - 1].speed, measured[edge].speed)
    if max(before, after) < min_speed or min(before, after) > max_speed { band.tones[edge].drop() }
  }
}

// The tape's speed in one hop. The weight is 1 over the variance of the timing error, in hops
// squared, and is 0 if nothing was heard.
pub data Measurement { speed: F64 = 0.0, weight: F64 = 0.0 }

// Returns what one band says of each hop. It was tuned to `speeds`.
pub fn measure(band: Heard, speeds: [F64]) -> List<Measurement> {
  require band.tones.size == speeds.size + 1

  List.filled_by(speeds.size, hop => {
    (start, end) = (band.tones[hop], band.tones[hop + 1])
    is_trusted = start.trust > min_trusted_share * start.weight
    Measurement {
      speed: speeds[hop] + wrapped(end.turns - start.turns) / band.turns_per_hop,
      weight: if is_trusted { min(start.trust, end.trust) * band.sharpness() } else { 0.0 },
    }
  })
}

// Adds a band's measurements to the pool, wherever they can be believed. Returns whether they were,
// for each block.
fn add_band(edit pool: [Measurement], band: [Measurement], harmonic: Size) -> List<Bool> {
  require band.size == pool.size

  verdicts = List.filled_by(band.size.ceil_div(verdict_block_size), block => {
    start = max(block * verdict_block_size - agreement_reach, 0)
    end = min((block + 1) * verdict_block_size + agreement_reach, band.size)
    is_believable(pool[start..end], band[start..end], harmonic)
  })

  for hop, heard in band {
    if heard.weight > 0.0 and verdicts[hop / verdict_block_size] {
      edit pooled = pool[hop]
      pooled.weight += heard.weight
      pooled.speed += (heard.speed - pooled.speed) * heard.weight / pooled.weight
    }
  }

  verdicts
}

fn is_believable(pool: [Measurement], band: [Measurement], harmonic: Size) -> Bool {
  agrees(pool, band) else (harmonic <= highest_anchor and is_near_true_speed(band))
}

fn agrees(pool: [Measurement], band: [Measurement]) -> Bool? {
  (try disagreement(pool, band)).abs() <= max_disagreement
}

// Returns how much faster the band's speed is than the pool's on average, or none if the two were
// seldom heard together.
pub fn disagreement(pool: [Measurement], band: [Measurement]) -> F64? {
  var shared_hops = 0, total = 0.0
  for hop, heard in band {
    if heard.weight > 0.0 and pool[hop].weight > 0.0 {
      shared_hops += 1
      total += heard.speed - pool[hop].speed
    }
  }

  if shared_hops < min_shared_hops { return none }
  total / F64(shared_hops)
}

fn is_near_true_speed(band: [Measurement]) -> Bool {
  var heard_hops = 0, speed_error = 0.0
  for heard in band {
    if heard.weight == 0.0 { continue }
    heard_hops += 1
    speed_error += heard.speed - 1.0
  }

  speed_error.abs() <= max_speed_error * F64(heard_hops)
}

// Returns whether, through any of these runs of hops, the band holds hum that has the speeds that
// it was tuned to.
pub fn Heard.keeps_to(self, speeds: [F64], hops: [Run]) -> Bool {
  tuned = speeds.map(speed => Measurement { speed, weight: 1.0 })
  measured = measure(self, speeds)
  hops.any(run => {
    agrees(tuned[run.start..run.end], measured[run.start..run.end]) == true
      and @wavers_along(speeds[run.start..run.end], measured[run.start..run.end])
  })
}

// A player's buzz can have the right speed on average. But it holds still while the tape wavers, or
// it's at the band's very edge, where its phase is scattered.
fn Heard.wavers_along(self, speeds: [F64], measured: [Measurement]) -> Bool {
  var own = List<F64>(), misses = List<F64>()
  for hop, heard in measured {
    if heard.weight == 0.0 { continue }
    own.push(heard.speed)
    misses.push(heard.speed - speeds[hop])
  }

  variance(misses) <= min(2.0 * variance(own), (max_scatter / @turns_per_hop).powi(2))
}
