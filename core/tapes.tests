// Made-up tapes for the tests. Their speed is known exactly at every moment.

import math { tau }
import random
import ./format { Channels, Mains }

// A regular wobble in speed. A depth of 0.01 is 1% each way.
pub data Wow { hertz: F64, depth: F64 }

// A creased or sticky length of tape, where a wobble swells and dies away.
pub data Patch { start: F64, seconds: F64, wow: Wow }

pub data Deck {
  speed: F64 = 1.0,
  wows: List<Wow> = [],
  patches: List<Patch> = [],
  hiss: F64 = 0.0,
  seed: Int = 1,
}

// The reel, the pinch roller and the capstan of a deck that wavers badly.
pub const bad_wow: List<Wow> = [
  Wow { hertz: 0.55, depth: 0.015 },
  Wow { hertz: 1.9, depth: 0.008 },
  Wow { hertz: 4.1, depth: 0.003 },
]

// This is 1% RMS.
pub const usual_wow: List<Wow> = [
  Wow { hertz: 0.6, depth: 0.012 },
  Wow { hertz: 1.7, depth: 0.007 },
]

// Returns the moment of the recording that's heard this many seconds into the playback.
pub fn Deck.recorded_time(self, played: F64) -> F64 {
  var time = @speed * played
  for wow in @wows { time += wow.lead(played) }

  time + math.sum_of(@patches, patch => patch.lead(played))
}

// Returns how many seconds the tape has gained.
fn Wow.lead(self, played: F64) -> F64 { @depth * (tau * @hertz * played).sin() / (tau * @hertz) }

fn Patch.lead(self, played: F64) -> F64 {
  if not (@start < played < @start + @seconds) { return 0.0 }
  (0.5 - 0.5 * (tau * (played - @start) / @seconds).cos()) * @wow.lead(played)
}

pub fn Deck.speed_at(self, played: F64) -> F64 {
  var speed = @speed
  for wow in @wows { speed += wow.depth * (tau * wow.hertz * played).cos() }
  speed
    + math.sum_of(@patches, patch => (patch.lead(played + 1e-5) - patch.lead(played - 1e-5)) / 2e-5)
}

// Plays a sound, which is a function of the time at which it was recorded.
pub fn Deck.play(self, seconds: Int, sample_rate: Int, sound: fn(F64) -> F64) -> List<F32> {
  var rng = random.new(@seed)
  List.filled_by(seconds * sample_rate, at => {
    F32(sound(@recorded_time(F64(at) / F64(sample_rate))) + @hiss * rng.normal())
  })
}

pub fn sine(time: F64, hertz: F64) -> F64 { (tau * hertz * time).sin() }

pub fn cosine(time: F64, hertz: F64) -> F64 { (tau * hertz * time).cos() }

// The amplitude of a sound that's this far below full scale.
pub fn amplitude_of(decibels: Int) -> F64 { (10.0).pow(-F64(decibels) / 20.0) }

pub fn interleave(left: [F32], right: [F32]) -> List<F32> {
  List.filled_by(2 * left.size, at => if at % 2 == 0 { left[at / 2] } else { right[at / 2] })
}

const seven_amplitudes = [0.0015, 0.002, 0.001, 0.0004, 0.0005, 0.0002, 0.0003]

// A typical hum, whose harmonics are out of phase. The loudest is 54 dB below full scale.
pub fn seven_tone_hum(time: F64, mains: F64) -> F64 { hum_of(seven_amplitudes, time, mains) }

// A louder and simpler hum, whose harmonics are all sines. The Rust tests have the same one.
pub fn four_tone_hum(time: F64, mains: F64) -> F64 {
  0.003 * (sine(time, mains) + sine(time, 2.0 * mains))
    + 0.002 * sine(time, 3.0 * mains)
    + 0.001 * sine(time, 4.0 * mains)
}

// A hum whose harmonics have these amplitudes, and are out of phase.
pub fn hum_of(amplitudes: [F64], time: F64, mains: F64) -> F64 {
  var total = 0.0
  for at, amplitude in amplitudes {
    total += amplitude * cosine(time + 0.003 * F64(at * at), F64(at + 1) * mains)
  }

  total
}

// The amplitude of a drawn harmonic, in steps that are about as loud as the hiss.
pub type Level = Int where 0 <= it <= 6
pub const level_step = 0.0005

// The hum of the player that makes a transfer, whose loudest harmonic has this `strength`. Its
// mains swings by `drift` each way, where 0.001 is 0.1%.
pub data Player {
  mains: Mains,
  strength: F64,
  harmonics: Int = 8,
  drift: F64 = 0.0004,
  drift_seconds: F64 = 100.0,
}

pub fn Player.sound(self, played: F64) -> F64 {
  time = played + Wow { hertz: 1.0 / @drift_seconds, depth: @drift }.lead(played)
  var total = 0.0
  for harmonic in 1..=@harmonics {
    turns = F64(harmonic) * @mains.hertz * time + F64(harmonic * harmonic) / tau
    total += @strength / F64(harmonic) * sine(turns, 1.0)
  }

  total
}

// Returns the root mean square of that sound. A sine's power is half its amplitude's square.
pub fn Player.level(self) -> F64 {
  var power = 0.0
  for harmonic in 1..=@harmonics { power += (@strength / F64(harmonic)).powi(2) / 2.0 }
  power.sqrt()
}

// Adds a sound that isn't on the tape to one channel of a transfer.
pub fn mixed(samples: [F32], sample_rate: Int, sound: fn(F64) -> F64) -> List<F32> {
  List.filled_by(samples.size, at => samples[at] + F32(sound(F64(at) / F64(sample_rate))))
}

// The opening of "Sakura", in semitones above its lowest note.
const melody = [5, 5, 7, 5, 5, 7, 5, 7, 8, 7, 5, 7, 5, 1, 0]

// A voice with vibrato, 40 dB louder than the hum. It sings four notes, and then takes a breath.
pub fn singing(time: F64, lowest_note: F64) -> F64 {
  phrase = (time / 4.0).floor()
  beat = ((time - 4.0 * phrase) / 0.9).floor()
  if beat >= 4.0 { return 0.0 }

  since = time - 4.0 * phrase - 0.9 * beat
  note = melody[(4.0 * phrase + beat).to_int_clamped().floor_mod(melody.size)]
  hertz = lowest_note * (F64(note) / 12.0).exp2()
  swayed = since + 0.02 * (tau * 5.5 * since).sin() / (tau * 5.5)
  rise = min(min(since, 0.9 - since) / 0.06, 1.0)
  var total = 0.0
  for overtone in 1..=4 {
    total += 0.2 / F64(overtone) * cosine(swayed, F64(overtone) * hertz)
  }

  total * rise * rise * (3.0 - 2.0 * rise)
}

// A man's notes hide the second and third harmonics of the hum, and a woman's are above them.
pub table Voice | lowest_note: F64 | hides_hum: Bool {
  bass          | 98.0             | true
  tenor         | 131.0            | true
  alto          | 220.0            | false
}

// With no voice, this is silence.
pub fn sung_by(voice: Voice?, time: F64) -> F64 {
  if voice is some(singer) { singing(time, singer.lowest_note) } else { 0.0 }
}

type Interval = Int where -2 <= it <= 2 and it != 0

// A soft tune beside one of the hum's first harmonics, with no rests. It goes from its home note to
// each of the others in turn, and back. Those are given in semitones.
pub data Melody {
  harmonic: Int where 1 <= it <= 3,
  per_mille_off: Int where -50 <= it <= 50,
  others: [Interval; 2],
  note_ms: Int where 500 <= it <= 5000,
  decibels: Int where 31 <= it <= 50,
  has_overtones: Bool,
  has_vibrato: Bool,
}

pub fn Melody.sound(self, time: F64, mains: Mains) -> F64 {
  semitones: [Int; 4] = [0, @others[0], 0, @others[1]]
  ratios = semitones.map(interval => (F64(interval) / 12.0).exp2())
  (notes, since) = repeats(time, @note_ms)
  before = F64(notes / 4) * math.sum(ratios) + math.sum(ratios[..notes % 4])
  vibrato = Wow { hertz: 5.5, depth: if @has_vibrato { 0.01 } else { 0.0 } }
  swayed = before * F64(@note_ms) / 1000.0 + since * ratios[notes % 4] + vibrato.lead(time)
  hertz = F64(@harmonic) * mains.hertz * (1.0 + F64(@per_mille_off) / 1000.0)
  overtones = 0.5 * sine(swayed, 2.0 * hertz) + 0.3 * sine(swayed, 3.0 * hertz)
  amplitude_of(@decibels) * (sine(swayed, hertz) + if @has_overtones { overtones } else { 0.0 })
}

// Returns the pitch of a lone tone in each tenth of a second, from the times at which it crosses 0.
pub fn pitches(samples: [F32], sample_rate: Int) -> List<F64> {
  samples.chunks(sample_rate / 10).map(part => {
    var crossings = List<F64>()
    for at in 1..part.size {
      if part[at - 1] < 0.0 <= part[at] {
        crossings.push(F64(at) - F64(part[at] / (part[at] - part[at - 1])))
      }
    }

    cycles = crossings.size - 1
    if cycles < 1 {
      0.0
    } else {
      F64(cycles * sample_rate) / (crossings[cycles] - crossings[0])
    }
  })
}

// Returns the power of the difference between two sounds, in decibels from `seven_tone_hum`'s.
pub fn decibels_from_hum(a: [F32], b: [F32]) -> F64 {
  power = math.sum_of_pairs(a, b, (x, y) => F64(x - y).powi(2)) / F64(a.size)
  10.0 * (power / (math.dot(seven_amplitudes, seven_amplitudes) / 2.0)).log10()
}

// Hand claps, each of which is a fresh burst of noise.
pub data Claps {
  decibels: Int where 0 <= it <= 54,
  decay_ms: Int where 2 <= it <= 120,
  period_ms: Int where 200 <= it <= 2000,
}

// Adds the claps to one channel of a steady tape.
pub fn Claps.add_to(self, edit samples: [F32], sample_rate: Int, seed: Int) {
  var rng = random.new(seed)
  for at, edit sample in samples {
    (_, since) = repeats(F64(at) / F64(sample_rate), @period_ms)
    sample += F32(dying(since, @decibels, @decay_ms) * (2.0 * rng.float() - 1.0))
  }
}

// Sounds that disturb the hum. Each comes again after `period_ms`, and is `decibels` below full
// scale.
pub type Disturbance = knocks(Knocks) | plucks(Plucks) | joins(Joins) | crossfade(Crossfade)

type KnockHertz = Int where 40 <= it <= 250

pub data Knocks {
  // A clap has no pitch.
  hertz: KnockHertz?,
  decibels: Int where 6 <= it <= 54,
  decay_ms: Int where 5 <= it <= 60,
  period_ms: Int where 900 <= it <= 2000,
}

// A note is a number of semitones above a bass guitar's lowest.
type Note = Int where 0 <= it <= 36

pub data Plucks {
  tune: List<Note> where 1 <= it.size <= 8,
  decibels: Int where 20 <= it <= 60,
  decay_ms: Int where 100 <= it <= 500,
  period_ms: Int where 300 <= it <= 3000,
}

// A join moves the hum on by part of its cycle.
pub data Joins {
  percent_of_cycle: Int where 0 <= it <= 99,
  has_thump: Bool,
  period_ms: Int where 2500 <= it <= 6000,
}

// Two takes are crossfaded. README.md asks that their hums be at least 2 ms from a whole cycle.
pub data Crossfade {
  percent_of_cycle: Int where 12 <= it <= 88,
  start_ms: Int where 2000 <= it <= 9000,
  ms: Int where 1 <= it <= 1000,
  keeps_power: Bool,
}

// Returns a hum of four harmonics, with this disturbance.
pub fn Disturbance.over_hum(self, time: F64, mains: F64) -> F64 {
  match self {
    :knocks(knocks) => four_tone_hum(time, mains) + knocks.sound(time)
    :plucks(plucks) => four_tone_hum(time, mains) + plucks.sound(time)
    :joins(joins) => {
      (count, since) = repeats(time, joins.period_ms)
      thump = if joins.has_thump { dying(since, 20, 20) * sine(since, 70.0) } else { 0.0 }
      four_tone_hum(time + F64(count * joins.percent_of_cycle) / 100.0 / mains, mains) + thump
    }
    :crossfade(fade) => {
      way = ((1000.0 * time - F64(fade.start_ms)) / F64(fade.ms)).clamp(0.0, 1.0)
      (old, new) = if fade.keeps_power {
        ((1.0 - way).sqrt(), way.sqrt())
      } else {
        (1.0 - way, way)
      }

      shift = F64(fade.percent_of_cycle) / 100.0 / mains
      old * four_tone_hum(time, mains) + new * four_tone_hum(time + shift, mains)
    }
  }
}

// Returns the most of a 12-second tape that this may get flagged, if nothing else hides the hum.
pub fn Disturbance.max_flagged_share(self) -> F64 {
  match self {
    :knocks(knocks) => max(0.35, loud_share(knocks.decibels, knocks.decay_ms, knocks.period_ms))
    :plucks(plucks) => loud_share(plucks.decibels, plucks.decay_ms, plucks.period_ms)
    // The tape's start counts as a join, and so does its end.
    :joins(joins) => 0.4 * F64(12_240 / joins.period_ms + 2) / 12.0
    :crossfade(fade) => (2.0 + 1.5 * F64(fade.ms) / 1000.0) / 12.0
  }
}

// Returns the share of the time for which a repeated sound is over the hiss. The bands hear 0.12 s
// at once, and their noise is judged from 0.06 s further on.
fn loud_share(decibels: Int, decay_ms: Int, period_ms: Int) -> F64 {
  (F64(decay_ms * (67 - decibels)) / 8.7 + 180.0) / F64(period_ms)
}

// Returns the most that this may move the pitch where a wavering tape is followed, in percent.
pub fn Disturbance.max_wavering_error(self, mains: F64) -> F64 {
  // A join that barely shifts the hum can pass for wow, and may then leave a larger error.
  match self {
    :joins(joins) => if shift_ms(joins.percent_of_cycle, mains) < 1.5 { 1.5 } else { 0.5 }
    :crossfade(fade) => if shift_ms(fade.percent_of_cycle, mains) < 4.5 { 2.0 } else { 0.5 }
    :knocks(_) | :plucks(_) => 0.5
  }
}

// Returns how far a shift is from a whole cycle of the hum.
fn shift_ms(percent_of_cycle: Int, mains: F64) -> F64 {
  10.0 * F64(min(percent_of_cycle, 100 - percent_of_cycle)) / mains
}

// The tape that a disturbance is tried on.
pub data Setup { is_wavering: Bool, mains: Mains, channels: Channels, seed: u8 }

// Its hiss is as loud in each hertz at any sample rate.
pub fn Setup.deck(self, sample_rate: Int) -> Deck {
  steady = Deck { hiss: 0.00043 * (F64(sample_rate) / 2000.0).sqrt(), seed: @seed }
  if @is_wavering { Deck { ..steady, speed: 1.02, wows: usual_wow } } else { steady }
}

// Plays 12 seconds of a sound. In stereo, the right channel is quieter and has more hiss.
pub fn Setup.play(self, sample_rate: Int, sound: fn(F64) -> F64) -> List<F32> {
  deck = @deck(sample_rate)
  left = deck.play(12, sample_rate, sound)
  if @channels == :mono { return left }

  hiss = Deck { ..deck, seed: -1 }.play(12, sample_rate, _ => 0.0)
  interleave(left, List.filled_by(left.size, at => 0.7 * left[at] + hiss[at]))
}

fn Knocks.sound(self, time: F64) -> F64 {
  (_, since) = repeats(time, @period_ms)

  // A sweep this fast is sampled as a buzz. Its overtones lie close to those of 50 Hz, so it's
  // harder than a real clap.
  wave = if @hertz is some(hertz) {
    sine(since, F64(hertz))
  } else {
    cosine(time * time, 987_654.3)
  }

  dying(since, @decibels, @decay_ms) * wave
}

fn hertz_of(note: Note) -> F64 { 41.2 * (F64(note) / 12.0).exp2() }

// Returns whether this is one note within 9% of the hum's first harmonic and far louder than it,
// which is plucked again before it has fallen by 9 dB.
pub fn Plucks.drowns_first_harmonic(self, mains: F64) -> Bool {
  @period_ms <= @decay_ms
    and @decibels <= 35
    and @tune.all(note => note == @tune[0])
    and (hertz_of(@tune[0]) / mains - 1.0).abs() <= 0.09
}

fn Plucks.sound(self, time: F64) -> F64 {
  (latest, _) = repeats(time, @period_ms)
  var total = 0.0
  for pluck in max(latest - 8 * @decay_ms / @period_ms, 0)..latest + 1 {
    since = time - F64(pluck * @period_ms) / 1000.0
    hertz = hertz_of(@tune[pluck % @tune.size])
    overtones = 0.5 * sine(since, 2.0 * hertz) + 0.3 * sine(since, 3.0 * hertz)
    total += dying(since, @decibels, @decay_ms) * (sine(since, hertz) + overtones)
  }

  total
}

// Returns how many whole periods have passed, and the seconds since then.
fn repeats(time: F64, period_ms: Int) -> (Int, F64) {
  count = (1000.0 * time / F64(period_ms)).floor()
  (count.to_int_clamped(), time - count * F64(period_ms) / 1000.0)
}

fn dying(since: F64, decibels: Int, decay_ms: Int) -> F64 {
  amplitude_of(decibels) * (-1000.0 * since / F64(decay_ms)).exp()
}
