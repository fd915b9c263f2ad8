// Judges how far another sound, such as a knock or a plucked note, has moved a band's phase.
//
// Such a sound starts with a jolt. While it rings on, it beats with the hum, and moves the band's
// level as much as its phase. The tape's speed and a recorder's automatic gain also move the hum,
// but they move all of its harmonics together. So a band is only doubted for what the others don't
// share. A doubt is a variance in the phase, in radians squared.

import math { tau }
import parallel
import ./bands { hops_per_second, is_inner }
import ./evidence { Heard, Tone, highest_anchor, wrapped }
import ./statistics { quantile }

// A band's habits are found for each second, from a sample of the tones within this many hops.
const habit_reach = 4 * hops_per_second
const habit_stride = 6

// A recording with no hiss at all mustn't have its rounding errors taken for jolts.
const min_hiss_share = 0.01

// Noise seldom gives a jolt of more than this many times its own variance.
const chance_jolt = 10.0

// A jolt has to stand out from the span before it, or from the one after it. Flutter, or a sung
// note at the band's side, shakes it all the time, and smoothing takes care of that.
const jolt_gap = 4
const jolt_span = 9

// A click can jolt all the bands alike, so even a shared jolt is doubted this much.
const shared_jolt_doubt = 0.045

// A sound may ring for this long after a clear jolt, or after it has hidden the hum.
const ringing_time = 3 * hops_per_second

// Beats are sought in the level's variance within this many hops. Noise seldom gives it more than
// `chance_beat` times its own.
const beat_reach = 12
const chance_beat = 2.5

// A drift in level is let pass if the same drift in phase would be this small an error in speed.
const harmless_speed_error = 0.0007

// A note that drowns the hum doesn't beat much, but it lifts the level further than this.
const harmless_swell = 0.3

// Noise averages out within a few hops, but a beat lasts, so it counts for more than its variance.
const jolt_harm = 0.7
const beat_harm = 8.0

// This is for the beats that never let up, on top of what they've been given as noise.
const murmur_harm = 2.0

// A level that falls by less than this in each hop belongs to something that's being held.
const min_fall = 0.02

// With more doubt than this, the other sound may be the louder, and the phase says nothing.
const max_doubt = 0.3

// Lowers the trust in each tone, by what may have disturbed it.
pub fn distrust_disturbed(edit bands: [Heard]) {
  habits = parallel.map(bands, band => habits_of(band))
  trusts = parallel.filled_by(bands.size, at => {
    band = Watched { band: bands[at], habits: habits[at] }
    var witnesses = List<Watched>()
    for other, witness in bands {
      if witness.harmonic <= highest_anchor
          and witness.channel == bands[at].channel
          and other != at {
        witnesses.push(Watched { band: witness, habits: habits[other] })
      }
    }

    trusts_in(band, witnesses)
  })

  for at, edit band in bands {
    for edge, edit tone in band.tones { tone.trust = trusts[at][edge] }
  }
}

fn trusts_in(watched: Watched, witnesses: [Watched]) -> List<F64> {
  tones = watched.band.tones
  alone = Comparison { watched, witness: none }
  var trusts = List.filled(tones.size, 0.0), ringing_until = 0, tail = Tail {}
  for edge, tone in tones {
    if tone.weight == 0.0 {
      if is_inner(edge, tones.size) { ringing_until = edge + ringing_time }
      tail = Tail(tones[..edge + 1])
      continue
    }

    var doubt = murmur_harm * (1.0 / tone.weight - watched.noise(edge))
    jolt = alone.jolt(edge, chance_jolt)
    if jolt > 0.0 {
      if alone.jolt(edge, 2.0 * chance_jolt) > 0.0 { ringing_until = edge + ringing_time }
      doubt += min(jolt, unshared_jolt(watched, witnesses, edge) + shared_jolt_doubt * jolt)
    }

    beat = if edge < ringing_until { alone.beat(edge) } else { 0.0 }
    if beat > 0.0 { doubt += min(beat, unshared_beat(watched, witnesses, edge)) }

    tail.level -= tail.fall
    doubt += (2.0 * (tail.level - tone.level)).exp()
    if doubt < max_doubt { trusts[edge] = 1.0 / (1.0 / tone.weight + doubt) }
  }

  trusts
}

// A knock may jolt two bands alike by chance, so all the witnesses have to share a jolt.
fn unshared_jolt(watched: Watched, witnesses: [Watched], edge: Size) -> F64 {
  var jolt = 0.0, unseen = F64.infinity()
  for witness in witnesses {
    if witness.band.tones[edge].weight == 0.0 { continue }
    comparison = Comparison { watched, witness }
    jolt = max(jolt, comparison.jolt(edge, chance_jolt))
    unseen = min(unseen, comparison.unseen(edge))
  }

  jolt + unseen
}

// Any one witness will do, unless the level is dying away, since a note's overtones die together
// too.
fn unshared_beat(watched: Watched, witnesses: [Watched], edge: Size) -> F64 {
  var beat = F64.infinity()
  if is_dying(watched.band.tones, edge) { return beat }
  for witness in witnesses {
    if witness.band.tones[edge].weight == 0.0 { continue }
    comparison = Comparison { watched, witness }
    beat = min(beat, comparison.beat(edge) + comparison.unseen(edge))
  }

  beat
}

fn is_dying(tones: [Tone], edge: Size) -> Bool {
  reach = beat_reach / 2
  (before, after) = (tones[max(edge - reach, 0)], tones[min(edge + reach, tones.size - 1)])
  min(before.level - tones[edge].level, tones[edge].level - after.level) > min_fall * F64(reach)
}

// A sound that hid the hum, and is dying away. Its level drops by `fall` in each hop. For a while
// its decay and its beat can cancel out in the band's level, so it's reckoned from when it was
// louder.
data Tail { level: F64 = -F64.infinity(), fall: F64 = 0.0 }

// Returns the tail at the last of these tones.
fn Tail.new(tones: [Tone]) -> Tail {
  [early, _, _, _, late, _, _, last] = tones.last_items(8) else return Tail {}

  // A quiet note only hides the hum for a moment, so its fall has to be taken from the very end.
  if is_quiet_pluck(early, late, last) {
    return Tail { level: last.level, fall: (late.level - last.level) / 3.0 }
  }

  fall = (early.level - late.level) / 4.0
  level = late.level - 3.0 * fall
  was_damped = last.level < level - 1.0
  if early.weight > 0.0 or late.weight > 0.0 or fall < min_fall or was_damped { return Tail {} }
  Tail { level, fall }
}

// Returns whether a note close to the hum's pitch began after `early`, and rings on at `last`,
// which is three hops after `late`. It has doubled the level and pulled the phase aside, and is
// slow both to turn and to fall. That leaves out knocks and sung notes, which would cost far more
// flags.
fn is_quiet_pluck(early: Tone, late: Tone, last: Tone) -> Bool {
  late.weight == 0.0
    and late.level > early.level + 0.7
    and wrapped(last.turns - early.turns).abs() > 0.15
    and wrapped(last.turns - late.turns).abs() < 0.25
    and 0.15 < late.level - last.level < 0.75
}

// A band's usual level, and the share of its noise that's hiss. Where notes never let up, their
// beats have been counted as noise too, but beats are slow and hardly shake the band.
data Habit { level: F64 = 0.0, hiss_share: F64 = 1.0 }

fn habits_of(band: Heard) -> List<Habit> {
  tones = band.tones
  List.filled_by(tones.size.ceil_div(hops_per_second), second => {
    middle = second * hops_per_second + hops_per_second / 2
    var levels = List<F64>(), shakes = List<F64>()
    for edge in max(middle - habit_reach, 0)..min(
      middle + habit_reach,
      tones.size,
    ) by habit_stride {
      if tones[edge].weight == 0.0 { continue }
      levels.push(tones[edge].level)
      shakes.push(tones[edge].weight * bend_at(tones, edge).power())
    }

    if levels.is_empty() { return Habit {} }

    // If it's all hiss, the median shake is about 1.15, so chance seldom takes the share below 1.
    hiss_share = (1.5 * quantile(shakes, 0.5)).clamp(min_hiss_share, 1.0)
    Habit { level: quantile(levels, 0.5), hiss_share }
  })
}

// The second differences of a band's level, and of its phase in radians.
data Bend { level: F64 = 0.0, phase: F64 = 0.0 }

fn Bend.power(self) -> F64 { @level * @level + @phase * @phase }

fn bend_at(tones: [Tone], edge: Int) -> Bend {
  if not (is_inner(edge - 1, tones.size) and is_inner(edge + 1, tones.size)) { return Bend {} }
  (before, here, after) = (tones[edge - 1], tones[edge], tones[edge + 1])
  Bend {
    level: before.level - 2.0 * here.level + after.level,
    phase: tau * (wrapped(after.turns - here.turns) - wrapped(here.turns - before.turns)),
  }
}

type Watched { band: read Heard, habits: [Habit] }

// Returns the variance that hiss gives the level or the phase. It's infinite where there's no hum.
fn Watched.noise(self, edge: Size) -> F64 {
  @habits[edge / hops_per_second].hiss_share / @band.tones[edge].weight
}

fn Watched.swell(self, edge: Size) -> F64 {
  @band.tones[edge].level - @habits[edge / hops_per_second].level
}

// A band, less what it shares with a witness, which is another harmonic in the same channel.
type Comparison { watched: Watched, witness: Watched? }

// Returns the doubt from the sharpest jolt at or beside an edge, beyond `chance` times the noise.
fn Comparison.jolt(self, edge: Size, chance: F64) -> F64 {
  peak = max(@shake(edge), max(@shake(edge - 1), @shake(edge + 1)))
  noise = (@level_noise(edge) + @phase_noise(edge)) / 2.0
  if peak <= chance * noise { return 0.0 }

  var before = 0.0, after = 0.0
  for distance in jolt_gap..jolt_gap + jolt_span {
    before += @shake(edge - distance)
    after += @shake(edge + distance)
  }

  // Noise gives a shake of about twice its variance.
  jolt_harm * max(peak - chance * max(noise, min(before, after) / F64(jolt_span) / 2.0), 0.0)
}

// Returns the doubt from how the level moves around an edge, beyond what's chance or harmless.
fn Comparison.beat(self, edge: Size) -> F64 {
  band = @watched.band
  var count = 0, weights = 0.0, total = 0.0, squares = 0.0
  for near in max(edge - beat_reach, 0)..min(edge + beat_reach + 1, band.tones.size) {
    weight = 1.0 / @level_noise(near)
    change = @level(near) - @level(edge)
    if weight > 0.0 { count += 1 }
    weights += weight
    total += weight * change
    squares += weight * change * change
  }

  drift = tau * band.turns_per_hop * harmless_speed_error * F64(beat_reach)
  harmless = if @witness is none { drift * drift / 3.0 } else { 0.0 }
  variance = (squares - total * total / weights - chance_beat * F64(count)) / weights - harmless
  swell = @watched.swell(edge) - (@witness?.swell(edge) else 0.0) - harmless_swell
  beat_harm * (max(variance, 0.0) + max(swell, 0.0).powi(2))
}

// Returns the doubt that's left because the witness is much less clear than the band itself.
fn Comparison.unseen(self, edge: Size) -> F64 {
  max(max(@level_noise(edge), @phase_noise(edge)) - 5.0 * @watched.noise(edge), 0.0)
}

fn Comparison.shake(self, edge: Int) -> F64 {
  own = bend_at(@watched.band.tones, edge)
  witness = @witness else return own.power()
  shared = bend_at(witness.band.tones, edge)
  Bend {
    level: own.level - shared.level,
    phase: own.phase - @ratio(witness) * shared.phase,
  }.power()
}

fn Comparison.level(self, edge: Size) -> F64 {
  own = @watched.band.tones[edge].level
  if @witness is some(witness) { own - witness.band.tones[edge].level } else { own }
}

fn Comparison.level_noise(self, edge: Size) -> F64 {
  @watched.noise(edge) + (@witness?.noise(edge) else 0.0)
}

fn Comparison.phase_noise(self, edge: Size) -> F64 {
  witness = @witness else return @watched.noise(edge)
  @watched.noise(edge) + @ratio(witness).powi(2) * witness.noise(edge)
}

// When the tape moves, the band's phase moves this many times as far as the witness's.
fn Comparison.ratio(self, witness: Watched) -> F64 {
  @watched.band.turns_per_hop / witness.band.turns_per_hop
}
