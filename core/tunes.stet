// Keeps a soft, low tune from passing for hum.
//
// Such a tune can be as faint and lasting as hum, and stay in one band. But it holds a note and
// then steps to another, again and again. Wow swings smoothly, and holds still at neither end.

import parallel
import ./bands { hops_per_second }
import ./course { max_speed_gap }
import ./evidence { Heard, Measurement, disagreement, highest_anchor, measure }
import ./floors { persistence }
import ./runs { Run, runs }
import ./statistics { mean_of, quantile }

// A semitone is 6%, and wow can hide some of it.
const min_step = 0.04

// The pitch is averaged over spans of these many hops. The shortest fits quick notes, and the
// longest evens out a vibrato.
const span_sizes = [2, 4, 9]

// A step takes one span. For this many on each side, the pitch stays within this share of the step.
// Wow at one pace never comes closer than 0.3.
const held_spans = 4
const max_sway = 0.28

// Wow at two paces can look like a staircase, but is always on the move. So a step has to be this
// many times the usual change within this many hops.
const min_excess = 5.0
const usual_reach = 3 * hops_per_second

// One step can be found from several places, which are within this many hops of one another.
const step_blur = 18

// The edges where one of the bands may hold a tune, or an overtone of one.
pub data Tune { band: Size, edges: Run }

// Adds this pass's tunes to those that are `known`, and drops them all. A tune may only show in
// some passes, and mustn't be followed in the others. The bands were tuned to `speeds`.
pub fn drop_tunes(edit bands: [Heard], speeds: [F64], edit known: List<Tune>) {
  known.append(tunes_in(bands, speeds))
  for tune in known { bands[tune.band].drop(tune.edges) }
}

// Only the bands that can set the pitch by themselves are searched.
fn tunes_in(bands: [Heard], speeds: [F64]) -> List<Tune> {
  measured = parallel.map(bands, band => measure(band, speeds))
  anchors = measured[..bands.count(band => band.harmonic <= highest_anchor)]
  var tunes = List<Tune>()
  for at, found in parallel.map(anchors, heard => tuneful_runs(steps_in(heard), speeds.size)) {
    for hops in found {
      // An overtone steps further, and may only be heard during one note.
      own = measured[at][hops.start..hops.end]
      for band, other in bands {
        offset = disagreement(own, measured[band][hops.start..hops.end]) else continue
        if other.harmonic % bands[at].harmonic == 0 and offset.abs() <= max_speed_gap {
          tunes.push(Tune { band, edges: Run { start: hops.start, end: hops.end + 1 } })
        }
      }
    }
  }

  tunes
}

// One step may be a join between takes at different speeds. Two within the time that hum has to
// last are a tune, whose first or last note may be held for as long again.
fn tuneful_runs(steps: [Size], hop_count: Size) -> List<Run> {
  var is_tuneful = List.filled(hop_count, false)
  for at in 1..steps.size {
    (first, second) = (steps[at - 1], steps[at])
    if second - first <= persistence {
      is_tuneful[max(first - persistence, 0)..min(second + persistence, hop_count)].fill(true)
    }
  }

  runs(is_tuneful)
}

// How fast a band's tone says that the tape ran, in a hop where it was heard.
data Pitch { hop: Size, speed: F64 }

// Returns the hops where a band's tone steps from one held pitch to another.
fn steps_in(measured: [Measurement]) -> List<Size> {
  var pitches = List<Pitch>()
  for hop, heard in measured {
    if heard.weight > 0.0 { pitches.push(Pitch { hop, speed: heard.speed }) }
  }

  var steps = List<Size>(), next = 0
  for at, pitch in pitches {
    if at >= next and span_sizes.any(size => has_step(pitches, at, size)) {
      steps.push(pitch.hop)
      next = at + step_blur
    }
  }

  steps
}

fn has_step(pitches: [Pitch], at: Size, span_size: Size) -> Bool {
  (held, middle) = (held_spans * span_size, at - span_size / 2)
  if middle < held or middle + span_size + held > pitches.size { return false }
  (before, after) = (pitches[middle - held..middle], pitches[middle + span_size..][..held])
  step = interval(speed_of(before[held - span_size..]), speed_of(after[..span_size]))
  if step < min_step { return false }

  // A tone often goes unheard as it steps. But so may wow, so the notes then have to be steadier.
  heard_share = F64(2 * held + span_size) / F64(after[held - 1].hop + 1 - before[0].hop)
  sway = max(sway_of(before, span_size), sway_of(after, span_size))
  nearby = pitches[max(at - usual_reach, 0)..min(at + usual_reach, pitches.size)]
  sway <= max_sway * heard_share * step and step > min_excess * usual_change(nearby, span_size)
}

fn speed_of(span: [Pitch]) -> F64 { mean_of(span, pitch => pitch.speed) }

// Returns how far apart a note's highest and lowest spans are.
fn sway_of(note: [Pitch], span_size: Size) -> F64 {
  var lowest = F64.infinity(), highest = 0.0
  for span in note.chunks(span_size) {
    (lowest, highest) = (min(lowest, speed_of(span)), max(highest, speed_of(span)))
  }

  interval(lowest, highest)
}

// Returns the median change in pitch across a span.
fn usual_change(pitches: [Pitch], span_size: Size) -> F64 {
  speeds = pitches.chunks(span_size).map(span => speed_of(span))
  quantile(List.filled_by(speeds.size - 2, at => interval(speeds[at], speeds[at + 2])), 0.5)
}

fn interval(from: F64, to: F64) -> F64 { (to / from).ln().abs() }
