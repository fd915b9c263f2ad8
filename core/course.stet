// Sums up how one band's tone ran through some seconds of tape: whether it held still or wavered.

import ./bands { hops_per_second }
import ./evidence { Heard, measure }
import ./runs { runs }
import ./statistics { mean, mean_of, mean_square, quantile, variance }

// Tones are compared through blocks of this many hops, in which a singer breathes once or twice.
pub const course_block_size = 8 * hops_per_second

// Speeds are averaged over spans of this many hops, which keeps the wow and loses most of the
// noise.
const span_size = 5
const spans_per_second = hops_per_second / span_size

// Two tones agree if their speeds are this close. Following either then keeps the pitch within
// 0.3%.
pub const max_speed_gap = 0.0025

// Nothing is judged from fewer spans than this.
const min_spans = 5

// A steady tone is usually this close to its average speed, or within 1.5 times its noise.
const max_drift = 0.0005

// Wow is plain if it's this much, as a root mean square, and this many times the noise. Beside a
// man's voice, a steady tone can seem to waver by nearly as much.
const min_waver = 0.0025
const min_waver_ratio = 3.0
const min_waver_seconds = 3

pub type Course {
  pub readonly harmonic: Size,
  // The median of the band's level, whatever it holds.
  pub readonly level: F64,
  // The speed in each span, if the tone was heard all through it, and those speeds by themselves.
  spans: List<F64?>,
  speeds: List<F64>,
  // The variance that noise and beats give a span's speed.
  noise: F64,
}

// The band was tuned to `tuned`.
pub fn Course.new(band: Heard, tuned: [F64]) -> Course {
  spans = measure(band, tuned).chunks(span_size).map(hops => {
    if hops.count(hop => hop.weight > 0.0) < span_size { return none }
    mean_of(hops, hop => hop.speed)
  })

  // Noise and beats move a tone's level as much as its phase. A beat can keep time with the spans,
  // so the level is followed from every edge.
  var swells = List<F64>()
  for edge in 0..band.tones.size - span_size {
    (start, end) = (band.tones[edge], band.tones[edge + span_size])
    if spans[edge / span_size] is not none and end.trust > 0.0 {
      swells.push((end.level - start.level) / F64(span_size))
    }
  }

  Course {
    harmonic: band.harmonic,
    level: quantile(List.filled_by(spans.size, span => band.tones[span * span_size].level), 0.5),
    speeds: spans.filter_map(speed => speed),
    spans,
    noise: mean_square(swells) / band.sharpness(),
  }
}

// Returns the part of this course during which the other tone was heard too.
pub fn Course.during(self, other: Course) -> Course {
  spans = List.filled_by(@spans.size, at => if other.spans[at] is none { none } else { @spans[at] })
  Course { ..self, speeds: spans.filter_map(speed => speed), spans }
}

// The methods below are only for a tone that was heard.
pub fn Course.is_heard(self) -> Bool { @speeds.size >= min_spans }

pub fn Course.speed(self) -> F64 { mean(@speeds) }

// Returns the standard error of `speed`. Only the ends of each unbroken run add to it.
pub fn Course.error(self) -> F64 {
  (@noise * F64(runs(@spans.map(speed => speed is not none)).size)).sqrt() / F64(@speeds.size)
}

pub fn Course.is_steady(self) -> Bool {
  average = @speed()
  drift = quantile(@speeds.map(speed => (speed - average).abs()), 0.5)
  drift <= max(max_drift, 1.5 * @noise.sqrt())
}

// A motor that starts or stops moves its band's speed too, but only once. So a tone has to waver in
// most of its seconds.
pub fn Course.plainly_wavers(self) -> Bool {
  seconds = @spans.chunks(spans_per_second)
    .map(second => second.filter_map(speed => speed))
    .filter(second => second.size >= min_spans)

  least = max(min_waver_ratio * @noise.sqrt(), min_waver).powi(2)
  seconds.size >= min_waver_seconds
    and 2 * seconds.count(second => variance(second) > least) > seconds.size
}

// Returns whether the tone is too far from this speed, and not by chance. It may be so on average,
// or a third of the time, or swing widely in the few moments when it's heard.
pub fn Course.differs_from(self, speed: F64) -> Bool {
  (spread, noise) = (variance(@speeds).sqrt(), @noise.sqrt())
  far = max(max_speed_gap, 2.0 * noise)
  (@speed() - speed).abs() > max(max_speed_gap, max(4.0 * @error(), spread - noise))
    or 3 * @speeds.count(own => (own - speed).abs() > far) > @spans.size
    or spread > 2.5 * far
}

// Returns whether taking away the other tone's speeds leaves this one steadier. That shows wow
// which is too slight to stand out from this tone's own noise. Either may be unheard.
pub fn Course.moves_with(self, other: Course) -> Bool {
  (own, theirs) = (@during(other), other.during(self))
  left = List.filled_by(own.speeds.size, at => own.speeds[at] - theirs.speeds[at])
  own.is_heard() and variance(left) < variance(own.speeds)
}
