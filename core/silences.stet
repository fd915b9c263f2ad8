// Notices where the player's hum has been silenced, as in a lead-in or a pause.
//
// That hum is measured over many seconds, and so is carried on through a short silence. Subtracting
// it there would add it.

import ./bands { Band, Phasor, hops_per_second }
import ./runs { Run, runs }
import ./statistics { largest_around }

// The bands are heard within this many hops at once, so that hiss averages out.
const reach = 5

// The hum is missing where the bands hold under this share of it, for this many hops. A second of
// silence is heard as a little longer, once the sound on each side has been left out.
const max_share = 0.25
const min_size = hops_per_second * 3 / 5

// The tape's hum can cancel the player's for as long, but that leaves a tone. So for half of those
// hops there has to be under this share of the hum, or only hiss, of which less holds still.
const max_empty_share = 0.05
const max_still_share = 0.8

// Around one edge, the amplitudes of all that's heard, of the part that holds still, and of the hum
// that was found. Each band counts by the amplitude of that hum.
data Instant { heard: F64 = 0.0, still: F64 = 0.0, found: F64 = 0.0 }
Instant is vector

fn Instant.is_empty(self) -> Bool {
  @still <= max(max_empty_share * @found, max_still_share * @heard)
}

// Returns the runs of edges where one channel's bands don't hold the `hum` that was found in them.
pub fn silences_in(heard: [Band], hum: [Band], channel: Size) -> List<Run> {
  edges = hum[0].phasors.size
  var instants = List.filled(edges, Instant {})
  for at, band in hum {
    if band.channel == channel { add_band(heard[at].phasors, band.phasors, edit instants) }
  }

  // Where what was found tails off into hiss, it's judged by its level nearby.
  found = instants.map(instant => instant.found)
  is_missing = List.filled_by(edges, edge => {
    nearby = largest_around(found, edge, min_size / 2)
    instants[edge].still <= max_share * (found[edge] * nearby).sqrt()
  })

  runs(is_missing)
    .filter(run => is_silence(run, instants))
    .map(run => Run { start: max(run.start - reach, 0), end: min(run.end + reach, edges) })
}

fn is_silence(run: Run, instants: [Instant]) -> Bool {
  empty_hops = instants[run.start..run.end].count(instant => instant.is_empty())
  run.end - run.start >= min_size and empty_hops >= min_size / 2
}

fn add_band(heard: [Phasor], hum: [Phasor], edit instants: [Instant]) {
  turned = List.filled_by(hum.size, edge => heard[edge] * hum[edge].mirrored())
  sizes = turned.map(phasor => phasor.amplitude())
  for edge, edit instant in instants {
    var total = Phasor {}
    for near in max(edge - reach, 0)..min(edge + reach + 1, hum.size) {
      total += turned[near]
      instant.heard += sizes[near]
      instant.found += hum[near].power()
    }

    instant.still += total.amplitude()
  }
}
