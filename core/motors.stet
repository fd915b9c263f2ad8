// Sets aside a motor that drowns one of the hum's first harmonics, as a refrigerator's can.
//
// Such a tone is as faint and lasting as hum, and the lowest tone is the one that's believed. But
// the hum's other harmonics are still there, and they agree with each other and not with it.

import parallel
import ./bands { hops_per_second }
import ./evidence { Heard, Measurement, disagreement, highest_anchor, measure }

// A vote is taken for each block, which is long enough for a singer to breathe in.
const block_size = 4 * hops_per_second

// The other harmonics are often hidden, so a tone that loses is left out of this many blocks on
// each side too.
const verdict_reach = 2

// Two tones agree if their speeds are this close. Following either then keeps the pitch within
// 0.3%.
const max_offset = 0.0025

// The bands were tuned to `speeds`.
pub fn drop_motors(edit bands: [Heard], speeds: [F64]) {
  verdicts = parallel.filled_by(speeds.size.ceil_div(block_size), block => {
    (start, end) = (block * block_size, min((block + 1) * block_size, speeds.size))
    voters = bands.map(band => Voter {
      harmonic: band.harmonic,
      heard: measure(band.excerpt(start, end), speeds[start..end]),
    })

    voters.map(voter => voter.harmonic <= highest_anchor and is_outvoted(voter, voters))
  })

  for at, edit band in bands {
    for block, is_motor in verdicts {
      if not is_motor[at] { continue }
      start = max(block - verdict_reach, 0) * block_size
      end = min((block + 1 + verdict_reach) * block_size, band.tones.size)
      for edit tone in band.tones[start..end] { tone.drop() }
    }
  }
}

data Voter { harmonic: Size, heard: List<Measurement> }

// How much faster a harmonic says that the tape ran than the suspect does.
data Vote { harmonic: Size, offset: F64 }

fn is_outvoted(suspect: Voter, voters: [Voter]) -> Bool {
  votes = voters.filter_map(voter => {
    Vote { harmonic: voter.harmonic, offset: try disagreement(suspect.heard, voter.heard) }
  })

  allies = harmonics_near(0.0, votes)
  against = votes.filter(vote => vote.offset.abs() > max_offset)
  against.any(vote => {
    rivals = harmonics_near(vote.offset, against)
    rivals.size > allies.size and not are_overtones(rivals)
  })
}

// Each harmonic counts once, in however many channels it's heard.
fn harmonics_near(offset: F64, votes: [Vote]) -> List<Size> {
  var harmonics = List<Size>()
  for vote in votes {
    if (vote.offset - offset).abs() <= max_offset { harmonics.push_unique(vote.harmonic) }
  }

  harmonics
}

// A note near the second harmonic has overtones near the fourth and sixth, which all agree too.
fn are_overtones(harmonics: [Size]) -> Bool {
  var divisor = 0
  for harmonic in harmonics { divisor = divisor.gcd(harmonic) }
  divisor > 1
}
