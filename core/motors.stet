// Sets aside a motor that drowns one of the hum's first harmonics, as a refrigerator's can.
//
// Such a tone is as faint and lasting as hum, and the lowest tone is the one that's believed. But
// the hum's other harmonics are still there, and they agree with each other and not with it.

import parallel
import ./course { Course, course_block_size, max_speed_gap }
import ./evidence { Heard, Measurement, disagreement, highest_anchor, measure }
import ./format { max_mains_error }
import ./runs { Run, runs }
import ./statistics { mean, variance }

// A tone plainly wavers if its speed has this many times the variance that's otherwise explained.
const plain_waver = 4.0

// Takes a vote in each block. The bands were tuned to `speeds`.
pub fn drop_motors(edit bands: [Heard], speeds: [F64]) {
  verdicts = parallel.filled_by(speeds.size.ceil_div(course_block_size), block => {
    (start, end) = (block * course_block_size, min((block + 1) * course_block_size, speeds.size))
    voters = bands.map(band => Voter(band.excerpt(start, end), speeds[start..end]))
    voters.map(voter => if voter.band.harmonic <= highest_anchor {
      verdict_on(voter, voters)
    } else {
      Verdict.open
    })
  })

  // Singing hides the other harmonics for long stretches, and the motor runs on meanwhile. So a
  // tone that loses is left out until it's upheld, and for a block more, in which the motor may
  // have started or stopped.
  for at, edit band in bands {
    for doubted in runs(verdicts.map(block => block[at] != :upheld)) {
      if not verdicts[doubted.start..doubted.end].any(block => block[at] == :outvoted) { continue }
      start = max(doubted.start - 1, 0) * course_block_size
      end = min((doubted.end + 1) * course_block_size, band.tones.size)
      band.drop(Run { start, end })
    }
  }
}

// A tone is upheld if another harmonic agrees with it, and no more agree against it.
type Verdict = outvoted | upheld | open

data Voter { band: Heard, tuned: List<F64>, heard: List<Measurement> }

fn Voter.new(take band: Heard, speeds: [F64]) -> Voter {
  Voter { heard: measure(band, speeds), band, tuned: speeds }
}

// How much faster a harmonic says that the tape ran than the suspect does.
data Vote { harmonic: Size, offset: F64 }

fn verdict_on(suspect: Voter, voters: [Voter]) -> Verdict {
  votes = voters.filter_map(voter => {
    offset = try disagreement(suspect.heard, voter.heard)
    if offset.abs() > max_speed_gap and wavers_alone(suspect, voter) { return none }
    Vote { harmonic: voter.band.harmonic, offset }
  })

  allies = harmonics_near(0.0, votes)
  against = votes.filter(vote => vote.offset.abs() > max_speed_gap)
  is_outvoted = against.any(vote => {
    rivals = harmonics_near(vote.offset, against)
    rivals.size > allies.size and not are_overtones(rivals)
  })

  if is_outvoted { :outvoted } else if allies.size > 1 { :upheld } else { :open }
}

// All that's on the tape wavers together, so a tone that holds still is the player's own hum, and
// has no vote. Noise and beats make a tone waver too, but they move its level as much as its phase.
fn wavers_alone(suspect: Voter, voter: Voter) -> Bool {
  var own = List<F64>(), other = List<F64>(), level_changes = List<F64>()
  for hop, heard in suspect.heard {
    if heard.weight == 0.0 or voter.heard[hop].weight == 0.0 { continue }
    own.push(heard.speed)
    other.push(voter.heard[hop].speed)
    level_changes.push(suspect.band.tones[hop + 1].level - suspect.band.tones[hop].level)
  }

  // A buzz at a band's edge is only heard in scraps, which are too noisy to show that it's still.
  is_scrap = 4 * other.size < suspect.heard.count(heard => heard.weight > 0.0)
  is_at_mains = (mean(other) - 1.0).abs() <= max_mains_error
  if is_scrap and is_at_mains and Course(suspect.band, suspect.tuned).plainly_wavers() {
    return true
  }

  noise = variance(level_changes) / suspect.band.sharpness()
  variance(own) > plain_waver * max(variance(other), noise)
}

// Each harmonic counts once, in however many channels it's heard.
fn harmonics_near(offset: F64, votes: [Vote]) -> List<Size> {
  var harmonics = List<Size>()
  for vote in votes {
    if (vote.offset - offset).abs() <= max_speed_gap { harmonics.push_unique(vote.harmonic) }
  }

  harmonics
}

// A note near the second harmonic has overtones near the fourth and sixth, which all agree too.
pub fn are_overtones(harmonics: [Size]) -> Bool {
  var divisor = 0
  for harmonic in harmonics { divisor = divisor.gcd(harmonic) }
  divisor > 1
}
