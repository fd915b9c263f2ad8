// Pools what the harmonics of the hum say about the tape's timing.
//
// The harmonics keep in step with one another, so we remember where each one stands. When a band
// comes back from under another sound, it still tells the time, and one that's out of step shows
// up.

import math
import ./bands { hops_per_second, overlap }
import ./evidence { Heard, channel_count, wrapped }
import ./smoothing { Timing }

// The hum can be picked up again after it has been hidden for this many hops.
pub const max_hidden_hops = hops_per_second * 3 / 10

// A memory's weight halves in about half a second, so a band whose hum has changed is soon learned
// again. Below the least weight, it's forgotten.
const memory_decay = 0.97
const min_memory = 1e-3

// A band is out of step if it's this many standard errors from the others, and over 20 µs.
const max_miss = 4.0
const harmless_miss = 0.001

// Of two bands that disagree, one is only believed if it has this share of their weight.
const deciding_share = 0.9

// A lead that's this many hops from the expected one has jumped.
const min_jump = 0.04

// The hum has stopped, and isn't just hidden, if its bands have less than this share of its power.
const min_power_share = 0.25

// A timing is disturbed if it's left with no more than this share of its bands' weight.
const disturbed_share = 0.25

// How far the hum's lead may wander in a hop from that of the speeds it was tuned to.
const tuned_drift = 0.01
const untuned_drift = 1.0

// Returns the timing at each edge. The bands were tuned to `speeds`. Unless `is_tuned`, those are
// only a guess, which is too poor to count the hum's turns across a gap.
pub fn pool_timings(bands: [Heard], speeds: [F64], is_tuned: Bool) -> List<Timing> {
  // Two channels often carry the same noise, so together they only count as one.
  copies = F64(overlap * channel_count(bands))
  var pool = Pool { bands, memories: List.filled(bands.size, Memory {}) }
  var timings = List<Timing>(), tuned_lead = 0.0, gap = 0
  for edge in 0..speeds.size + 1 {
    if edge > 0 { tuned_lead += speeds[edge - 1] - 1.0 }
    pool.age(if is_tuned { tuned_drift } else { untuned_drift })
    if gap > 0 and (gap > max_hidden_hops or not is_tuned or pool.has_stopped(edge)) {
      pool.forget()
    }

    var votes = pool.votes(edge)
    if pool.last_before_jump(votes, edge) is some(last) {
      // The bands that happened to stay in step were crossing the jump too.
      for edit timing in timings[max(last + 1, edge - max_hidden_hops / 2)..] {
        timing.weight = 0.0
      }

      pool.forget()
      votes = pool.votes(edge)
    }

    is_restart = pool.memories.all(memory => memory.weight == 0.0)
    drop_out_of_step(edit votes)
    own_weight = math.sum_of(votes, vote => pool.own_weight(vote.band, edge))

    // With nothing remembered, any lead will do.
    vote = if is_restart {
      Lead { lead: pool.expected_lead, weight: own_weight }
    } else {
      average(votes)
    }

    if vote.weight > 0.0 { pool.learn(vote, votes, edge) }
    gap = if vote.weight > 0.0 { 0 } else { gap + 1 }

    full_weight = math.sum_of(bands, band => band.tones[edge].weight * band.sharpness())
    timings.push(Timing {
      lead: tuned_lead + if vote.weight > 0.0 { vote.lead } else { pool.expected_lead },
      weight: vote.weight / copies,
      is_restart,
      is_disturbed: vote.weight == 0.0 or own_weight <= disturbed_share * full_weight,
    })
  }

  timings
}

// How far a band stands ahead of the pooled lead, and its level at the edge where it last counted.
data Memory { offset: F64 = 0.0, weight: F64 = 0.0, level: F64 = 0.0, edge: Size = 0 }

// A lead, beyond that of the speeds that the bands were tuned to.
data Lead { lead: F64, weight: F64 }

// The lead that one band gives. It has no weight if we don't know where the band stands.
data Vote { band: Size, harmonic: Size, lead: F64, weight: F64 }

type Pool {
  bands: [Heard],
  memories: List<Memory>,
  // A phase only gives the lead to within whole turns, so we take the one that's nearest to this.
  // It's slow to follow a faint band, which could lead the others a turn astray.
  expected_lead: F64 = 0.0,
  expected_variance: F64 = 0.0,
}

fn Pool.age(edit self, drift: F64) {
  @expected_variance += drift * drift
  for edit memory in @memories {
    memory.weight = if memory.weight < min_memory { 0.0 } else { memory.weight * memory_decay }
  }
}

fn Pool.forget(edit self) { @memories.fill(Memory {}) }

fn Pool.has_stopped(self, edge: Size) -> Bool {
  var power = 0.0, remembered = 0.0
  for at, memory in @memories {
    if memory.weight == 0.0 { continue }
    power += (2.0 * @bands[at].tones[edge].level).exp()
    remembered += (2.0 * memory.level).exp()
  }

  power < min_power_share * remembered
}

// Returns the weight that a band has by itself, as a lead.
fn Pool.own_weight(self, at: Size, edge: Size) -> F64 {
  @bands[at].tones[edge].trust * @bands[at].sharpness()
}

// Returns how far a band is ahead of where it would stand at this lead.
fn Pool.miss(self, at: Size, edge: Size, lead: F64) -> F64 {
  band = @bands[at]
  expected_turns = (lead + @memories[at].offset) * band.turns_per_hop
  wrapped(band.tones[edge].turns - expected_turns) / band.turns_per_hop
}

fn Pool.votes(self, edge: Size) -> List<Vote> {
  var votes = List<Vote>()
  for at, band in @bands {
    (own, remembered) = (@own_weight(at, edge), @memories[at].weight)
    if own == 0.0 { continue }
    votes.push(Vote {
      band: at,
      harmonic: band.harmonic,
      lead: @expected_lead + @miss(at, edge, @expected_lead),
      weight: own * remembered / (own + remembered),
    })
  }

  votes
}

// After a long jump in the hum, each harmonic is off by a different part of its turn. If the bands
// disagree, and those that jumped hold a third of the hum's power, returns the last edge at which
// they were all in step.
fn Pool.last_before_jump(self, votes: [Vote], edge: Size) -> Size? {
  _ = try furthest_out_of_step(votes)
  jumped = votes.filter(vote => {
    was_in_step = vote.weight > 0.0 and edge - @memories[vote.band].edge <= max_hidden_hops
    was_in_step and (vote.lead - @expected_lead).abs() > min_jump
  })

  if 3.0 * @power(jumped) <= @power(votes) { return none }
  jumped.map(vote => @memories[vote.band].edge).min()
}

fn Pool.power(self, votes: [Vote]) -> F64 {
  math.sum_of(votes, vote => vote.weight / @bands[vote.band].sharpness())
}

fn Pool.learn(edit self, pooled: Lead, votes: [Vote], edge: Size) {
  share = @expected_variance / (@expected_variance + 1.0 / pooled.weight)
  @expected_lead += share * (pooled.lead - @expected_lead)
  @expected_variance *= 1.0 - share
  for vote in votes {
    // A disturbance doesn't average out, so a doubted band teaches less than its weight suggests.
    tone = @bands[vote.band].tones[edge]
    weight = @own_weight(vote.band, edge) * tone.trust / tone.weight
    miss = @miss(vote.band, edge, pooled.lead)
    edit memory = @memories[vote.band]
    memory.weight += weight
    memory.offset += miss * weight / memory.weight
    (memory.level, memory.edge) = (tone.level, edge)
  }
}

fn average(votes: [Vote]) -> Lead {
  weight = math.sum_of(votes, vote => vote.weight)
  Lead { lead: math.sum_of(votes, vote => vote.weight * vote.lead) / weight, weight }
}

// Leaves the bands that agree, or none if it's unclear which are right.
fn drop_out_of_step(edit votes: List<Vote>) {
  while furthest_out_of_step(votes) is some(furthest) {
    total = average(votes).weight
    if votes.count(vote => vote.weight > 0.0) == 2 {
      votes.retain(vote => vote.weight > deciding_share * total)
      return
    }

    // It takes two harmonics to outvote a band, and together they have to weigh more than it does.
    dropped = votes.remove(furthest)
    voters = votes.filter(vote => vote.weight > 0.0)
    if dropped.weight > total / 2.0 or voters.all(vote => vote.harmonic == voters[0].harmonic) {
      votes.clear()
    }
  }
}

fn furthest_out_of_step(votes: [Vote]) -> Size? {
  all = average(votes)
  var furthest: Size? = none, worst = max_miss * max_miss
  for at, vote in votes {
    others = all.weight - vote.weight
    if vote.weight == 0.0 or others <= 0.0 { continue }
    miss = (vote.lead - all.lead) * all.weight / others
    surprise = miss * miss / (1.0 / vote.weight + 1.0 / others + harmless_miss * harmless_miss)
    if surprise > worst { (furthest, worst) = (at, surprise) }
  }

  furthest
}
