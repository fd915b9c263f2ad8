import ./evidence { Tone }

// Four harmonics of a tape with the given lead at each edge. Each stands at its own phase.
fn bands_of(lead: fn(Size) -> F64) -> List<Heard> {
  List.filled_by(4, at => Heard {
    channel: 0,
    harmonic: at + 1,
    turns_per_hop: F64(at + 1),
    tones: List.filled_by(101, edge => Tone {
      level: 0.0,
      turns: wrapped(F64(at + 1) * lead(edge) + 0.3 * F64(at * at)),
      weight: 1000.0,
      trust: 1000.0,
    }),
  })
}

fn pooled(bands: [Heard]) -> List<Timing> { pool_timings(bands, List.filled(100, 1.0), true) }

fn hide(edit band: Heard, start: Size, end: Size) {
  for edit tone in band.tones[start..end] { (tone.weight, tone.trust) = (0.0, 0.0) }
}

fn restarts_after_first(timings: [Timing]) -> Bool { timings[1..].any(timing => timing.is_restart) }

test "bands that come and go leave no step in the lead" {
  var bands = bands_of(edge => 0.001 * F64(edge))
  for at, edit band in bands { hide(edit band, 20 + 10 * at, 45 + 10 * at) }
  timings = pool_timings(bands, List.filled(100, 1.02), true)
  for edge, timing in timings { expect timing.lead.is_near(0.021 * F64(edge), 1e-9) }
  expect not restarts_after_first(timings)
}

test "a band that's out of step is left out" {
  var bands = bands_of(_ => 0.0)
  for edit tone in bands[each(0, 1, 2)].tones[50..60] { tone.turns += 0.035 }
  expect pooled(bands).all(timing => timing.lead.abs() < 1e-9 and timing.weight > 0.0)
}

test "two bands that disagree, or a clear one that's outvoted, settle nothing" {
  var bands = bands_of(_ => 0.0)
  for edit tone in bands[3].tones[50..55] { tone.turns += 0.1 }
  for hidden in 0..each(0, 2) { hide(edit bands[hidden], 0, 101) }
  expect pooled(bands)[50..55].all(timing => timing.weight == 0.0)
}

test "the hum is picked up again after it has been hidden for a moment" {
  var bands = bands_of(edge => if edge < 55 { 0.0 } else { 0.02 })
  for edit band in bands { hide(edit band, 50, 60) }
  timings = pooled(bands)
  expect timings[60].lead.is_near(0.02, 1e-9) and not restarts_after_first(timings)
}

test "the hum restarts after a long gap, or if it stopped" {
  (end, level) = each((70, 0.0), (55, -1.0))
  var bands = bands_of(_ => 0.0)
  for edit band in bands {
    hide(edit band, 50, end)
    for edit tone in band.tones[50..end] { tone.level = level }
  }

  expect pooled(bands)[end].is_restart
}

test "the hum restarts after a jump that leaves only some harmonics in step" {
  jump = each(0.25, 0.5, 0.7)
  timings = pooled(bands_of(edge => if edge < 50 { 0.0 } else { jump }))
  expect timings[50].is_restart and timings[50..].all(timing => timing.weight > 0.0)
}
