fn heard(speed: F64, weight: F64) -> List<Measurement> {
  List.filled(300, Measurement { speed, weight })
}

fn nothing() -> List<Measurement> { List.filled(300, Measurement {}) }

test "a band's turning corrects the speed that it was tuned to" {
  tones = [(0.49, 100.0), (-0.49, 198.0), (0.47, 0.0)].map(((turns, weight)) => Tone {
    level: 0.0,
    turns,
    weight,
    trust: weight,
  })

  band = Heard { channel: 0, harmonic: 2, turns_per_hop: 2.0, tones }
  [first, second] = measure(band, [1.02, 1.02]) else panic("two hops")
  expect first.speed.is_near(1.03, 1e-12) and second.speed.is_near(1.0, 1e-12)
  expect first.weight.is_near(400.0 * tau * tau, 1e-9) and second.weight == 0.0
}

test "bands that agree are averaged by weight" {
  var pool = nothing()
  _ = add_band(edit pool, heard(1.020, 1.0), 1)
  _ = add_band(edit pool, heard(1.024, 3.0), 7)
  expect pool.all(pooled => pooled.speed.is_near(1.023, 1e-12) and pooled.weight == 4.0)
}

test "a clear tone that disagrees with a lower harmonic is ignored" {
  var pool = heard(1.0, 1.0)
  _ = add_band(edit pool, heard(1.02, 1e6), each(2, 5))
  expect pool == heard(1.0, 1.0)
}

test "a high harmonic isn't believed alone, and nor is an impossible speed" {
  var pool = nothing()
  _ = add_band(edit pool, heard(1.0, 1e6), 4)
  _ = add_band(edit pool, heard(60.0 / 50.0, 1e6), 1)
  _ = add_band(edit pool, heard(50.0 / 60.0, 1e6), 1)
  expect pool == nothing()
}

test "a high harmonic carries on through a short gap in the lower ones" {
  var pool = heard(1.0, 1.0)
  pool[100..200].fill(Measurement {})
  _ = add_band(edit pool, heard(1.0, 1.0), 7)
  expect pool[100..200] == heard(1.0, 1.0)[100..200]
}
