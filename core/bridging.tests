test "the correction fades toward a weak stretch" {
  found =
    bridge(List.filled_by(50, hop => if hop < 20 { 1.02 } else if hop < 30 { none } else { 1.0 }))
  expect found.speeds[14] == 1.02 and found.speeds[35] == 1.0
  expect found.speeds[20..30].all(speed => speed.is_near(1.01, 1e-12))
  for hop in 1..50 {
    expect 0.0 <= found.speeds[hop - 1] - found.speeds[hop] < 0.003
  }
}
