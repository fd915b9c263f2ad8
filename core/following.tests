import ./tapes { Deck, bad_wow }

const wavering = Deck { speed: 1.03, wows: bad_wow }
const steady = Deck { speed: 0.98 }

// Returns which hops are left weak, on a tape whose hum is clear but for a gap that starts at 250.
fn weak_around_gap(deck: Deck, gap: Size, has_restart: Bool) -> List<Bool> {
  timings = List.filled_by(501, edge => {
    is_hidden = 250 <= edge < 250 + gap
    Timing {
      lead: 50.0 * deck.recorded_time(0.02 * F64(edge)) - F64(edge),
      weight: if is_hidden { 0.0 } else { 4e5 },
      is_restart: has_restart and edge == 250 + gap,
      is_disturbed: is_hidden,
    }
  })

  followed_speeds(timings, min_weight: 1.0).map(speed => speed is none)
}

test "the hum is followed through a gap only if the speed in it is sure" {
  expect not weak_around_gap(steady, 12, false).has(true)
  expect not weak_around_gap(wavering, 2, false).has(true)
  expect weak_around_gap(wavering, 12, false)[250..262].count(is_weak => is_weak) >= 8
}

test "a long gap or a restart is flagged, however steady the tape" {
  (gap, has_restart) = each((20, false), (4, true), (0, true))
  expect runs(weak_around_gap(steady, gap, has_restart)) == [Run { start: 249, end: 250 + gap }]
}
