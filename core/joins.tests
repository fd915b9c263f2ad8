import random
import ./tapes { Deck, Wow }

const steady = Deck {}
const wavering = Deck { wows: [Wow { hertz: 0.6, depth: 0.012 }, Wow { hertz: 1.7, depth: 0.007 }] }

// Ten seconds of timings, with a step of this size and width in hop 250.
fn stepped(deck: Deck, size: F64, width: F64) -> List<Timing> {
  var rng = random.new(1)
  List.filled_by(501, edge => {
    step = size * (0.5 + 0.5 * (0.85 * (F64(edge) - 250.3) / width).tanh())
    lead = 50.0 * deck.recorded_time(0.02 * F64(edge)) - F64(edge)
    Timing { lead: lead + step + 0.0015 * rng.normal(), weight: 4e5 }
  })
}

fn restarts(timings: [Timing]) -> Size { timings.count(timing => timing.is_restart) }

test "a sharp step is cut out, and leaves the speed as it was" {
  (deck, size) = each((steady, 0.01), (steady, -0.3), (wavering, 0.05), (wavering, -0.3))
  var timings = stepped(deck, size, join_width)
  estimates = smooth_between_joins(edit timings)
  expect timings[251].is_restart and restarts(timings[..247]) + restarts(timings[255..]) == 0
  for hop in 230..270 {
    expect estimates[hop].speed.is_near(deck.speed_at(0.02 * (F64(hop) + 0.5)), 0.002)
  }
}

test "a wide step is the tape's own, and is left in" {
  // A step that's both slight and quick could be either, and is cut so that it gets flagged.
  (size, width) = each((0.0, 2.0), (0.05, 4.0), (0.1, 2.0), (-0.3, 2.0), (-0.3, 4.0))
  var timings = stepped(each(steady, wavering), size, width)
  _ = smooth_between_joins(edit timings)
  expect restarts(timings) == 0
}

test "a step that another sound hides is cut out, whatever its shape" {
  var timings = stepped(wavering, 0.1, each(join_width, 2.0))
  for edit timing in timings[247..255] { (timing.weight, timing.is_disturbed) = (0.0, true) }
  _ = smooth_between_joins(edit timings)
  expect restarts(timings[247..257]) > 0
}
