// Keeps the buzz of the deck that plays the tape from setting the pitch.
//
// That buzz holds still at the mains' own harmonics, however the tape runs. But so does the hum of
// a tape that runs true, so still tones are only doubted where a rival could be the tape's hum. If
// the rival wavers, it's the tape's. If it's steady, it may as well be a motor.

import parallel
import ./course { Course, course_block_size, max_speed_gap }
import ./evidence { Heard, highest_anchor, max_speed_error }
import ./format { max_mains_error }
import ./motors { are_overtones }
import ./runs { Run, runs }

// A band has lost its tone if its level has fallen by this much, which is 6 dB.
const min_fall = 0.7

// Drops the tones that may be the player's, wherever their rival is the tape's. Returns the edges
// where it can't be told whose hum is whose. The bands were tuned to `speeds`.
pub fn drop_buzz(edit bands: [Heard], speeds: [F64]) -> List<Run> {
  blocks = parallel.filled_by(speeds.size.ceil_div(course_block_size), block => {
    Block(courses_in(block, bands, speeds))
  })

  // What's found in a block holds for its neighbors too, in which the rival may start or stop.
  var unsettled = List<Run>()
  for disputed in disputed_runs(blocks) {
    has_doubt = blocks[disputed.start..disputed.end].any(block => block.rival?.is_tapes == false)
    for at in max(disputed.start - 1, 0)..min(disputed.end + 1, blocks.size) {
      edges = edges_of(at, speeds.size)
      nearby = blocks[max(at - 1, 0)..min(at + 2, blocks.size)]
      if has_doubt and not nearby.any(block => block.rival?.is_tapes == true) {
        unsettled.push(edges)
        continue
      }

      for index, edit band in bands {
        if nearby.any(block => block.suspects.has(index)) { band.drop(edges) }
      }
    }
  }

  unsettled
}

// Drops every tone that holds still. Once the caller has named the player, they need no rival.
pub fn drop_still(edit bands: [Heard], speeds: [F64]) {
  blocks = parallel.filled_by(speeds.size.ceil_div(course_block_size), block => {
    still_bands(courses_in(block, bands, speeds))
  })

  for block, still in blocks {
    for at in still { bands[at].drop(edges_of(block, speeds.size)) }
  }
}

fn courses_in(block: Size, bands: [Heard], speeds: [F64]) -> List<Course> {
  // The last block reaches back, so that it has as much to go on as the others.
  end = min((block + 1) * course_block_size, speeds.size)
  start = max(end - course_block_size, 0)
  bands.map(band => Course(band.excerpt(start, end), speeds[start..end]))
}

fn edges_of(block: Size, hop_count: Size) -> Run {
  Run { start: block * course_block_size, end: min((block + 1) * course_block_size, hop_count + 1) }
}

// Returns the runs of blocks that have a rival. Singing can hide one for a long time, so it lasts
// until its band is heard again or falls quiet.
fn disputed_runs(blocks: [Block]) -> List<Run> {
  var is_disputed = blocks.map(block => block.rival is not none)
  for at, block in blocks {
    rival = block.rival else continue
    for direction in [-1, 1] {
      var next = at + direction
      while blocks.get(next) is some(other) and other.rival is none and other.hides(rival) {
        is_disputed[next] = true
        next += direction
      }
    }
  }

  runs(is_disputed)
}

// A tone that could be the tape's hum, and disagrees with those that hold still.
data Rival { band: Size, level: F64, is_tapes: Bool }

// `suspects` are the bands that may hold the player's buzz. `covers` has the level of each band in
// which no tone was heard.
data Block { rival: Rival?, suspects: List<Size>, covers: List<F64?> }

fn Block.new(courses: [Course]) -> Block {
  var suspects = still_bands(courses)
  rival = rival_of(suspects, courses)

  // A band that's tuned to a wavering tape catches scraps of buzz too, even of the next harmonic.
  if rival is some(found) and courses[found.band].plainly_wavers() {
    for at, course in courses {
      if not course.moves_with(courses[found.band]) { suspects.push_unique(at) }
    }
  }

  covers = courses.map(course => if course.is_heard() { none } else { course.level })
  Block { rival, suspects, covers }
}

fn Block.hides(self, rival: Rival) -> Bool {
  @covers[rival.band] is some(level) and level > rival.level - min_fall
}

// Returns the bands whose tones hold still at the mains' own harmonics, the clearest first. Only
// that one has to be right on its harmonic, since noise puts the others further off.
fn still_bands(courses: [Course]) -> List<Size> {
  var still = List<Size>()
  for at, course in courses {
    if course.is_heard() and (course.speed() - 1.0).abs() <= max_speed_gap and course.is_steady() {
      still.push(at)
    }
  }

  if still.is_empty() { return [] }
  moving = courses.filter(course => course.is_heard() and not course.is_steady())
  still.retain(at => not moving.any(other => courses[at].moves_with(other)))
  still.sort_by(at => courses[at].error())
  clearest = still.first() else return []
  if (courses[clearest].speed() - 1.0).abs() <= max_mains_error { still } else { [] }
}

fn rival_of(still: [Size], courses: [Course]) -> Rival? {
  clearest = courses[try still.first()]
  var rivals = List<Rival>()
  for at, course in courses {
    if still.has(at) or course.harmonic > highest_anchor { continue }

    // Any tone seems still if it's only heard before and after a rough patch.
    beside = course.during(clearest)
    if not beside.is_heard() or (beside.speed() - 1.0).abs() > max_speed_error { continue }
    if beside.plainly_wavers() or beside.differs_from(clearest.speed()) {
      is_tapes = course.plainly_wavers() or outvotes(course, still, courses)
      rivals.push(Rival { band: at, level: course.level, is_tapes })
    }
  }

  rivals.first_where(rival => rival.is_tapes) else rivals.first()
}

// A lone still tone is like any motor, and loses to two harmonics that agree. Several are a hum,
// and then a motor could have as many overtones as the rival has allies.
fn outvotes(rival: Course, still: [Size], courses: [Course]) -> Bool {
  var allies = List<Size>()
  for at, course in courses {
    if course.is_heard()
        and not still.has(at)
        and (course.speed() - rival.speed()).abs() <= max_speed_gap {
      allies.push_unique(course.harmonic)
    }
  }

  is_lone = still.all(at => courses[at].harmonic == courses[still[0]].harmonic)
  is_lone and allies.size > 1 and not are_overtones(allies)
}
