// Devices often read a steady few meters high or low. This finds one offset for each hike, and adds
// it to the hike's heights.
import ./courses { Course }
import ./differences
import ./geo { Point }
import ./hikes { Hike, Note }
import ./offsets { Offset }
import ./spot { Limits }

// Returns an offset for each hike, of at most `limit` meters.
pub fn find_offsets(given: [Hike], limit: F64, limits: Limits) -> List<Offset> {
  // No hike is to move by more than the limit, and a fixed one not at all.
  claim result.size == given.size
  claim every i, offset in result {
    offset.decimeters == 0
      or (not given[i].is_fixed and (F64(offset.decimeters) / 10.0).abs() <= limit)
  }

  all = given.map(hike => Course.new(hike.line, limits))
  offsets.choose(
    given.map(hike => hike.is_fixed),
    limit,
    (hike, other) => length_with(all[hike], all[other]),
    (hike, other) => {
      differences.measure(all[hike], all[other], all[hike].stretches_with(all[other]))
    },
  )
}

// Lengths are compared in whole meters, so that rounding doesn't decide a tie.
fn length_with(course: Course, other: Course) -> Int? {
  stretches = course.stretches_with(other)
  if stretches.is_empty() { return none }
  courses.total_length(stretches).round().to_int() else panic("a hike's length is finite")
}

// Whether the point has gone straight up by this much, to the nanometer.
spec fn is_moved_by(before: Point, after: Point, decimeters: Int) -> Bool {
  if decimeters == 0 { return identical(after, before) }
  identical(after.ground, before.ground)
    and identical(after.height, (before.height + F64(decimeters) / 10.0).round_to(9))
}

// Returns the hikes and their notes at their leveled heights.
pub fn apply(given: [Hike], chosen: [Offset]) -> List<Hike> {
  // All of a hike moves by its one offset, and so does each of its notes that has an elevation.
  claim result.size == given.size
  claim every i, hike in result {
    hike.line.size == given[i].line.size
      and every j, point in hike.line { is_moved_by(given[i].line[j], point, chosen[i].decimeters) }
  }

  claim every i, hike in result {
    hike.notes.size == given[i].notes.size and every j, note in hike.notes {
      before = given[i].notes[j]
      note.has_height == before.has_height
        and is_moved_by(
          before.point,
          note.point,
          if before.has_height { chosen[i].decimeters } else { 0 },
        )
    }
  }

  List.filled_by(given.size, i => raised_hike(given[i], chosen[i].decimeters))
}

fn raised_hike(hike: Hike, decimeters: Int) -> Hike {
  Hike {
    ..hike,
    line: hike.line.map(point => raised(point, decimeters)),
    notes: hike.notes.map(note => {
      Note { ..note, point: raised(note.point, if note.has_height { decimeters } else { 0 }) }
    }),
  }
}

// Rounding to a nanometer gives the very number that a member would get by typing in the sum. One
// that's a hair off can be sampled differently, or fall on the other side of the height gap.
fn raised(point: Point, decimeters: Int) -> Point {
  if decimeters == 0 { return point }
  Point { ..point, height: (point.height + offsets.meters(decimeters)).round_to(9) }
}
