// Moves a member's note to the nearest segment of its own hike.
import ./geo { Decimals, Leg, Point }
import ./hikes { Hike, Note }
import ./layout { Step }
import ./network { Network, Segment }
import ./spot { Limits }

pub data Placement { segment: Int, point: Point }

fn Placement.rounded(self, decimals: Decimals?) -> Placement {
  if decimals is none { return self }
  Placement { ..self, point: @point.rounded(decimals) }
}

// Returns the placements of each hike's notes.
pub fn place_all(
  drawn: [Hike],
  built: Network,
  limits: Limits,
  decimals: Decimals?,
) -> List<List<Placement>> {
  // Every note is kept, and is placed by the route of its own hike.
  claim result.size == drawn.size
  claim every i, hike in drawn {
    result[i].size == hike.notes.size and every j, note in hike.notes {
      identical(
        result[i][j],
        place(note, built.routes[i].steps, built.segments, limits).rounded(decimals),
      )
    }
  }

  List.filled_by(drawn.size, i => {
    drawn[i].notes.map(note => {
      place(note, built.routes[i].steps, built.segments, limits).rounded(decimals)
    })
  })
}

fn place(note: Note, steps: [Step], segments: [Segment], limits: Limits) -> Placement {
  // Whatever its elevation, a note moves beyond the tolerance only as far as it has to.
  claim every step in steps {
    every leg in geo.legs(segments[step.segment].line) {
      moved(note, result.point)
        <= max(millimeters(limits.reach()), moved(note, leg.nearest(note.point)))
    }
  }

  claim any step in steps { step.segment == result.segment }
  claim identical(result.point, nearest_point(note, segments[result.segment].line, limits))
  claim every step in steps {
    rank(note, result.point, limits) <= best_rank(note, segments[step.segment], limits)
  }

  // If several segments are equally near, the note goes to the one that's walked first.
  claim any i, step in steps {
    step.segment == result.segment and every earlier in steps[..i] {
      rank(note, result.point, limits) < best_rank(note, segments[earlier.segment], limits)
    }
  }

  nearest = steps.min_by(step => best_rank(note, segments[step.segment], limits))
  segment = nearest?.segment else panic("a route has a segment")
  Placement { segment, point: nearest_point(note, segments[segment].line, limits) }
}

fn best_rank(note: Note, segment: Segment, limits: Limits) -> (Bool, Int) {
  rank(note, nearest_point(note, segment.line, limits), limits)
}

fn nearest_point(note: Note, line: [Point], limits: Limits) -> Point {
  // It's the nearest point of one of the line's legs, and no other leg's is nearer.
  claim any leg in geo.legs(line) { identical(result, foot(note, leg, limits)) }
  claim every leg in geo.legs(line) {
    rank(note, result, limits) <= rank(note, foot(note, leg, limits), limits)
  }

  feet = geo.legs(line).map(leg => foot(note, leg, limits))
  feet.min_by(point => rank(note, point, limits)) else panic("a segment has a leg")
}

// Returns the leg's nearest point in space if that's in reach, or else its nearest on the map.
fn foot(note: Note, leg: Leg, limits: Limits) -> Point {
  in_space = leg.nearest(note.point, height_weight(note))
  if is_in_reach(note, in_space, limits) { in_space } else { leg.nearest(note.point) }
}

// Orders places from the nearest. Those in reach come first, and among them a note's elevation
// counts, so that a note on a bridge stays off the path below. It may be far out, so it doesn't
// count among the others.
fn rank(note: Note, point: Point, limits: Limits) -> (Bool, Int) {
  if not is_in_reach(note, point, limits) { return (true, moved(note, point)) }
  rise = height_weight(note) * note.point.rise(point)
  (false, millimeters(note.point.distance(point).hypot(rise)))
}

fn height_weight(note: Note) -> F64 {
  if note.has_height { 1.0 } else { 0.0 }
}

fn is_in_reach(note: Note, point: Point, limits: Limits) -> Bool {
  moved(note, point) <= millimeters(limits.reach())
}

// Returns the distance on the map.
fn moved(note: Note, point: Point) -> Int { millimeters(note.point.distance(point)) }

// Distances are compared in whole millimeters, so that rounding doesn't decide a tie.
fn millimeters(meters: F64) -> Int {
  (meters * 1000.0).round().to_int() else panic("both points are on the earth")
}
