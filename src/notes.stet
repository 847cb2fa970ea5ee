// Moves a member's note to the nearest segment of its own hike.
import ./geo { Point }
import ./hikes { Hike, Note }
import ./layout { Step }
import ./network { Network, Segment }
import ./spot { Limits }

pub data Placement { segment: Int, point: Point }

// Returns the placements of each hike's notes.
pub fn place_all(drawn: [Hike], built: Network, limits: Limits) -> List<List<Placement>> {
  // Every note is kept, and is placed by the route of its own hike.
  claim result.size == drawn.size
  claim every i, hike in drawn {
    result[i].size == hike.notes.size and every j, note in hike.notes {
      identical(result[i][j], place(note, built.routes[i].steps, built.segments, limits))
    }
  }

  List.filled_by(drawn.size, i => {
    drawn[i].notes.map(note => place(note, built.routes[i].steps, built.segments, limits))
  })
}

fn place(note: Note, steps: [Step], segments: [Segment], limits: Limits) -> Placement {
  // Whatever its elevation, a note moves beyond the tolerance only as far as it has to.
  claim every step in steps {
    every leg in geo.legs(segments[step.segment].line) {
      moved(note, result.point)
        <= max(millimeters(limits.reach()), moved(note, leg.nearest(note.point)))
    }
  }

  claim any step in steps { step.segment == result.segment }
  claim identical(result.point, nearest_point(note, segments[result.segment].line))
  claim every step in steps {
    separation(note, result.point)
      <= separation(note, nearest_point(note, segments[step.segment].line))
  }

  // If several segments are equally near, the note goes to the one that's walked first.
  claim any i, step in steps {
    step.segment == result.segment and every earlier in steps[..i] {
      separation(note, result.point)
        < separation(note, nearest_point(note, segments[earlier.segment].line))
    }
  }

  nearest = steps.min_by(step => separation(note, nearest_point(note, segments[step.segment].line)))
  segment = nearest?.segment else panic("a route has a segment")
  Placement { segment, point: nearest_point(note, segments[segment].line) }
}

// A note's elevation counts if it has one, so that a note on a bridge stays off the path below.
fn height_weight(note: Note) -> F64 {
  if note.has_height { 1.0 } else { 0.0 }
}

fn separation(note: Note, point: Point) -> Int {
  millimeters(note.point.distance(point).hypot(height_weight(note) * note.point.rise(point)))
}

// Returns the distance on the map.
fn moved(note: Note, point: Point) -> Int { millimeters(note.point.distance(point)) }

// Distances are compared in whole millimeters, so that rounding doesn't decide a tie.
fn millimeters(meters: F64) -> Int {
  (meters * 1000.0).round().to_int() else panic("both points are on the earth")
}

fn nearest_point(note: Note, line: [Point]) -> Point {
  // It's the nearest point of one of the line's legs, and no other leg's is nearer.
  claim any leg in geo.legs(line) {
    identical(result, leg.nearest(note.point, height_weight(note)))
  }

  claim every leg in geo.legs(line) {
    separation(note, result) <= separation(note, leg.nearest(note.point, height_weight(note)))
  }

  feet = geo.legs(line).map(leg => leg.nearest(note.point, height_weight(note)))
  feet.min_by(foot => separation(note, foot)) else panic("a segment has a leg")
}
