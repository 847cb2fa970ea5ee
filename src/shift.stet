// Measures how far a route is from the line that was drawn. It knows nothing of how the route was
// made, so it also serves as a check on that.
import ./geo { Leg, Point }

pub data Shift { largest: F64, mean: F64 }

// Returns none if the route strays beyond the tolerance.
//
// The largest shift is the Fréchet distance, rounded up by at most 4 mm: the shortest leash that
// lets one person walk the drawn line and another the route, with neither going backward. So a
// route that's reversed, or that leaves out a stretch that's walked twice, is far from its hike.
pub fn measure(drawn: [Point], route: [Point], tolerance: F64) -> Shift? {
  // The test takes legs to be straight. At 100 m, they're within a millimeter of the earth's curve.
  points = geo.subdivide(drawn, min(tolerance, 100.0))
  trail = geo.legs(geo.subdivide(route, min(4.0 * tolerance, 100.0)))

  var distances = List<F64>()
  is_close = can_keep_within(points, trail, tolerance, (point, legs) => {
    nearest = legs.map(leg => leg.nearest(point).distance(point)).min()
    distances.push(nearest else panic("a point that was reached is near a leg"))
  })

  if not is_close { return none }

  var too_short = 0.0, enough = tolerance
  while enough - too_short > 0.004 {
    leash = (too_short + enough) / 2.0
    if can_keep_within(points, trail, leash, (_, _) => {}) {
      enough = leash
    } else {
      too_short = leash
    }
  }

  Shift { largest: enough, mean: mean_along(points, distances) }
}

// Averages a value that each point has over the length of the line.
fn mean_along(line: [Point], values: [F64]) -> F64 {
  var total = 0.0
  for i, leg in geo.legs(line) { total += leg.length() * (values[i] + values[i + 1]) / 2.0 }
  length = geo.length(line)
  if length == 0.0 { values[0] } else { total / length }
}

// The earliest fraction of one of the route's legs that its walker can be at.
data Reach { leg: Int, from: F64 }

// This is Alt and Godau's test, which here visits only the legs that are in reach. It calls `visit`
// with each drawn point, and the legs that the route's walker can be on at that point.
fn can_keep_within(points: [Point], trail: [Leg], leash: F64, visit: fn(Point, [Leg])) -> Bool {
  if points[0].distance(trail[0].start) > leash { return false }

  var reached: List<Reach> = [Reach { leg: 0, from: 0.0 }], previous = points[0]
  for point in points {
    reached = advance(reached, Leg { start: previous, end: point }, trail, leash)
    if reached.is_empty() { return false }
    visit(point, reached.map(reach => trail[reach.leg]))
    previous = point
  }

  last = trail.size - 1
  reached.last()?.leg == last and previous.distance(trail[last].end) <= leash
}

// Returns where the route's walker can be once the other has walked `stride`.
fn advance(reached: [Reach], stride: Leg, trail: [Leg], leash: F64) -> List<Reach> {
  var next = List<Reach>(), waiting = 0, leg = reached[0].leg

  // This is the earliest fraction of the stride at which the route's walker can start the leg.
  var entry: F64? = none
  while leg < trail.size and (entry is not none or waiting < reached.size) {
    if entry is none { leg = reached[waiting].leg }
    var from: F64? = none
    if reached.get(waiting) is some(reach) and reach.leg == leg {
      from = reach.from
      waiting += 1
    }

    // A walker who comes in by one side of the cell can leave anywhere on the two sides that meet
    // at the far corner, except behind where they are.
    if first_within(trail[leg], stride.end, leash, if entry is none { from } else { 0.0 })
        is some(at) {
      next.push(Reach { leg, from: at })
    }

    entry = first_within(stride, trail[leg].end, leash, if from is none { entry } else { 0.0 })
    leg += 1
  }

  next
}

// Returns the first fraction of the leg, from `from` on, that's within `radius` of `center`.
fn first_within(leg: Leg, center: Point, radius: F64, from: F64?) -> F64? {
  earliest = try from
  run = leg.end.ground - leg.start.ground
  away = center.ground - leg.start.ground
  length_squared = run.length_squared()
  if length_squared == 0.0 {
    return if away.length() <= radius { earliest } else { none }
  }

  middle = away.dot(run) / length_squared
  slack = radius * radius - (away - run.scale(middle)).length_squared()
  if slack < 0.0 { return none }

  half = (slack / length_squared).sqrt()
  first = max(middle - half, earliest)
  if first <= min(middle + half, 1.0) { first } else { none }
}
