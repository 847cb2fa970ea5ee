// Checks the spec's guarantees in the slow and obvious way, for the tests that draw hikes.
import ./building
import ./geo { Decimals, Leg, Point }
import ./network { Network, Route }
import ./sketch { hike }
import ./spot { Limits }

// Heights are compared in whole millimeters, and rounded again when they're written.
const rounding = 0.003

// Builds the network, and expects it to keep the guarantees.
pub fn build_checked(lines: [List<Point>], limits: Limits, decimals: Decimals? = none) -> Network {
  built = building.build(lines.map(points => hike(points)), limits, decimals)
  expect built.routes.size == lines.size
  outlines = List.filled_by(lines.size, i => outline(lines[i], built.routes[i]))
  for number, route in built.routes {
    expect junctions_on(built, route).size >= 2
    drawn = lines[number]
    walked = network.trace_route(built.segments, route.steps)
    expect drawn[0].distance(walked[0]) <= limits.tolerance
    expect drawn[drawn.size - 1].distance(walked[walked.size - 1]) <= limits.tolerance
    for i, point in drawn {
      if route.rests.any(rest => rest.arrival < i < rest.leaving) {
        expect passes_between(walked, point, limits.tolerance, -F64.infinity(), F64.infinity())
      } else {
        expect passes_near(walked, point, limits)
      }
    }

    expect walked.all(point => passes_near(outlines[number], point, limits))
  }

  for number, segment in built.segments {
    users = List
      .filled_by(lines.size, i => i)
      .filter(i => built.routes[i].steps.any(step => step.segment == number))
    expect not users.is_empty() and segment.hikes == users
    if decimals is some(places) { expect_rounded(segment.line, places) }
  }

  expect_level_junctions(outlines, built, limits)
  built
}

fn expect_rounded(line: [Point], decimals: Decimals) {
  positions = line.map(point => point.coordinates())
  expect positions.size >= 2
  for i, position in positions {
    expect i == 0 or position != positions[i - 1]
    for degrees in position[..2] { expect degrees.to_fixed(decimals).to_float() == degrees }
  }
}

// Returns the line without the jitter of the rests that its route lists. It goes to the center of
// each at the height that it arrives at, and on from there at the height that it leaves at.
fn outline(drawn: [Point], route: Route) -> List<Point> {
  var line = List<Point>(), copied = 0
  for rest in route.rests {
    line.extend(drawn[copied..rest.arrival + 1])
    for end in [rest.arrival, rest.leaving] {
      line.push(Point { ..rest.center, height: drawn[end].height })
    }

    copied = rest.leaving
  }

  line + drawn[copied..]
}

// Returns the junctions that a route passes, and checks that it has no gap.
pub fn junctions_on(built: Network, route: Route) -> List<Int> {
  var passed = List<Int>()
  for step in route.steps {
    segment = built.segments[step.segment]
    (from, to) = if step.is_reversed {
      (segment.end, segment.start)
    } else {
      (segment.start, segment.end)
    }

    expect segment.line[0] == built.junctions[segment.start]
    expect segment.line.last() == built.junctions[segment.end]
    if passed.is_empty() { passed.push(from) }
    expect passed.last() == from
    passed.push(to)
  }

  passed
}

// Whether some place on the line is within both limits of the target.
fn passes_near(line: [Point], target: Point, limits: Limits) -> Bool {
  gap = limits.height_gap + rounding
  passes_between(line, target, limits.tolerance, target.height - gap, target.height + gap)
}

// Whether the line comes within the tolerance of the target at a height from `low` to `high`.
fn passes_between(line: [Point], target: Point, tolerance: F64, low: F64, high: F64) -> Bool {
  geo.legs(line).any(leg => {
    part = part_between(leg, low, high) else return false
    part.nearest(target).distance(target) <= tolerance
  })
}

fn part_between(leg: Leg, low: F64, high: F64) -> Leg? {
  (from, to) = (leg.start.height, leg.end.height)
  if max(from, to) < low or min(from, to) > high { return none }
  if from == to { return leg }
  Leg {
    start: leg.at((from.clamp(low, high) - from) / (to - from)),
    end: leg.at((to.clamp(low, high) - from) / (to - from)),
  }
}

// The hikes that meet at a junction all pass it within one band of heights, as deep as the gap.
// This tries twenty bands around the junction's height, each deep enough to overlap the next.
fn expect_level_junctions(lines: [List<Point>], built: Network, limits: Limits) {
  passed = built.routes.map(route => junctions_on(built, route))
  step = limits.height_gap / 20.0
  for junction, point in built.junctions {
    meeting = List.filled_by(lines.size, i => i).filter(i => passed[i].has(junction))
    expect List.filled_by(20, i => point.height - F64(i + 1) * step).any(low => {
      high = low + limits.height_gap + step
      meeting.all(
        i => passes_between(lines[i], point, limits.tolerance, low - rounding, high + rounding)
      )
    })
  }
}
