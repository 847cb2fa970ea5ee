// The finished map offers no turn between a bridge and the path below, whatever passes there.
import math { pi, tau }
import ./canvas { Canvas, Place, polar }
import ./geo { Decimals, Point }
import ./guarantees { build_checked, junctions_on }
import ./network { Network }

// Returns the junctions that can be reached from a hike, by segments that keep within the radius.
fn Network.reached_from(self, hike: Int, center: Point, radius: F64) -> List<Int> {
  inside = @segments.filter(segment => segment.line.all(point => point.distance(center) <= radius))
  var reached = @passed_within(hike, center, radius)
  for _ in inside {
    for segment in inside {
      if reached.has(segment.start) { reached.push_unique(segment.end) }
      if reached.has(segment.end) { reached.push_unique(segment.start) }
    }
  }

  reached
}

fn Network.passed_within(self, hike: Int, center: Point, radius: F64) -> List<Int> {
  junctions_on(self, @routes[hike]).filter(at => @junctions[at].distance(center) <= radius)
}

// Checks each pair of these straight lines that cross at clearly different heights.
fn expect_no_turns(lines: [List<Point>], edit canvas: Canvas) {
  limits = canvas.limits
  decimals: Decimals? = if canvas.count(0, 3) == 0 { 5 } else { none }
  built = build_checked(lines, limits, decimals)
  for a in 0..lines.size {
    for b in 0..a {
      (here, there) = geo.legs(lines[a])[0].crossing(geo.legs(lines[b])[0]) else continue
      if here.rise(there) <= 1.001 * limits.height_gap { continue }
      theirs = junctions_on(built, built.routes[b])
      expect not built.reached_from(a, here, limits.tolerance).any(at => theirs.has(at))
      expect not built.passed_within(a, here, 2.0 * limits.tolerance).any(at => theirs.has(at))
    }
  }
}

// Returns a straight trail through `middle`, which climbs this many gaps in each tolerance.
fn straight(middle: Place, angle: F64, climb: F64) -> List<Place> {
  [-9.0, 9.3].map(way => {
    off = polar(way, angle, way * climb)
    Place { x: middle.x + off.x, y: middle.y + off.y, z: middle.z + off.z }
  })
}

// Half the angles are narrow, so that lines share a stretch.
fn any_angle(edit canvas: Canvas) -> F64 {
  canvas.sign() * canvas.between(0.05, [0.6, pi / 2.0][canvas.count(0, 1)])
}

// No line in between is steep enough to climb from the one to the other near their crossing.
test "no chain of lines in between leads from a bridge to the path below" (seed: u32) {
  var canvas = Canvas.new(seed)
  deck = canvas.between(1.05, 2.5)
  slope = max(canvas.between(-0.5, 0.5), 0.0)
  var trails = [0.0, deck].map(z => {
    straight(polar(0.0, 0.0, z), any_angle(edit canvas), canvas.between(-slope, slope))
  })

  for _ in 0..canvas.count(1, 3) {
    z = deck * canvas.between(0.2, 0.8)
    middle = polar(canvas.between(0.0, 1.0).powi(2), canvas.between(0.0, tau), z)
    trails.push(straight(middle, any_angle(edit canvas), canvas.between(-0.2, 0.2) * slope))
  }

  var lines = trails.map(trail => canvas.member_line(trail, 0.0))
  if canvas.count(0, 2) == 0 {
    lines.push(canvas.member_line(trails[canvas.count(0, 2)], 0.1))
  }

  for i in 0..lines.size { lines.swap(i, canvas.count(0, i)) }
  expect_no_turns(lines, edit canvas)
}

test "steep lines that cross at different heights stay apart for twice the tolerance" (seed: u32) {
  var canvas = Canvas.new(seed)
  climb = canvas.between(0.2, 1.0)
  under = straight(polar(0.0, 0.0, 0.0), 0.0, climb)
  over = straight(
    polar(0.0, 0.0, canvas.between(1.05, 2.0)),
    canvas.between(0.03, 0.3),
    climb + canvas.between(-0.3, 0.3),
  )
  expect_no_turns([canvas.member_line(under, 0.0), canvas.member_line(over, 0.0)], edit canvas)
}

test "lines in between make no shortcut across a loop that passes over itself" (seed: u32) {
  var canvas = Canvas.new(seed)
  (size, deck) = (canvas.between(1.8, 3.0), canvas.between(1.3, 1.6))
  corners = [(-5.0, 0.0, 0.0), (size, 0.0, 0.0), (size, size, deck), (0.0, size, deck)]
  trail = corners.map(((x, y, z)) => Place { x, y, z }) + [Place { x: 0.0, y: -5.0, z: deck }]
  var lines: List<List<Point>> = [canvas.line(trail)]
  for (part, angle) in [(0.35, -0.55), (0.65, -1.0)] {
    middle = polar(canvas.between(0.0, 0.2), 0.8, part * deck)
    lines.push(canvas.line(straight(middle, angle, 0.0)))
  }

  built = build_checked(lines, canvas.limits)
  passed = built.passed_within(0, canvas.middle(), canvas.limits.tolerance)
  for segment in built.segments {
    is_shortcut = passed.has(segment.start) and passed.has(segment.end)
    expect segment.hikes.has(0) or not is_shortcut
  }
}

// Returns a level path along x, and a level bridge along y.
fn path_and_bridge(deck: F64) -> List<List<Place>> {
  [straight(polar(0.0, 0.0, 0.0), 0.0, 0.0), straight(polar(0.0, 0.0, deck), pi / 2.0, 0.0)]
}

test "a line in between that keeps clear of their crossing joins both" (seed: u32) {
  var canvas = Canvas.new(seed)
  deck = canvas.between(1.1, 1.8)
  middle = polar(canvas.between(1.05, 3.0), pi / 4.0, deck / 2.0)
  trails = path_and_bridge(deck) + [straight(middle, -pi / 4.0, 0.0)]
  var lines = trails.map(trail => canvas.member_line(trail, 0.0))
  lines.swap(2, canvas.count(0, 2))
  expect build_checked(lines, canvas.limits).segments.size == 7
}

test "steps that really climb join both, even beside a line in between" (seed: u32) {
  var canvas = Canvas.new(seed)
  deck = canvas.between(1.5, 1.9)
  steps: List<Place> = [
    polar(canvas.between(0.7, 1.5), 0.0, 0.0),
    polar(canvas.between(0.7, 1.5), pi / 2.0, deck),
  ]
  var trails = path_and_bridge(deck) + [steps]
  if canvas.sign() > 0.0 {
    trails.push(straight(polar(0.5, -2.4, deck / 2.0), -0.8, 0.0))
  }

  built = build_checked(trails.map(trail => canvas.member_line(trail, 0.0)), canvas.limits)
  passed = built.routes.map(route => junctions_on(built, route))
  for hike in 0..2 { expect passed[2].any(at => passed[hike].has(at)) }
}
