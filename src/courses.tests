import math { tau }
import ./canvas { Canvas, Place, polar }
import ./sketch { default_limits, line }

// Returns the ends of the first line's stretches, to the nearest meter.
fn stretches(drawing: Str, other: Str) -> Text {
  found = Course.new(line(drawing), default_limits)
    .stretches_with(Course.new(line(other), default_limits))
  found.map(stretch => "{stretch.from.round()}-{stretch.to.round()}").join(" ")
}

test "a stretch lasts as long as the hike is within the tolerance, at any height" {
  expect stretches("0,6,50 1000,6,-50", "600,0 300,0") == "292-608"
  expect stretches("0,9.9 300,9.9", "0,0 300,0") == "0-300"
  expect stretches("0,10.1 300,10.1", "0,0 300,0") == ""
  expect stretches("0,-300 0,300", "-300,0 300,0") == ""
}

test "a stretch has two points 20 tolerances apart, however long it is" {
  expect stretches("0,0 200,0", "0,0 900,0") == "0-200"
  expect stretches("0,0 199.9,0", "0,0 900,0") == ""
  expect stretches("0,0 190,0 0,0 190,0", "0,0 900,0") == ""
  expect stretches("100,0 201,0 0,0 100,0", "0,0 900,0") == "0-402"
}

test "a step out of the tolerance breaks a stretch" {
  expect stretches("0,0 150,0 150,11 150,0 300,0", "0,0 900,0") == ""
  expect stretches("0,0 250,0 250,11 250,0 500,0", "0,0 900,0") == "0-260 262-522"
}

test "a climb on the spot has no length" {
  expect stretches("0,0 0,0,30", "0,0 300,0") == ""
  expect stretches("0,0 300,0", "0,0 0,0,30") == ""
  expect stretches("0,0 100,0 100,0,30 300,0,30", "0,0 100,0 100,0,9 300,0") == "0-300"
}

test "a rest adds no length, whether it's quiet or noisy, and even if it strays" (seed: u32) {
  var canvas = Canvas.new(seed), rest = List<Place>()
  (radius, noise) = (canvas.between(0.0, 0.4), each(0.0, 3.0))
  strays = each(false, true)
  for i in 1..canvas.count(60, 400) {
    distance = if strays and i % 50 == 25 { 0.8 } else { canvas.between(0.0, radius) }
    rest.push(polar(distance, canvas.between(0.0, tau), noise * canvas.sign()))
  }

  way = [-15.0, -0.1, 0.1, 15.0].map(x => polar(x, 0.0, 0.0))
  course = Course.new(canvas.line(way[..2] + rest + way[2..]), canvas.limits)
  length = total_length(course.stretches_with(Course.new(canvas.line(way), canvas.limits)))
  expect (length / canvas.limits.tolerance).is_near(30.0, 0.5)
}

// Tries every point against every leg, and every pair of points for the width. A stretch's ends are
// rounded to the course's points, so `width` decides which of the narrowest ones count.
fn plain_stretches(course: Course, other: [Point], width: F64) -> List<Stretch> {
  is_near = course.points.map(point => {
    geo.legs(other).any(leg => leg.nearest(point).distance(point) <= course.limits.tolerance)
  })

  var found = List<Stretch>(), first = 0
  for end in 0..=is_near.size {
    if is_near.get(end) == true { continue }
    points = course.points[first..end]
    if points.any(a => points.any(b => a.distance(b) >= width * course.limits.tolerance)) {
      found.push(Stretch { from: course.along[first], to: course.along[end - 1] })
    }

    first = end + 1
  }

  found
}

test "the stretches are those that a plain search finds" (seed: u32) {
  var canvas = Canvas.with_any_limits(seed), trail = List<Place>()
  for _ in 0..6 {
    trail.push(polar(canvas.between(3.0, 20.0), canvas.between(0.0, tau), 0.0))
  }

  course = Course.new(canvas.member_line(trail, 0.7), canvas.limits)
  other = canvas.member_line(trail[canvas.count(0, 3)..], 0.7)
  found = course.stretches_with(Course.new(other, canvas.limits))

  spacing = canvas.limits.tolerance / 4.0
  for plain in plain_stretches(course, other, 20.0) {
    expect found.count(exact => exact.rounds_to(plain, spacing)) == 1
  }

  nearly_wide = plain_stretches(course, other, 19.49)
  expect found.all(exact => nearly_wide.any(plain => exact.rounds_to(plain, spacing)))
}

fn Stretch.rounds_to(self, plain: Stretch, spacing: F64) -> Bool {
  0.0 <= plain.from - @from <= spacing and 0.0 <= @to - plain.to <= spacing
}

test "a tight bend that's closely drawn isn't a rest" {
  out = List.filled_by(101, i => "{3 * i},0").join(" ")
  back = List.filled_by(101, i => "{300 - 3 * i},4").join(" ")
  expect stretches("{out} {back}", "0,0 300,0") == "0-604"
}
