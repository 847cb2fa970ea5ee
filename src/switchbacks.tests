// The arms of a switchback are close on the map, but the map offers no shortcut between them.
import random
import ./canvas { Canvas, Place }
import ./geo { Point }
import ./guarantees { build_checked }
import ./network
import ./sketch { at, default_limits, line }
import ./spot { Limits }

// Returns a trail whose arms are within the tolerance of each other at every bend. It climbs or
// falls steadily at 1 in 28 or more, and its bends are either all sharp or all square.
fn switchbacks(edit canvas: Canvas, shortest_arm: F64 = 1.5) -> List<Place> {
  grade = canvas.sign() * canvas.between(0.036, canvas.between(0.05, 0.3))
  climb = grade * canvas.limits.tolerance / canvas.limits.height_gap
  longest = canvas.between(2.0, 8.0)
  is_square = canvas.sign() > 0.0
  var trail: List<Place> = [Place { x: 0.0, y: 0.0, z: 0.0 }]
  for arm in 0..canvas.count(2, 5) {
    along = canvas.between(shortest_arm, longest) * if arm % 2 == 0 { 1.0 } else { -1.0 }
    aside = canvas.between(0.05, 0.9)
    if is_square and arm > 0 { go(edit trail, 0.0, aside, climb) }
    go(edit trail, along, if is_square { 0.0 } else { aside }, climb)
  }

  trail
}

fn go(edit trail: List<Place>, x: F64, y: F64, climb: F64) {
  from = trail[trail.size - 1]
  trail.push(Place { x: from.x + x, y: from.y + y, z: from.z + climb * x.hypot(y) })
}

test "switchbacks keep every bend, and the hikes that follow them share one segment" (seed: u32) {
  var canvas = Canvas.new(seed)
  trail = switchbacks(edit canvas)
  first = canvas.line(trail)
  built = build_checked([first] + canvas.member_lines([trail]), canvas.limits)
  expect built.segments.size == 1 and built.routes.all(route => route.steps.size == 1)
  expect built.routes[0].shift.largest < 0.01
}

// A shorter arm can pass for a single bend, and may be merged with the earlier trail.
test "switchbacks are walked with no turning back, whichever part was drawn first" (seed: u32) {
  var canvas = Canvas.new(seed)
  trail = switchbacks(edit canvas, shortest_arm: 2.5)
  first = canvas.count(0, trail.size - 2)
  part = canvas.member_line(trail[first..canvas.count(first + 2, trail.size)], 0.0)
  whole = canvas.member_line(trail, 0.0)
  built = build_checked([part, whole], canvas.limits)
  steps = built.routes[1].steps
  expect Set.of(steps.map(step => step.segment)).size == steps.size
  walked = geo.length(network.trace_route(built.segments, steps))
  expect walked.is_near(geo.length(whole), 2.0 * canvas.limits.tolerance)
}

test "a hike that turns back at the end of some switchbacks keeps the last arm" (seed: u32) {
  var canvas = Canvas.new(seed)
  trail = switchbacks(edit canvas)
  built = build_checked([canvas.line(trail + trail.reversed()[1..])], canvas.limits)
  expect built.segments.size == 1
  expect built.routes[0].steps.map(step => step.is_reversed) == [false, true]
}

test "a walk that comes back almost level is one trail walked twice" (seed: u32) {
  var canvas = Canvas.new(seed)
  length = canvas.between(3.0, 10.0)
  scale = canvas.limits.tolerance / canvas.limits.height_gap
  climb = canvas.between(-1.0, 1.0) * min(0.03 * scale, 0.4 / length)
  var trail: List<Place> = [Place { x: 0.0, y: 0.0, z: 0.0 }]
  go(edit trail, length, 0.0, climb)
  go(edit trail, -length, canvas.between(0.0, 0.5), climb)
  built = build_checked([canvas.line(trail)], canvas.limits)
  expect built.segments.size == 1 and built.routes[0].steps.size == 2
}

// Now and then the noise makes the way back climb like a switchback, and then it stays apart.
test "99% of walks that turn back are one segment, in spite of noisy heights" {
  var split = 0
  for seed in 0..300 {
    var canvas = Canvas.new(seed), trail = List<Place>()
    climb = canvas.between(-0.3, 0.3)
    stride = canvas.between(0.5, 2.5)
    for i in -6..=6 {
      x = stride * F64(6 - i.abs())
      trail.push(Place { x, y: 0.0, z: climb * x + canvas.between(-0.2, 0.2) })
    }

    drawn = canvas.member_line(trail, 0.15)
    if build_checked([drawn], canvas.limits).segments.size != 1 { split += 1 }
  }

  expect split <= 3
}

test "a hike doesn't run to the end of a tight switchback and back to fit the other arm" {
  first = line("0,0 23,0,-2.2 23,0.5,-2.2 8,0.5,-3.6")
  second = line("-1,-0.5,1 23,-0.5,-2 23,0,-4 9,-0.5,-4")
  built = build_checked([first, second], Limits { ..default_limits, height_gap: 15.0 })
  expect built.routes[1].steps.size == 1
}

test "switchbacks keep their upper arms when an earlier hike drew only the lowest" {
  (lowest, whole, height_gap) = each(
    ("0,0 60,0,4", "0,0 60,0,4 60,7,4.4 35,7,6", 4.0),
    ("76,6,3 0,0", "0,0 76,6,3 7,10,5.8 97,16,9.4 31,24,12.1", 15.0),
  )
  built = build_checked([line(lowest), line(whole)], Limits { ..default_limits, height_gap })
  expect built.routes[1].steps.map(step => step.segment) == [0, 1]
  expect built.routes[1].shift.largest < 0.01
}

test "an arm that's kept off one arm's trail doesn't move to the next one's" {
  whole = line(
    "0,0 58.124,0,-3.915 58.124,6.205,-4.333 21.987,6.205,-6.767 21.987,7.083,-6.826 "
      + "59.805,7.083,-9.373 59.805,9.314,-9.523 -0.78,9.314,-13.604 -0.78,10.448,-13.68 "
      + "55.29,10.448,-17.457"
  )
  built = build_checked([copy whole[1..9], whole], Limits { ..default_limits, height_gap: 15.0 })
  steps = built.routes[1].steps
  expect Set.of(steps.map(step => step.segment)).size == steps.size
}

// The arms are up to 380 m long, and they're side by side, cross each other, or bulge and touch.
test "switchbacks keep their arms at a large gap, however long the way round" (seed: u32) {
  var rng = random.new(seed)
  length = 100.0 + 280.0 * rng.float()
  climb = length * (0.036 + 0.01 * rng.float())
  asides = each([6.0, 6.0, 6.0], [5.0, -4.0, 5.0], [8.0, 12.0, -3.0], [50.0, 7.0, 30.0])
  var trail: List<Point> = [at(0.0, 0.0), at(length, 0.0, climb)]
  for i, aside in asides {
    part = F64(i + 1) / 3.0
    trail.push(at(length * (1.0 - part), aside, climb * (1.0 + part)))
  }

  limits = Limits { ..default_limits, height_gap: each(15.0, 25.0, 100.0) }
  expect build_checked([trail, trail.reversed()], limits).segments.size == 1
}

// One drawing's lower arm may cross another's upper arm, which is then a bridge beside their bend.
test "drawings of steep switchbacks share one segment, even if their arms cross" (seed: u32) {
  var rng = random.new(seed)
  (length, grade, aside) =
    (100.0 + 200.0 * rng.float(), 0.06 + 0.04 * rng.float(), 4.0 * rng.float())
  lines = List.filled_by(3, _ => List.filled_by(13, i => {
    along = length * F64(6 - (i - 6).abs()) / 6.0
    north = aside * F64(i) / 6.0 + 3.0 * rng.float()
    at(along, north, grade * length * F64(i) / 6.0)
  }))

  expect build_checked(lines, default_limits).segments.size == 1
}
