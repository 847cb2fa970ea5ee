// A rest is one point or one short climb, however its recorded heights jitter.
import math { tau }
import ./canvas { Canvas, Place, polar }
import ./geo { Point }
import ./guarantees { build_checked }

// Returns a recording of a rest in the middle of the scene, whose heights span more than the gap.
fn noisy_rest(edit canvas: Canvas) -> List<Place> {
  radius = max(canvas.between(-0.05, 0.4), 0.0)
  noise = canvas.between(0.6, 4.0)
  var rest = List<Place>()
  for _ in 0..canvas.count(10, 30) {
    for z in [-noise, canvas.between(-noise, noise), noise] {
      rest.push(polar(radius * canvas.between(0.0, 1.0).sqrt(), canvas.between(0.0, tau), z))
    }
  }

  rest
}

// Returns a trail that reaches the middle of the scene at 0, and leaves it at the height `z`.
fn trail_with(rest: [Place], z: F64) -> List<Place> {
  [polar(-6.0, 0.0, 0.0), polar(-0.1, 0.0, 0.0)] + rest + [polar(0.1, 0.0, z), polar(6.0, 0.0, z)]
}

fn climbed(line: [Point]) -> F64 {
  var total = 0.0
  for leg in geo.legs(line) { total += leg.start.rise(leg.end) }
  total
}

test "a noisy rest adds no junction, and only the climb from arriving to leaving" (seed: u32) {
  var canvas = Canvas.new(seed)
  z = each(0.0, canvas.between(-1.0, 1.0), canvas.between(-8.0, 8.0))
  rest = noisy_rest(edit canvas)
  built = build_checked([canvas.line(trail_with(rest, z))], canvas.limits)
  expect built.segments.size == 1 and built.junctions.size == 2
  expect built.routes[0].rests.size == 1
  expect geo.length(built.segments[0].line) < 12.5 * canvas.limits.tolerance
  expect climbed(built.segments[0].line) < z.abs() * canvas.limits.height_gap + 0.002
}

test "a noisy rest adds no junction where a hike starts, ends or turns back" (seed: u32) {
  var canvas = Canvas.new(seed)
  way = trail_with([], 0.0)[..2]
  rest = noisy_rest(edit canvas)
  line = canvas.line(each(way + rest, rest + way.reversed(), way + rest + way.reversed()))
  expect build_checked([line], canvas.limits).segments.size == 1
}

test "hikes share a trail or a lift, whichever of them has a noisy rest there" (seed: u32) {
  var canvas = Canvas.new(seed), lines = List<List<Point>>()
  z = each(0.0, canvas.between(1.0, 2.0), canvas.between(2.0, 8.0))
  for _ in 0..3 {
    rest = if canvas.count(0, 2) > 0 { noisy_rest(edit canvas) } else { [] }
    lines.push(canvas.member_line(trail_with(rest, z), 0.0))
  }

  expect build_checked(lines, canvas.limits).segments.size == 1
}

test "a noisy rest joins a path at its trail's height, and none above or below" (seed: u32) {
  var canvas = Canvas.new(seed)
  (height, segments) = each((canvas.between(0.0, 0.95), 4), (canvas.between(1.05, 3.0), 2))
  z = canvas.sign() * height
  angle = canvas.between(0.8, 2.3)
  rest = noisy_rest(edit canvas)
  var lines = [
    canvas.line(trail_with(rest, 0.0)),
    canvas.line([polar(-6.0, angle, z), polar(6.0, angle, z)]),
  ]
  lines.swap(0, canvas.count(0, 1))
  expect build_checked(lines, canvas.limits).segments.size == segments
}

// These stops may be too wide, short or quiet to be noisy rests, and may overlap each other.
test "any huddle of stops keeps the guarantees, at any limits" (seed: u32) {
  var canvas = Canvas.with_any_limits(seed), lines = List<List<Point>>()
  for _ in 0..canvas.count(1, 3) {
    var places = List<Place>()
    for _ in 0..canvas.count(2, 3) {
      middle = polar(canvas.between(0.0, 1.5), canvas.between(0.0, tau), canvas.between(0.0, 2.0))
      radius = max(canvas.between(-0.1, 0.7), 0.0)
      noise = canvas.between(0.2, 1.0)
      for _ in 0..canvas.count(1, 30) {
        off = polar(canvas.between(0.0, radius), canvas.between(0.0, tau), noise * canvas.sign())
        places.push(Place { x: middle.x + off.x, y: middle.y + off.y, z: middle.z + off.z })
      }
    }

    lines.push(canvas.line(places))
  }

  _ = build_checked(lines, canvas.limits)
}

// Returns a rest in the middle of the scene, whose heights keep within the gap. Its position is
// held or flickers, and its heights are level, flicker, or slowly drift.
fn quiet_rest(edit canvas: Canvas) -> List<Place> {
  count = canvas.count(4, [12, 80][canvas.count(0, 1)])
  sway = canvas.between(0.0, [0.0, 0.001, 0.03][canvas.count(0, 2)])
  flicker = max(canvas.between(-0.5, 0.95), 0.0)
  drift = if flicker == 0.0 { max(canvas.between(-0.0003, 0.0003), 0.0) } else { 0.0 }
  List.filled_by(count, i => {
    odd = F64(i % 2)
    Place { x: sway * odd, y: 0.0, z: flicker * odd + drift * F64(i) }
  })
}

test "a quiet rest is one point, however little it moves and however long it lasts" (seed: u32) {
  var canvas = Canvas.new(seed)
  trail = [polar(-6.0, 0.0, 0.0)] + quiet_rest(edit canvas) + [polar(6.0, 0.3, 0.0)]
  [segment] = build_checked([canvas.line(trail)], canvas.limits).segments else panic("it's split")
  expect segment.line.size <= 5
  expect segment.line.count(
    point => point.distance(canvas.middle()) < canvas.limits.tolerance / 10.0
  ) <= 1
}

test "a quiet rest adds no junction on a shared trail, at a hike's end or under a bridge" (
  seed: u32,
) {
  var canvas = Canvas.new(seed)
  rest = quiet_rest(edit canvas)
  (west, east) = (polar(-6.0, 0.0, 0.0), polar(6.0, 0.0, 0.0))
  resting = canvas.line([west] + rest + [east])
  bridge = canvas.line([polar(-6.0, 1.5, 2.0), polar(6.0, 1.5, 2.0)])
  var lines: List<List<Point>> = [resting, resting.reversed(), canvas.line([west, east]), bridge]
  lines.swap(0, canvas.count(0, 3))
  expect build_checked(lines, canvas.limits).segments.size == 2
  expect build_checked([canvas.line(rest + [east])], canvas.limits).segments.size == 1
  expect build_checked([canvas.line([west] + rest)], canvas.limits).segments.size == 1
}

test "a ladder that's climbed once, or up and down, is no rest" (seed: u32) {
  var canvas = Canvas.new(seed)
  top = canvas.between(0.5, 3.0)
  rungs = canvas.count(1, 2 + (3.0 * top * canvas.limits.height_gap).to_int_clamped(0, 40) / 2)
  up = List.filled_by(rungs + 1, i => polar(0.0, 0.0, top * F64(i) / F64(rungs)))
  trail = [polar(-6.0, 0.0, 0.0)] + up + up.reversed()[1..] + [polar(6.0, 0.0, 0.0)]
  built = build_checked([canvas.line(trail)], canvas.limits)
  expect climbed(built.segments[0].line).is_near(2.0 * top * canvas.limits.height_gap, 0.01)
}
