// Trails that cross within the height gap are joined, so that the map offers the turn.
import math { pi }
import random
import ./canvas { Canvas, Place, polar }
import ./geo { Point }
import ./guarantees { build_checked, junctions_on }
import ./network { Network }
import ./sketch { at, default_limits }
import ./spot { Limits }

// Returns a straight trail that passes the middle of the scene at height `z`. It climbs or falls by
// up to `max_climb` gaps in each tolerance.
fn trail(edit canvas: Canvas, angle: F64, reach: F64, z: F64, max_climb: F64) -> List<Place> {
  climb = canvas.between(-max_climb, max_climb)
  back = reach * canvas.between(1.0, 1.2)
  [polar(back, angle + pi, z - climb * back), polar(reach, angle, z + climb * reach)]
}

// Half the scenes are close to the gap, where a slope matters most.
fn rise_within_gap(edit canvas: Canvas) -> F64 {
  canvas.sign() * min(canvas.between(0.0, 1.8), canvas.between(0.9, 0.99))
}

fn Network.shared_junctions(self) -> List<Int> {
  junctions_on(self, @routes[0]).filter(junction => junctions_on(self, @routes[1]).has(junction))
}

test "trails that cross on slopes get one junction, at the crossing" (seed: u32) {
  var canvas = Canvas.new(seed)
  first = trail(edit canvas, 0.0, 6.0, 0.0, 1.5)
  second = trail(edit canvas, canvas.between(0.6, pi - 0.6), 6.0, rise_within_gap(edit canvas), 1.5)
  built = build_checked([canvas.line(first), canvas.line(second)], canvas.limits)
  expect built.segments.size == 4
  [junction] = built.shared_junctions() else panic("there should be one junction")
  expect built.junctions[junction].distance(canvas.middle()) <= canvas.limits.tolerance / 2.0
}

// They may be joined beside the crossing, where their heights agree better.
test "trails that cross at a narrow angle get a junction or share a stretch" (seed: u32) {
  var canvas = Canvas.new(seed)
  angle = canvas.between(0.02, canvas.between(0.1, 0.6))
  reach = min(4.0 + 2.0 / angle, 30.0)
  max_climb = canvas.between(0.0, 1.5)
  first = trail(edit canvas, 0.0, reach, 0.0, max_climb)
  second = trail(edit canvas, canvas.sign() * angle, reach, rise_within_gap(edit canvas), max_climb)
  built = build_checked([canvas.line(first), canvas.member_line(second, 0.0)], canvas.limits)
  expect not built.shared_junctions().is_empty()
}

test "a crossroads on a slope has one junction, however many hikes pass it" (seed: u32) {
  var canvas = Canvas.new(seed)
  first = trail(edit canvas, 0.0, 6.0, 0.0, 0.5)
  second = trail(edit canvas, canvas.between(0.6, pi - 0.6), 6.0, canvas.between(-0.2, 0.2), 0.5)
  built = build_checked(canvas.member_lines([first, second]), canvas.limits)
  expect built.segments.size == 4 and built.junctions.size == 5
}

test "a hike that crosses itself within the gap gets a junction there" (seed: u32) {
  var canvas = Canvas.new(seed)
  angle = canvas.between(0.8, pi - 0.8)

  // Any shorter, and the loop could be a switchback.
  reach = 4.0 + 12.0 * canvas.limits.height_gap / canvas.limits.tolerance
  first = trail(edit canvas, 0.0, reach, 0.0, 0.5)
  second = trail(edit canvas, angle, reach, rise_within_gap(edit canvas), 0.5)
  built = build_checked([canvas.line(first + second)], canvas.limits)
  passed = junctions_on(built, built.routes[0])
  expect passed.size == 4 and passed[1] == passed[2]
  expect built.junctions[passed[1]].distance(canvas.middle()) <= canvas.limits.tolerance / 2.0
}

// The scene is in meters, since so is the part of a short way round that depends on the heights.
// The ways round are from 320 to 1,000 m. Each trail may climb, and the second may read high.
test "trails that meet again a long way round are joined, whatever their heights" (seed: u32) {
  var rng = random.new(seed)
  limits = Limits { ..default_limits, height_gap: each(15.0, 25.0, 100.0) }
  (length, width) = (160.0 + 320.0 * rng.float(), 30.0 + 40.0 * rng.float())
  rise = limits.height_gap * (0.5 + 0.45 * rng.float())
  (below, above) = (rise * rng.float(), rise * rng.float())
  low: List<Point> = [at(0.0, 0.0, below), at(length - 90.0, width, below / 2.0), at(length, 0.0)]
  high: List<Point> = [at(0.0, 0.0, above), at(length - 90.0, -width, rise), at(length, 0.0, rise)]
  (past_low, past_high) = (at(length + 90.0, -width), at(length + 90.0, width, rise))
  loop_up = [past_low] + low.reversed() + high[1..]

  // They cross, or one ends on the other, as two hikes or as one. That many ways meet there.
  scene: (List<List<Point>>, Int) = each(
    ([low + [past_low], high + [past_high]], 4),
    ([low + [past_low], high], 3),
    ([loop_up + [past_high]], 4),
    ([loop_up], 3),
  )
  (lines, ways) = scene
  built = build_checked(if rng.chance(0.5) { lines } else { lines.reversed() }, limits)
  ends = built.segments.flat_map(segment => [segment.start, segment.end])
  met = ends.filter(end => built.junctions[end].distance(at(length, 0.0)) <= limits.tolerance)
  expect met.size == ways and met.all(end => end == met[0])
}
