// Lines that cross at clearly different heights never get a junction.
import math { pi, tau }
import ./building
import ./canvas { Canvas, Place, polar }
import ./geo { Leg, Point }
import ./guarantees { build_checked }
import ./rests
import ./room { Room }
import ./spot { Limits }
import ./tracks { Track }

// One line's way through a crossing, which is at `point` on the leg with this number.
data Pass { hike: Int, leg: Int, point: Point }

// Finds the crossings at clearly different heights by trying every pair of legs.
fn overpasses(lines: [List<Point>], limits: Limits) -> List<(Pass, Pass)> {
  var legs = List<(Int, Int, Leg)>(), found = List<(Pass, Pass)>()
  for hike, line in lines {
    for number, leg in geo.legs(line) {
      for (other_hike, other_number, other) in legs {
        (here, there) = leg.crossing(other) else continue
        if here.rise(there) <= 1.01 * limits.height_gap { continue }
        found.push(
          (
            Pass { hike, leg: number, point: here },
            Pass { hike: other_hike, leg: other_number, point: there },
          )
        )
      }

      legs.push((hike, number, leg))
    }
  }

  found
}

// Returns the sampled points that have to stay off the other line: those for twice the tolerance
// each way, or a third of the way round if the line bends back to the other's side.
fn kept_apart(line: [Point], track: Track, pass: Pass, other: Pass, limits: Limits) -> List<Point> {
  leg_start = geo.length(line[..pass.leg + 1])
  leg_end = geo.length(line[..pass.leg + 2])
  crossing = leg_start + line[pass.leg].distance(pass.point)
  var back = 2.0 * limits.tolerance, ahead = 2.0 * limits.tolerance
  for i, sample in track.samples {
    is_on_other_side = sample.point.rise(other.point) <= sample.point.rise(pass.point) + 0.002
    is_near = sample.point.distance(pass.point) <= 1.01 * limits.tolerance
    if not (is_on_other_side and is_near) { continue }
    if track.along[i] < leg_start { back = min(back, (crossing - track.along[i]) / 3.0) }
    if track.along[i] > leg_end { ahead = min(ahead, (track.along[i] - crossing) / 3.0) }
  }

  var kept = List<Point>()
  for i, sample in track.samples {
    if -0.99 * back <= track.along[i] - crossing <= 0.99 * ahead { kept.push(sample.point) }
  }

  kept
}

// Returns how many tolerances the leg goes on the map for each gap that it climbs.
fn run_per_climb(leg: Leg, limits: Limits) -> F64 {
  (leg.length() / limits.tolerance) / (leg.start.rise(leg.end) / limits.height_gap)
}

// Returns where the line passes this height on a ladder that's beside the crossing, both on the map
// and along the line.
fn ladders(line: [Point], pass: Pass, height: F64, limits: Limits) -> List<Point> {
  crossing = geo.length(line[..pass.leg + 1]) + line[pass.leg].distance(pass.point)
  var found = List<Point>(), along = 0.0
  for run in geo.legs(line).chunks_by(leg => run_per_climb(leg, limits) <= 0.251) {
    is_ladder = run_per_climb(run[0], limits) <= 0.251
      and run.any(leg => run.any(other => leg.start.rise(other.end) > limits.height_gap))
      and run.any(leg => leg.nearest(pass.point).distance(pass.point) <= 1.001 * limits.tolerance)
    for leg in run {
      part = (height - leg.start.height) / (leg.end.height - leg.start.height)

      // That's twice the tolerance from the samples on each side of the crossing.
      is_near = (along + part * leg.length() - crossing).abs() <= 2.25 * limits.tolerance
      if is_ladder and is_near and -0.001 <= part <= 1.001 { found.push(leg.at(part)) }
      along += leg.length()
    }
  }

  found
}

// Whether both lines go from the one's level to the other's on ladders that are within the
// tolerance of each other, and it isn't the ladders themselves that cross.
fn share_ladder(lines: [List<Point>], a: Pass, b: Pass, limits: Limits) -> Bool {
  halfway = (a.point.height + b.point.height) / 2.0
  ours = ladders(lines[a.hike], a, halfway, limits)
  theirs = ladders(lines[b.hike], b, halfway, limits)
  ours.any(here => theirs.any(there => here.distance(there) <= 1.001 * limits.tolerance))
    and [a, b].any(pass => run_per_climb(geo.legs(lines[pass.hike])[pass.leg], limits) > 0.249)
}

fn tangle(edit canvas: Canvas) -> List<List<Point>> {
  width = canvas.between(2.0, 8.0)
  depth = canvas.between(1.5, 5.0)
  var lines = List<List<Point>>()
  for _ in 0..canvas.count(1, 4) {
    var corners = List<Place>()
    for _ in 0..canvas.count(3, 7) {
      corners.push(Place {
        x: canvas.between(0.0, width),
        y: canvas.between(0.0, width),
        z: canvas.between(0.0, depth),
      })
    }

    lines.push(canvas.line(corners))
  }

  lines
}

// A bent hike may pass one place several times, so this looks at which of its points were merged.
fn expect_overpasses_apart(lines: [List<Point>], limits: Limits) {
  _ = build_checked(lines, limits)

  sampled = lines.map(line => rests.sample(line, limits, Room.empty()))
  var memory = building.Memory.new()
  woven = building.weave_without_turns(lines, limits, Room.empty(), none, edit memory)
  for (a, b) in overpasses(lines, limits) {
    if share_ladder(lines, a, b, limits) { continue }
    ours = kept_apart(lines[a.hike], sampled[a.hike], a, b, limits)
    theirs = kept_apart(lines[b.hike], sampled[b.hike], b, a, limits)
    for spot in woven.walks[a.hike] {
      merged = woven.spots[spot].samples.map(sample => sample.point)
      expect not (merged.any(point => ours.has(point)) and merged.any(point => theirs.has(point)))
    }
  }
}

test "in a tangle of bent hikes, no spot has points from both sides of an overpass" (seed: u32) {
  var canvas = Canvas.with_any_limits(seed)
  lines = tangle(edit canvas)
  expect_overpasses_apart(lines, canvas.limits)
}

// Returns a trail that passes the middle of the scene at the height `from`, and soon takes a ladder
// or a lift to the height `to`. That is most often nearly a tolerance from the middle.
fn trail_with_ladder(edit canvas: Canvas, angle: F64, from: F64, to: F64) -> List<Place> {
  start = 1.05 - canvas.between(0.0, 1.0).powi(2)
  end = start + max(canvas.between(-0.3, 0.3), 0.0)
  [(-6.0, from), (start, from), (end, to), (6.0, to)].map(((way, z)) => polar(way, angle, z))
}

test "hikes that swap levels beside their crossing meet only on the same ladder" (seed: u32) {
  var canvas = Canvas.with_any_limits(seed)
  deck = canvas.between(1.5, 8.0)
  angle = canvas.between(0.3, pi - 0.3)
  over = trail_with_ladder(edit canvas, 0.0, deck, 0.0)
  under = trail_with_ladder(edit canvas, angle, 0.0, deck)
  lines = [canvas.member_line(over, 0.0), canvas.member_line(under, 0.0)]
  expect_overpasses_apart(lines, canvas.limits)
}

// Returns a trail through the middle of the scene at height `z`. It bends on each side, and between
// the bends it may be steep enough to reach the height of a trail that it crosses.
fn bent_trail(edit canvas: Canvas, angle: F64, z: F64) -> List<Place> {
  climb = canvas.between(-3.0, 3.0)
  [
    polar(9.0, angle + pi + canvas.between(-0.15, 0.15), z - climb),
    polar(4.0, angle + pi, z - climb),
    polar(4.0, angle, z + climb),
    polar(9.0, angle + canvas.between(-0.15, 0.15), z + climb),
  ]
}

test "a bridge and the path below are one segment each, however many hikes use them" (seed: u32) {
  var canvas = Canvas.new(seed)
  bridge = bent_trail(edit canvas, 0.0, canvas.between(1.7, 3.0))
  path = bent_trail(edit canvas, canvas.between(0.6, pi - 0.6), 0.0)
  built = build_checked(canvas.member_lines([bridge, path]), canvas.limits)
  expect built.segments.size == 2 and built.junctions.size == 4
}

test "a trail that passes over one path and under the next is one segment" (seed: u32) {
  var canvas = Canvas.new(seed)
  apart = canvas.between(2.0, 4.0)
  climb = canvas.between(-1.0, 1.0) * apart
  trail = [(-6.0, 0.0), (0.0, 0.0), (apart, climb), (apart + 6.0, climb)].map(((x, z)) => Place {
    x,
    y: 0.0,
    z,
  })

  below = [-6.0, 6.0].map(y => Place { x: 0.0, y, z: -1.7 })
  above = [-6.0, 6.0].map(y => Place { x: apart, y, z: climb + 1.7 })
  expect build_checked(canvas.member_lines([trail, below, above]), canvas.limits).segments.size == 3
}

test "a trail that loops round and passes over or under itself is one segment" (seed: u32) {
  var canvas = Canvas.new(seed)
  size = canvas.between(1.5, 5.0)
  z = canvas.sign() * canvas.between(1.5, 3.0)
  trail = [
    Place { x: -5.0, y: 0.0, z: 0.0 },
    Place { x: size, y: 0.0, z: 0.0 },
    Place { x: size, y: size, z: z * canvas.between(0.2, 0.8) },
    Place { x: 0.0, y: size, z },
    Place { x: canvas.between(-3.0, 1.0), y: -5.0, z },
  ]
  expect build_checked(canvas.member_lines([trail]), canvas.limits).segments.size == 1
}

test "a spiral is one segment, however tight" (seed: u32) {
  var canvas = Canvas.new(seed)
  radius = canvas.between(0.3, 2.0)
  climb_per_turn = canvas.between(1.5, 4.0)
  var trail: List<Place> = [Place { x: radius, y: -4.0 - radius, z: 0.0 }]
  for twelfth in 0..=canvas.count(14, 36) {
    turns = F64(twelfth) / 12.0
    trail.push(polar(radius, tau * turns, climb_per_turn * turns))
  }

  expect build_checked(canvas.member_lines([trail]), canvas.limits).segments.size == 1
}

// The trail may turn at the top. Members' ladders lean the same way, since two that cross at
// different heights are kept apart.
test "a trail with a ladder or a lift is one segment, however many hikes use it" (seed: u32) {
  var canvas = Canvas.new(seed), lines = List<List<Point>>()
  z = canvas.between(1.5, 5.0)
  turn = canvas.between(-2.2, 2.2)
  bearing = canvas.between(0.0, tau)
  for _ in 0..canvas.count(2, 3) {
    foot = polar(canvas.between(0.0, 0.15), canvas.between(0.0, tau), 0.0)
    lean = polar(max(canvas.between(-0.1, 0.2), 0.0), bearing, z)
    top = Place { x: foot.x + lean.x, y: foot.y + lean.y, z }
    lines.push(canvas.member_line([polar(6.0, pi, 0.0), foot, top, polar(6.0, turn, z)], 0.0))
  }

  expect build_checked(lines, canvas.limits).segments.size == 1
}

test "a bridge with a ladder beside the path below still gets no junction" (seed: u32) {
  var canvas = Canvas.new(seed)
  deck = canvas.between(1.5, 5.0)
  aside = canvas.between(0.1, 0.9)
  bridge =
    [(-6.0, deck), (aside, deck), (aside, 0.0), (6.0, 0.0)].map(((x, z)) => Place { x, y: 0.0, z })
  path = [-6.0, 6.0].map(y => Place { x: 0.0, y, z: 0.0 })
  lines = [canvas.member_line(bridge, 0.0), canvas.member_line(path, 0.0)]
  expect build_checked(lines, canvas.limits).segments.size == 2
}

test "a line at a height in between joins the bridge or the path below, but not both" (seed: u32) {
  var canvas = Canvas.new(seed)
  z = canvas.between(1.1, 1.8)
  aside = canvas.between(-0.25, 0.25)
  angle = canvas.between(0.65, 0.9)
  between = [polar(5.0, angle + pi, z / 2.0), polar(5.0, angle, z / 2.0)]
  var lines = [
    canvas.line([polar(5.0, pi, 0.0), polar(5.1, 0.0, 0.0)]),
    canvas.line([polar(5.0, -pi / 2.0, z), polar(5.1, pi / 2.0, z)]),
    canvas.line(between.map(place => Place { ..place, x: place.x + aside })),
  ]
  lines.swap(2, canvas.count(0, 2))
  built = build_checked(lines, canvas.limits)
  expect built.routes.map(route => route.steps.size).sorted() == [1, 2, 2]
}
