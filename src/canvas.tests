// Draws random scenes at random limits. Lengths are given in tolerances and heights in height gaps,
// so one scene serves at every scale.
import math { tau }
import random
import ./geo { Leg, Point }
import ./sketch { at }
import ./spot { Limits }

// `x` and `y` are in tolerances, and `z` is in height gaps.
pub data Place { x: F64, y: F64, z: F64 }

// The whole scene is turned by `bearing`, so that no line keeps to the axes.
pub type Canvas { pub readonly limits: Limits, bearing: F64, rng: random.Rng }

// The limits are the defaults, or others that a club might choose.
pub fn Canvas.new(seed: Int) -> Canvas {
  var rng = random.new(seed)
  (tolerance, gap) = rng.choice([
    (10.0, 4.0),
    (10.0, 4.0),
    (1.0, 1.0),
    (3.0, 2.0),
    (10.0, 15.0),
    (25.0, 4.0),
    (100.0, 30.0),
  ]) else panic("there's a choice")
  Canvas { limits: Limits { tolerance, height_gap: gap }, bearing: tau * rng.float(), rng }
}

// The limits are any that the command takes.
pub fn Canvas.with_any_limits(seed: Int) -> Canvas {
  var canvas = Canvas.new(seed)
  canvas.limits = Limits {
    tolerance: F64(10).pow(canvas.between(-0.5, 3.5).clamp(0.0, 3.0)),
    height_gap: F64(10).pow(canvas.between(-0.5, 3.5).clamp(0.0, 3.0)),
  }

  canvas
}

pub fn Canvas.between(edit self, low: F64, high: F64) -> F64 { low + (high - low) * @rng.float() }

pub fn Canvas.count(edit self, low: Int, high: Int) -> Int { @rng.between(low, high) }

pub fn Canvas.sign(edit self) -> F64 {
  if @rng.chance(0.5) { 1.0 } else { -1.0 }
}

// Projects the place toward the earth's center, which keeps straight lines straight at any scale.
pub fn Canvas.point(self, place: Place) -> Point {
  east = place.x * @bearing.cos() - place.y * @bearing.sin()
  north = place.x * @bearing.sin() + place.y * @bearing.cos()
  middle = at(0.0, 0.0, place.z * @limits.height_gap)
  offset = (at(1.0, 0.0).ground - middle.ground).scale(east)
    + (at(0.0, 1.0).ground - middle.ground).scale(north)
  above = Point { ..middle, ground: middle.ground + offset.scale(@limits.tolerance) }
  Leg { start: middle, end: above }.at(1.0)
}

pub fn Canvas.middle(self) -> Point { @point(Place { x: 0.0, y: 0.0, z: 0.0 }) }

pub fn Canvas.line(self, places: [Place]) -> List<Point> { places.map(place => @point(place)) }

// Returns one to three members' drawings of each trail, all in a random order.
pub fn Canvas.member_lines(edit self, trails: [List<Place>]) -> List<List<Point>> {
  error = @between(0.0, 0.15)
  var lines = List<List<Point>>()
  for trail in trails {
    for _ in 0..@count(1, 3) { lines.push(@member_line(trail, error)) }
  }

  @rng.shuffle(edit lines)
  lines
}

// A member draws a trail from either end, with each corner up to `error` off along each axis.
pub fn Canvas.member_line(edit self, trail: [Place], error: F64) -> List<Point> {
  var line = List<Point>()
  for place in trail {
    drawn = Place {
      x: place.x + @between(-error, error),
      y: place.y + @between(-error, error),
      z: place.z + @between(-error, error),
    }

    line.push(@point(drawn))
  }

  if @rng.chance(0.5) { line.reverse() }
  line
}

// Returns the place at this distance and angle from the middle of the scene.
pub fn polar(distance: F64, angle: F64, z: F64) -> Place {
  Place { x: distance * angle.cos(), y: distance * angle.sin(), z }
}
