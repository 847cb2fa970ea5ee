// Measures how far a route is from the line that was drawn. It knows nothing of how the route was
// made, so it also serves as a check on that.
import ./geo { Leg, Point }

pub data Shift { largest: F64, mean: F64 }

// How far apart two walkers may be, on the map and in height.
pub data Leash { length: F64, rise: F64 = F64.infinity() }

// The heights from `low` to `high`. It starts with none.
pub data Band { low: F64 = F64.infinity(), high: F64 = -F64.infinity() }

fn Band.including(self, height: F64) -> Band {
  Band { low: min(@low, height), high: max(@high, height) }
}

// Returns none if the route strays beyond the tolerance.
//
// The largest shift is the Fréchet distance, rounded up by at most 4 mm: the shortest leash that
// lets one person walk the drawn line and another the route, with neither going backward. So a
// route that's reversed, or that leaves out a stretch that's walked twice, is far from its hike.
pub fn measure(drawn: [Point], route: [Point], tolerance: F64) -> Shift? {
  points = straightened(drawn, tolerance)
  trail = geo.legs(straightened(route, 4.0 * tolerance))

  var walkers = Walkers.new(points, trail, Leash { length: tolerance }), distances = List<F64>()
  while walkers.advance() { distances.push(walkers.distance_to_route()) }
  if not (walkers.can_start() and walkers.can_finish()) { return none }

  var too_short = 0.0, enough = tolerance
  while enough - too_short > 0.004 {
    length = (too_short + enough) / 2.0
    if can_keep_within(points, trail, Leash { length }) {
      enough = length
    } else {
      too_short = length
    }
  }

  Shift { largest: enough, mean: mean_along(points, distances) }
}

// Walks the drawn line beside a route that's given in parts. Returns the heights that the drawn
// line can have at the route's start and at the end of each part, or none if the leash is too
// short.
pub fn heights_passed(drawn: [Point], parts: [List<Point>], leash: Leash) -> List<Band>? {
  var trail = List<Leg>(), last_legs = List<Int>()
  for part in parts {
    trail.append(geo.legs(straightened(part, 4.0 * leash.length)))
    last_legs.push(trail.size - 1)
  }

  points = straightened(drawn, leash.length)
  var walkers = Walkers.new(points, trail, leash), bands = List.filled(trail.size, Band {})
  while walkers.advance() {
    for Exit { leg, first, last } in walkers.exits {
      stride = walkers.stride
      bands[leg] = bands[leg].including(stride.height_at(first)).including(stride.height_at(last))
    }
  }

  if not (walkers.can_start() and walkers.can_finish()) { return none }
  bands[trail.size - 1] = Band {}.including(drawn[drawn.size - 1].height)
  [Band {}.including(drawn[0].height)] + last_legs.map(leg => bands[leg])
}

// Returns the places on the drawn line where the leash is too short to follow the route. After
// each, the walkers carry on from wherever a leash that's longer by `slack` would have let them be.
pub fn strays(drawn: [Point], route: [Point], leash: Leash, slack: F64) -> List<Point> {
  points = straightened(drawn, leash.length)
  trail = geo.legs(straightened(route, 4.0 * leash.length))
  var tight = Walkers.new(points, trail, leash), found = List<Point>()
  var loose = Walkers.new(points, trail, Leash { ..leash, length: leash.length + slack })

  if not tight.can_start() { found.push(points[0]) }
  while loose.advance() {
    if tight.advance() { continue }
    found.push(tight.stride.at(0.5))
    tight.reached = loose.reached
  }

  if loose.is_stuck() {
    panic("a route strayed from its hike by more than rounding can explain")
  }

  if not tight.can_finish() { found.push(points[points.size - 1]) }
  found
}

fn can_keep_within(points: [Point], trail: [Leg], leash: Leash) -> Bool {
  var walkers = Walkers.new(points, trail, leash)
  if not walkers.can_start() { return false }
  while walkers.advance() {}
  walkers.can_finish()
}

// The test takes legs to be straight. At 100 m, they're within a millimeter of the earth's curve.
fn straightened(line: [Point], max_length: F64) -> List<Point> {
  geo.subdivide(line, min(max_length, 100.0))
}

// Averages a value that each point has over the length of the line.
fn mean_along(line: [Point], values: [F64]) -> F64 {
  var total = 0.0
  for i, leg in geo.legs(line) { total += leg.length() * (values[i] + values[i + 1]) / 2.0 }
  length = geo.length(line)
  if length == 0.0 { values[0] } else { total / length }
}

// The earliest fraction of one of the route's legs that its walker can be at.
data Reach { leg: Int, from: F64 }

// The route's walker can come to the end of a leg while the other is between these fractions of a
// stride.
data Exit { leg: Int, first: F64, last: F64 }

// One walker goes along the drawn `points`, and the other along the route's `trail`. This is Alt
// and Godau's test, which here visits only the legs that are in reach.
//
// `stride` is the first walker's latest, and leads to the last of the points that are `passed`.
// `reached` is where the other can be after it, and `exits` has the legs that it could finish.
type Walkers {
  points: [Point],
  trail: [Leg],
  leash: Leash,
  stride: Leg,
  passed: Size = 0,
  reached: List<Reach> = [Reach { leg: 0, from: 0.0 }],
  exits: List<Exit> = [],
}

fn Walkers.new(points: [Point], trail: [Leg], leash: Leash) -> Walkers {
  Walkers { points, trail, leash, stride: Leg { start: points[0], end: points[0] } }
}

fn Walkers.can_start(self) -> Bool { @leash.reaches(@points[0], @trail[0].start) }

fn Walkers.is_stuck(self) -> Bool { @reached.is_empty() }

// Whether the route's walker can get to its end, once the other has gone as far as it can.
fn Walkers.can_finish(self) -> Bool {
  last = @trail.size - 1
  @reached.last()?.leg == last and @leash.reaches(@stride.end, @trail[last].end)
}

// Returns how far the first walker is from the legs that the other can be on.
fn Walkers.distance_to_route(self) -> F64 {
  point = @stride.end
  nearest = @reached.map(reach => @trail[reach.leg].nearest(point).distance(point)).min()
  nearest else panic("a point that was reached is near a leg")
}

// Goes on to the next drawn point. Returns false if there's none, or if the leash is too short.
fn Walkers.advance(edit self) -> Bool {
  if @is_stuck() or @passed == @points.size { return false }
  stride = Leg { start: @stride.end, end: @points[@passed] }
  @stride = stride
  @passed += 1
  @exits.clear()
  @reached = follow(@reached, stride, @trail, @leash, edit @exits)
  not @is_stuck()
}

fn Leash.reaches(self, from: Point, to: Point) -> Bool {
  from.distance(to) <= @length and from.rise(to) <= @rise
}

// Returns where the route's walker can be once the other has walked `stride`.
fn follow(
  reached: [Reach],
  stride: Leg,
  trail: [Leg],
  leash: Leash,
  edit exits: List<Exit>,
) -> List<Reach> {
  var next = List<Reach>(), waiting = 0, leg = reached[0].leg

  // This is the earliest fraction of the stride at which the route's walker can start the leg.
  var entry: F64? = none
  while leg < trail.size and (entry is not none or waiting < reached.size) {
    if entry is none { leg = reached[waiting].leg }
    var from: F64? = none
    if reached.get(waiting) is some(reach) and reach.leg == leg {
      from = reach.from
      waiting += 1
    }

    // A walker who comes in by one side of the cell can leave anywhere on the two sides that meet
    // at the far corner, except behind where they are.
    if part_within(trail[leg], stride.end, leash, if entry is none { from } else { 0.0 })
        is some((at, _)) {
      next.push(Reach { leg, from: at })
    }

    part = part_within(stride, trail[leg].end, leash, if from is none { entry } else { 0.0 })
    entry = none
    if part is some((first, last)) {
      entry = first
      exits.push(Exit { leg, first, last })
    }

    leg += 1
  }

  next
}

// Returns the first and last fractions of the leg, from `from` on, that the leash reaches from
// `center`.
fn part_within(leg: Leg, center: Point, leash: Leash, from: F64?) -> (F64, F64)? {
  earliest = try from
  near = try near_part(leg, center, leash.length)
  in_height = try height_part(leg, center.height, leash.rise)
  first = max(max(near.0, in_height.0), earliest)
  last = min(min(near.1, in_height.1), 1.0)
  if first <= last { (first, last) } else { none }
}

// Returns the fractions between which the leg, if it went on, would be within `radius` of `center`.
fn near_part(leg: Leg, center: Point, radius: F64) -> (F64, F64)? {
  run = leg.end.ground - leg.start.ground
  away = center.ground - leg.start.ground
  length_squared = run.length_squared()
  if length_squared == 0.0 {
    return if away.length() <= radius { (0.0, 1.0) } else { none }
  }

  middle = away.dot(run) / length_squared
  slack = radius * radius - (away - run.scale(middle)).length_squared()
  if slack < 0.0 { return none }

  half = (slack / length_squared).sqrt()
  (middle - half, middle + half)
}

// Returns the fractions between which the leg, if it went on, would be within `rise` of `height`.
fn height_part(leg: Leg, height: F64, rise: F64) -> (F64, F64)? {
  above = height - leg.start.height
  climb = leg.end.height - leg.start.height
  if climb == 0.0 {
    return if above.abs() <= rise { (0.0, 1.0) } else { none }
  }

  ((above - rise.copysign(climb)) / climb, (above + rise.copysign(climb)) / climb)
}
