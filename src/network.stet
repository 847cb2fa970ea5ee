// The finished network: junctions, the segments between them, and each hike's route.
import ./geo { Decimals, Point }
import ./hikes { Hike }
import ./layout { Step }
import ./rests { DrawnRest }
import ./room { Room }
import ./shift { Band, Leash, Shift }
import ./spot { Limits }
import ./weave { Memory }

// Room for rounding is first left within this many tolerances of a fault. By `max_radius`, in
// meters, it would cover the earth.
const first_radius = 1.5
const radius_growth = 1.5
const max_radius = 2e7

// `start` and `end` are the numbers of junctions. `hikes` has the numbers of those that use it.
pub data Segment { start: Int, end: Int, line: List<Point>, hikes: List<Int> }

// `rests` are those of the hike whose heights were evened out.
pub data Route { steps: List<Step>, shift: Shift, rests: List<DrawnRest> }

// The routes are in the order of their hikes.
pub data Network { junctions: List<Point>, segments: List<Segment>, routes: List<Route> }

// Whether each step starts at the junction where the one before it ends.
spec fn is_unbroken(steps: [Step], segments: [Segment]) -> Bool {
  steps.size > 0
    and (every step in steps { step.segment < segments.size })
    and every i in 1..steps.size {
      before = segments[steps[i - 1].segment]
      after = segments[steps[i].segment]
      (if steps[i - 1].is_reversed { before.start } else { before.end })
        == if steps[i].is_reversed { after.end } else { after.start }
    }
}

// `room` decides only which rests are listed. The routes are held to the user's own limits.
spec fn Network.is_sound(self, drawn: [Hike], limits: Limits, room: Room) -> Bool {
  // Every hike has an unbroken route, and every segment is on some route.
  @routes.size == drawn.size
    and (every route in @routes { is_unbroken(route.steps, @segments) })
    and (every segment in 0..@segments.size {
      any route in @routes { layout.is_on(route.steps, segment) }
    })
    // Each route lists just the rests that were evened out when its hike was sampled.
    and (every i, route in @routes {
      identical(route.rests, rests.find_noisy(drawn[i].line, limits, room))
    })
    // These two hold because they're checked.
    and (every i, route in @routes {
      identical(
        shift.measure(drawn[i].line, trace_route(@segments, route.steps), limits.tolerance),
        route.shift,
      )
    })
    and @keeps_heights(drawn, limits)
}

pub fn build(drawn: [Hike], limits: Limits, decimals: Decimals? = none) -> Network {
  claim if decimals is none { result.is_sound(drawn, limits, Room.empty()) }
  claim any room: Room { result.is_sound(drawn, limits, room) }

  var faults = List<Point>(), memory = Memory.new(), room = Room.empty()
  if try_build(drawn, limits, room, decimals, edit memory, edit faults) is some(built) {
    return built
  }

  // Rounding can take a point that was nearly a tolerance away beyond it. Leaving room for that
  // keeps some lines apart that could have been joined, so it's only done around those points.
  // The new junctions may be rounded too far in turn, so each try leaves room over a wider area.
  if decimals is some(places) {
    var radius = first_radius * limits.tolerance
    while not faults.is_empty() and radius < max_radius {
      room.add_around(replace(edit faults, []), radius, places)
      if try_build(drawn, limits, room, decimals, edit memory, edit faults) is some(built) {
        return built
      }

      radius *= radius_growth
    }
  }

  panic("a route strayed from its hike, or lines at different heights were joined")
}

// Returns none if the network, as it would be written, breaks the tolerance or the height gap. If
// it's rounded, the places where it does so are added to `faults`.
fn try_build(
  drawn: [Hike],
  limits: Limits,
  room: Room,
  decimals: Decimals?,
  edit memory: Memory,
  edit faults: List<Point>,
) -> Network? {
  claim if result is some(built) { built.is_sound(drawn, limits, room) }

  woven = weave.weave(drawn.map(hike => hike.line), limits, room, decimals, edit memory)
  cut = layout.cut(woven.walks, woven.spots.size)

  var users = List.filled(cut.segments.size, List<Int>())
  for number, steps in cut.routes {
    for step in steps { users[step.segment].push_unique(number) }
  }

  var junction_numbers = Map<Int, Int>(), segments = List<Segment>()
  for done, spots in cut.segments {
    invariant segments.size == done
    invariant every i, segment in segments {
      cut.segments[i].size > 0
        and junction_numbers.get(cut.segments[i][0]) == segment.start
        and junction_numbers.get(cut.segments[i][cut.segments[i].size - 1]) == segment.end
    }

    start = junction_numbers.get_or_insert(spots[0], junction_numbers.size)
    end = junction_numbers.get_or_insert(spots[spots.size - 1], junction_numbers.size)
    line = geo.rounded_line(geo.simplify(spots.map(spot => woven.point(spot))), decimals)
    segments.push(Segment { start, end, line, hikes: users[done] })
  }

  prove every steps in cut.routes { is_unbroken(steps, segments) }

  if decimals is some(places) {
    for number, steps in cut.routes {
      faults.append(strays(drawn[number].line, trace_route(segments, steps), limits, room, places))
    }

    if not faults.is_empty() { return none }
  }

  var routes = List<Route>()
  for number, steps in cut.routes {
    invariant routes.size == number
    invariant every i, route in routes { route.steps == cut.routes[i] }
    invariant every i, route in routes {
      identical(route.rests, rests.find_noisy(drawn[i].line, limits, room))
    }

    invariant every i, route in routes {
      identical(
        shift.measure(drawn[i].line, trace_route(segments, route.steps), limits.tolerance),
        route.shift,
      )
    }

    // This checks the very coordinates that will be written.
    measured = shift.measure(drawn[number].line, trace_route(segments, steps), limits.tolerance)
    noisy = rests.find_noisy(drawn[number].line, limits, room)
    routes.push(Route { steps, shift: try measured, rests: noisy })
  }

  junctions = junction_numbers.keys().map(spot => woven.point(spot).rounded(decimals))
  built = Network { junctions, segments, routes }
  if built.keeps_heights(drawn, limits) { return built }

  faults.append(try built.uneven_junctions(drawn, limits))
  none
}

// Returns the places where a rounded route can't follow its hike, on the map or in height.
fn strays(
  drawn: [Point],
  route: [Point],
  limits: Limits,
  room: Room,
  decimals: Decimals,
) -> List<Point> {
  slack = geo.max_rounding_shift(decimals)
  shift.strays(drawn, route, Leash { length: limits.tolerance }, slack)
    + shift.strays(rests.evened(drawn, limits, room), route, height_leash(limits), slack)
}

// The centimeter allows for rounding the output.
fn height_leash(limits: Limits) -> Leash {
  Leash { length: limits.tolerance, rise: limits.height_gap + 0.01 }
}

// Whether each route stays within the height gap of its hike, and the hikes that pass a junction
// all do so within the gap of each other. That includes a hike that passes it twice. Only the
// rests that the route lists count as evened out.
fn Network.keeps_heights(self, drawn: [Hike], limits: Limits) -> Bool {
  @uneven_junctions(drawn, limits) is some(uneven) and uneven.is_empty()
}

// Returns the junctions that are passed at different heights, or none if a route leaves its hike.
fn Network.uneven_junctions(self, drawn: [Hike], limits: Limits) -> List<Point>? {
  leash = height_leash(limits)
  var passes = List.filled(@junctions.size, List<Band>())
  for number, route in @routes {
    parts = route.steps.map(step => @segments[step.segment].line_for(step))
    line = rests.even_out(drawn[number].line, route.rests, limits)
    bands = try shift.heights_passed(line, parts, leash)
    for i, step in route.steps {
      segment = @segments[step.segment]
      passes[segment.start].push(bands[if step.is_reversed { i + 1 } else { i }])
      passes[segment.end].push(bands[if step.is_reversed { i } else { i + 1 }])
    }
  }

  var uneven = List<Point>()
  for junction, bands in passes {
    highest = bands.max_by(band => band.low) else panic("a junction is on a route")
    is_level = bands.all(band => highest.low - band.high <= leash.rise)
    if not is_level { uneven.push(@junctions[junction]) }
  }

  uneven
}

fn Segment.line_for(self, step: Step) -> List<Point> {
  if step.is_reversed { @line.reversed() } else { copy @line }
}

// Returns the whole line that a route walks.
pub fn trace_route(segments: [Segment], steps: [Step]) -> List<Point> {
  var points = List<Point>()
  for step in steps {
    line = segments[step.segment].line_for(step)
    if points.pop() is some(junction) and junction != line[0] { panic("a route has a gap") }
    points.extend(line)
  }

  points
}
