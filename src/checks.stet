// Checks the very coordinates that will be written against the hikes, on every run.
import ./geo { Decimals, Point }
import ./hikes { Hike }
import ./network { Assembly, Network, Route, trace_route }
import ./rests
import ./room { Room }
import ./shift { Band, Leash }
import ./spot { Limits }

// A faulty network has the places where rounding broke the tolerance or the height gap. It has none
// if a route strayed for some other reason, which is a bug.
pub type Verdict = sound(Network) | faulty(List<Point>)

pub fn check(
  take assembly: Assembly,
  drawn: [Hike],
  limits: Limits,
  room: Room,
  decimals: Decimals?,
) -> Verdict {
  proved require assembly.steps.size == drawn.size and assembly.is_whole()
  claim if result is :sound(built) { built.is_sound(drawn, limits, room) }

  Assembly { junctions, segments, steps: all_steps } = take assembly
  if decimals is some(places) {
    var faults = List<Point>()
    for number, steps in all_steps {
      faults.append(strays(drawn[number].line, trace_route(segments, steps), limits, room, places))
    }

    if not faults.is_empty() { return :faulty(faults) }
  }

  var routes = List<Route>()
  for number, steps in all_steps {
    invariant routes.size == number
    invariant every i, route in routes { route.steps == all_steps[i] }

    line = drawn[number].line
    measured =
      shift.measure(line, trace_route(segments, steps), limits.tolerance) else return :faulty([])
    routes.push(Route { steps, shift: measured, rests: rests.find_noisy(line, limits, room) })
  }

  built = Network { junctions, segments, routes }
  if keeps_heights(built, drawn, limits) { return :sound(built) }
  :faulty(uneven_junctions(built, drawn, limits) else [])
}

// Returns the places where a rounded route can't follow its hike, on the map or in height.
fn strays(
  drawn: [Point],
  route: [Point],
  limits: Limits,
  room: Room,
  decimals: Decimals,
) -> List<Point> {
  slack = geo.max_rounding_shift(decimals)
  shift.strays(drawn, route, Leash { length: limits.tolerance }, slack)
    + shift.strays(rests.evened(drawn, limits, room), route, height_leash(limits), slack)
}

// The centimeter allows for rounding the output.
fn height_leash(limits: Limits) -> Leash {
  Leash { length: limits.tolerance, rise: limits.height_gap + 0.01 }
}

// Whether each route stays within the height gap of its hike, and the hikes that pass a junction
// all do so within the gap of each other. That includes a hike that passes it twice. Only the
// rests that the route lists count as evened out.
pub fn keeps_heights(built: Network, drawn: [Hike], limits: Limits) -> Bool {
  uneven_junctions(built, drawn, limits) is some(uneven) and uneven.is_empty()
}

// Returns the junctions that are passed at different heights, or none if a route leaves its hike.
fn uneven_junctions(built: Network, drawn: [Hike], limits: Limits) -> List<Point>? {
  leash = height_leash(limits)
  var passes = List.filled(built.junctions.size, List<Band>())
  for number, route in built.routes {
    parts = route.steps.map(step => built.segments[step.segment].line_for(step))
    line = rests.even_out(drawn[number].line, route.rests, limits)
    bands = try shift.heights_passed(line, parts, leash)
    for i, step in route.steps {
      segment = built.segments[step.segment]
      passes[segment.start].push(bands[if step.is_reversed { i + 1 } else { i }])
      passes[segment.end].push(bands[if step.is_reversed { i } else { i + 1 }])
    }
  }

  var uneven = List<Point>()
  for junction, bands in passes {
    highest = bands.max_by(band => band.low) else panic("a junction is on a route")
    is_even = bands.all(band => highest.low - band.high <= leash.rise)
    if not is_even { uneven.push(built.junctions[junction]) }
  }

  uneven
}
