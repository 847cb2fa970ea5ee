// The finished network: junctions, the segments between them, and each hike's route.
import ./geo { Decimals, Point }
import ./hikes { Hike }
import ./jitter { NoisyRest }
import ./layout { Step }
import ./shift { Band, Leash, Shift }
import ./spot { Limits }
import ./weave

// `start` and `end` are the numbers of junctions. `hikes` has the numbers of those that use it.
pub data Segment { start: Int, end: Int, line: List<Point>, hikes: List<Int> }

// `rests` are those of the hike whose heights were evened out.
pub data Route { steps: List<Step>, shift: Shift, rests: List<NoisyRest> }

// The routes are in the order of their hikes.
pub data Network { junctions: List<Point>, segments: List<Segment>, routes: List<Route> }

// Whether each step starts at the junction where the one before it ends.
spec fn is_unbroken(steps: [Step], segments: [Segment]) -> Bool {
  steps.size > 0
    and (every step in steps { step.segment < segments.size })
    and every i in 1..steps.size {
      before = segments[steps[i - 1].segment]
      after = segments[steps[i].segment]
      (if steps[i - 1].is_reversed { before.start } else { before.end })
        == if steps[i].is_reversed { after.end } else { after.start }
    }
}

spec fn Network.is_sound(self, drawn: [Hike], limits: Limits) -> Bool {
  // Every hike has an unbroken route, and every segment is on some route.
  @routes.size == drawn.size
    and (every route in @routes { is_unbroken(route.steps, @segments) })
    and (every segment in 0..@segments.size {
      any route in @routes { layout.is_on(route.steps, segment) }
    })
    // Each route lists just the rests that were evened out when its hike was sampled.
    and (every i, route in @routes {
      identical(route.rests, jitter.noisy_rests(drawn[i].line, limits))
    })
    // These two hold because they're checked.
    and (every i, route in @routes {
      identical(
        shift.measure(drawn[i].line, trace_route(@segments, route.steps), limits.tolerance),
        route.shift,
      )
    })
    and @keeps_heights(drawn, limits)
}

pub fn build(drawn: [Hike], limits: Limits, decimals: Decimals? = none) -> Network {
  claim result.is_sound(drawn, limits)
    or (decimals is some(places) and result.is_sound(drawn, with_rounding_room(limits, places)))

  if try_build(drawn, limits, decimals) is some(built) { return built }

  // Rounding can take a point that was nearly a tolerance away beyond it. Leaving room for that
  // keeps some lines apart that could have been joined, so it's only done when it's needed.
  if decimals is some(places)
      and try_build(drawn, with_rounding_room(limits, places), decimals) is some(built) {
    return built
  }

  panic("a route strayed from its hike, or lines at different heights were joined")
}

fn with_rounding_room(limits: Limits, decimals: Decimals) -> Limits {
  Limits { ..limits, rounding_room: geo.max_rounding_shift(decimals) }
}

// Returns none if the network, as it would be written, breaks the tolerance or the height gap.
fn try_build(drawn: [Hike], limits: Limits, decimals: Decimals?) -> Network? {
  claim if result is some(built) { built.is_sound(drawn, limits) }

  woven = weave.weave(drawn.map(hike => hike.line), limits, decimals)
  cut = layout.cut(woven.walks, woven.spots.size)

  var users = List.filled(cut.segments.size, List<Int>())
  for number, steps in cut.routes {
    for step in steps { users[step.segment].push_unique(number) }
  }

  var junction_numbers = Map<Int, Int>(), segments = List<Segment>()
  for done, spots in cut.segments {
    invariant segments.size == done
    invariant every i, segment in segments {
      cut.segments[i].size > 0
        and junction_numbers.get(cut.segments[i][0]) == segment.start
        and junction_numbers.get(cut.segments[i][cut.segments[i].size - 1]) == segment.end
    }

    start = junction_numbers.get_or_insert(spots[0], junction_numbers.size)
    end = junction_numbers.get_or_insert(spots[spots.size - 1], junction_numbers.size)
    line = geo.rounded_line(geo.simplify(spots.map(spot => woven.point(spot))), decimals)
    segments.push(Segment { start, end, line, hikes: users[done] })
  }

  prove every steps in cut.routes { is_unbroken(steps, segments) }

  var routes = List<Route>()
  for number, steps in cut.routes {
    invariant routes.size == number
    invariant every i, route in routes { route.steps == cut.routes[i] }
    invariant every i, route in routes {
      identical(route.rests, jitter.noisy_rests(drawn[i].line, limits))
    }

    invariant every i, route in routes {
      identical(
        shift.measure(drawn[i].line, trace_route(segments, route.steps), limits.tolerance),
        route.shift,
      )
    }

    // This checks the very coordinates that will be written.
    measured = shift.measure(drawn[number].line, trace_route(segments, steps), limits.tolerance)
    rests = jitter.noisy_rests(drawn[number].line, limits)
    routes.push(Route { steps, shift: try measured, rests })
  }

  junctions = junction_numbers.keys().map(spot => woven.point(spot).rounded(decimals))
  built = Network { junctions, segments, routes }
  if built.keeps_heights(drawn, limits) { built } else { none }
}

// Whether each route stays within the height gap of its hike, and the hikes that pass a junction
// all do so within the gap of each other. That includes a hike that passes it twice. Only the
// rests that the route lists count as evened out.
fn Network.keeps_heights(self, drawn: [Hike], limits: Limits) -> Bool {
  // The centimeter allows for rounding the output.
  leash = Leash { length: limits.tolerance, rise: limits.height_gap + 0.01 }
  var passes = List.filled(@junctions.size, List<Band>())
  for number, route in @routes {
    parts = route.steps.map(step => @segments[step.segment].line_for(step))
    line = jitter.even_out(drawn[number].line, route.rests, limits).line
    bands = shift.heights_passed(line, parts, leash) else return false
    for i, step in route.steps {
      segment = @segments[step.segment]
      passes[segment.start].push(bands[if step.is_reversed { i + 1 } else { i }])
      passes[segment.end].push(bands[if step.is_reversed { i } else { i + 1 }])
    }
  }

  passes.all(bands => {
    highest = bands.max_by(band => band.low) else panic("a junction is on a route")
    bands.all(band => highest.low - band.high <= leash.rise)
  })
}

fn Segment.line_for(self, step: Step) -> List<Point> {
  if step.is_reversed { @line.reversed() } else { copy @line }
}

// Returns the whole line that a route walks.
pub fn trace_route(segments: [Segment], steps: [Step]) -> List<Point> {
  var points = List<Point>()
  for step in steps {
    line = segments[step.segment].line_for(step)
    if points.pop() is some(junction) and junction != line[0] { panic("a route has a gap") }
    points.extend(line)
  }

  points
}
