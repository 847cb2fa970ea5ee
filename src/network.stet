// The finished network: junctions, the segments between them, and each hike's route.
import ./geo { Point }
import ./hikes { Hike }
import ./layout { Step }
import ./shift { Band, Leash, Shift }
import ./spot { Limits }
import ./weave

// `start` and `end` are the numbers of junctions. `hikes` has the numbers of those that use it.
pub data Segment { start: Int, end: Int, line: List<Point>, hikes: List<Int> = [] }

pub data Route { steps: List<Step>, shift: Shift }

// The routes are in the order of their hikes.
pub data Network { junctions: List<Point>, segments: List<Segment>, routes: List<Route> }

pub fn build(drawn: [Hike], limits: Limits) -> Network {
  claim result.keeps_heights(drawn, limits)

  woven = weave.weave(drawn.map(hike => hike.line), limits)
  cut = layout.cut(woven.walks, woven.spots.size)

  var junction_numbers = Map<Int, Int>(), segments = List<Segment>()
  for spots in cut.segments {
    start = junction_numbers.get_or_insert(spots[0], junction_numbers.size)
    end = junction_numbers.get_or_insert(spots[spots.size - 1], junction_numbers.size)
    line = geo.simplify(spots.map(spot => woven.point(spot))).map(point => point.rounded())
    segments.push(Segment { start, end, line })
  }

  var routes = List<Route>()
  for number, steps in cut.routes {
    for step in steps { segments[step.segment].hikes.push_unique(number) }

    // This checks the very coordinates that will be written.
    measured = shift.measure(drawn[number].line, trace_route(segments, steps), limits.tolerance)
    routes.push(Route { steps, shift: measured else panic("a route strayed from its hike") })
  }

  junctions = junction_numbers.keys().map(spot => woven.point(spot).rounded())
  built = Network { junctions, segments, routes }
  if not built.keeps_heights(drawn, limits) { panic("lines at different heights were joined") }
  built
}

// Whether each route stays within the height gap of its hike, and the hikes that pass a junction
// all do so within the gap of each other. That includes a hike that passes it twice.
fn Network.keeps_heights(self, drawn: [Hike], limits: Limits) -> Bool {
  // The centimeter allows for rounding the output.
  leash = Leash { length: limits.tolerance, rise: limits.height_gap + 0.01 }
  var passes = List.filled(@junctions.size, List<Band>())
  for number, route in @routes {
    parts = route.steps.map(step => @segments[step.segment].line_for(step))
    bands = shift.heights_passed(drawn[number].line, parts, leash) else return false
    for i, step in route.steps {
      segment = @segments[step.segment]
      passes[segment.start].push(bands[if step.is_reversed { i + 1 } else { i }])
      passes[segment.end].push(bands[if step.is_reversed { i } else { i + 1 }])
    }
  }

  passes.all(bands => {
    highest = bands.max_by(band => band.low) else panic("a junction is on a route")
    bands.all(band => highest.low - band.high <= leash.rise)
  })
}

fn Segment.line_for(self, step: Step) -> List<Point> {
  if step.is_reversed { @line.reversed() } else { copy @line }
}

// Returns the whole line that a route walks.
pub fn trace_route(segments: [Segment], steps: [Step]) -> List<Point> {
  var points = List<Point>()
  for step in steps {
    line = segments[step.segment].line_for(step)
    if points.pop() is some(junction) and junction != line[0] { panic("a route has a gap") }
    points.extend(line)
  }

  points
}
