// The finished network: junctions, the segments between them, and each hike's route.
import ./geo { Point }
import ./hikes { Hike }
import ./layout { Step }
import ./shift { Shift }
import ./spot { Limits }
import ./weave

// `start` and `end` are the numbers of junctions. `hikes` has the numbers of those that use it.
pub data Segment { start: Int, end: Int, line: List<Point>, hikes: List<Int> = [] }

pub data Route { steps: List<Step>, shift: Shift }

// The routes are in the order of their hikes.
pub data Network { junctions: List<Point>, segments: List<Segment>, routes: List<Route> }

pub fn build(drawn: [Hike], limits: Limits) -> Network {
  woven = weave.weave(drawn.map(hike => hike.line), limits)
  cut = layout.cut(woven.walks, woven.spots.size)

  var junction_numbers = Map<Int, Int>(), segments = List<Segment>()
  for spots in cut.segments {
    start = junction_numbers.get_or_insert(spots[0], junction_numbers.size)
    end = junction_numbers.get_or_insert(spots[spots.size - 1], junction_numbers.size)
    line = geo.simplify(spots.map(spot => woven.point(spot))).map(point => point.rounded())
    segments.push(Segment { start, end, line })
  }

  var routes = List<Route>()
  for number, steps in cut.routes {
    for step in steps { segments[step.segment].hikes.push_unique(number) }

    // This checks the very coordinates that will be written.
    measured = shift.measure(drawn[number].line, trace_route(segments, steps), limits.tolerance)
    routes.push(Route { steps, shift: measured else panic("a route strayed from its hike") })
  }

  junctions = junction_numbers.keys().map(spot => woven.point(spot).rounded())
  Network { junctions, segments, routes }
}

// Returns the whole line that a route walks.
pub fn trace_route(segments: [Segment], steps: [Step]) -> List<Point> {
  var points = List<Point>()
  for step in steps {
    var line = copy segments[step.segment].line
    if step.is_reversed { line.reverse() }
    if points.pop() is some(junction) and junction != line[0] { panic("a route has a gap") }
    points.extend(line)
  }

  points
}
