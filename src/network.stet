// The finished network: junctions, the segments between them, and each hike's route.
import ./checks
import ./geo { Decimals, Point }
import ./hikes { Hike }
import ./layout { Step }
import ./mesh { Mesh }
import ./rests { DrawnRest }
import ./room { Room }
import ./shift { Shift }
import ./spot { Limits }

// `start` and `end` are the numbers of junctions. `hikes` has the numbers of those that use it.
pub data Segment { start: Int, end: Int, line: List<Point>, hikes: List<Int> }

// `rests` are those of the hike whose heights were evened out.
pub data Route { steps: List<Step>, shift: Shift, rests: List<DrawnRest> }

// The routes are in the order of their hikes.
pub data Network { junctions: List<Point>, segments: List<Segment>, routes: List<Route> }

// Whether each step starts at the junction where the one before it ends.
spec fn is_unbroken(steps: [Step], segments: [Segment]) -> Bool {
  steps.size > 0
    and (every step in steps { step.segment < segments.size })
    and every i in 1..steps.size {
      before = segments[steps[i - 1].segment]
      after = segments[steps[i].segment]
      (if steps[i - 1].is_reversed { before.start } else { before.end })
        == if steps[i].is_reversed { after.end } else { after.start }
    }
}

// `room` decides only which rests are listed. The routes are held to the user's own limits.
pub spec fn Network.is_sound(self, drawn: [Hike], limits: Limits, room: Room) -> Bool {
  // Every hike has an unbroken route, and every segment is on some route.
  @routes.size == drawn.size
    and (every route in @routes { is_unbroken(route.steps, @segments) })
    and (every segment in 0..@segments.size {
      any route in @routes { layout.is_on(route.steps, segment) }
    })
    // Each route lists just the rests that were evened out when its hike was sampled.
    and (every i, route in @routes {
      identical(route.rests, rests.find_noisy(drawn[i].line, limits, room))
    })
    // These two hold because they're checked.
    and (every i, route in @routes {
      identical(
        shift.measure(drawn[i].line, trace_route(@segments, route.steps), limits.tolerance),
        route.shift,
      )
    })
    and checks.keeps_heights(self, drawn, limits)
}

// A network whose routes haven't been measured or checked yet. `steps` has those of each hike.
pub data Assembly { junctions: List<Point>, segments: List<Segment>, steps: List<List<Step>> }

pub spec fn Assembly.is_whole(self) -> Bool {
  (every steps in @steps { is_unbroken(steps, @segments) }) and every segment in 0..@segments.size {
    any steps in @steps { layout.is_on(steps, segment) }
  }
}

// Cuts the woven hikes into segments, numbers the junctions, and rounds both as they'll be written.
pub fn assemble(woven: Mesh, decimals: Decimals?) -> Assembly {
  claim result.steps.size == woven.walks.size and result.is_whole()

  cut = layout.cut(woven.walks, woven.spots.size)

  var users = List.filled(cut.segments.size, List<Int>())
  for number, steps in cut.routes {
    for step in steps { users[step.segment].push_unique(number) }
  }

  var junction_numbers = Map<Int, Int>(), segments = List<Segment>()
  for done, spots in cut.segments {
    invariant segments.size == done
    invariant every i, segment in segments {
      cut.segments[i].size > 0
        and junction_numbers.get(cut.segments[i][0]) == segment.start
        and junction_numbers.get(cut.segments[i][cut.segments[i].size - 1]) == segment.end
    }

    start = junction_numbers.get_or_insert(spots[0], junction_numbers.size)
    end = junction_numbers.get_or_insert(spots[spots.size - 1], junction_numbers.size)
    line = geo.rounded_line(geo.simplify(spots.map(spot => woven.point(spot))), decimals)
    segments.push(Segment { start, end, line, hikes: users[done] })
  }

  prove every steps in cut.routes { is_unbroken(steps, segments) }

  junctions = junction_numbers.keys().map(spot => woven.point(spot).rounded(decimals))
  Assembly { junctions, segments, steps: cut.routes }
}

pub fn Segment.line_for(self, step: Step) -> List<Point> {
  if step.is_reversed { @line.reversed() } else { copy @line }
}

// Returns the whole line that a route walks.
pub fn trace_route(segments: [Segment], steps: [Step]) -> List<Point> {
  var points = List<Point>()
  for step in steps {
    line = segments[step.segment].line_for(step)
    if points.pop() is some(junction) and junction != line[0] { panic("a route has a gap") }
    points.extend(line)
  }

  points
}
