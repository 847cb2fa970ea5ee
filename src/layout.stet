// Cuts walks into segments, each stored once, and describes each walk as a route over them. A walk
// is the numbers of the spots that a hike passes, with none twice in a row.

// One use of a segment, which covers its walk from position `first` to position `last`.
pub data Step { segment: Size, is_reversed: Bool, first: Size, last: Size }

// Each segment is a list of spots, in the direction of the first walk that used it.
pub data Layout { segments: List<List<Int>>, routes: List<List<Step>> }

// Returns each spot's neighbors along the walks.
pub fn neighbors(walks: [List<Int>], spot_count: Size) -> List<List<Int>> {
  var found = List.filled(spot_count, List<Int>())
  for walk in walks {
    for i in 1..walk.size {
      found[walk[i - 1]].push_unique(walk[i])
      found[walk[i]].push_unique(walk[i - 1])
    }
  }

  found
}

// A junction is where trails fork or stop, or where a walk starts, ends or turns back.
fn find_junctions(walks: [List<Int>], spot_count: Size) -> List<Bool> {
  var is_junction = neighbors(walks, spot_count).map(around => around.size != 2)
  for walk in walks {
    for i, spot in walk {
      if i == 0 or i == walk.size - 1 or walk[i - 1] == walk[i + 1] { is_junction[spot] = true }
    }
  }

  is_junction
}

// Whether the step's segment, taken in the step's direction, is that part of the walk.
spec fn matches(segments: [List<Int>], step: Step, walk: [Int]) -> Bool {
  step.segment < segments.size
    and step.first < step.last < walk.size
    and segments[step.segment]
      == if step.is_reversed {
        walk[step.first..step.last + 1].reversed()
      } else {
        walk[step.first..step.last + 1]
      }
}

// Whether the route goes along the walk from its start to position `reached`, with no gap.
spec fn retraces(segments: [List<Int>], route: [Step], walk: [Int], reached: Int) -> Bool {
  (if route.size == 0 {
    reached == 0
  } else {
    route[0].first == 0 and route[route.size - 1].last == reached
  })
    and (every i in 1..route.size { route[i - 1].last == route[i].first })
    and (every step in route { matches(segments, step, walk) })
}

pub spec fn is_on(route: [Step], segment: Int) -> Bool {
  any step in route { step.segment == segment }
}

type Catalog { segments: List<List<Int>> = [], numbers: Map<List<Int>, Size> = Map() }
  claim every spots, number in @numbers { number < @segments.size and @segments[number] == spots }

// Returns the step for this part of a walk, and stores its segment if that's new.
fn Catalog.step(edit self, walk: [Int], first: Size, last: Size) -> Step {
  require first < last < walk.size
  claim result.first == first and result.last == last and matches(@segments, result, walk)
  claim (old @segments).is_prefix_of(@segments)
  claim every segment in (old @segments).size..@segments.size { segment == result.segment }

  spots = walk[first..last + 1]
  if @numbers.get(spots) is some(segment) {
    return Step { segment, is_reversed: false, first, last }
  }

  if @numbers.get(spots.reversed()) is some(segment) {
    return Step { segment, is_reversed: true, first, last }
  }

  segment = @segments.size
  @segments.push(spots)
  @numbers[spots] = segment
  Step { segment, is_reversed: false, first, last }
}

fn Catalog.route(edit self, walk: [Int], is_junction: [Bool]) -> List<Step> {
  require walk.size >= 2
  claim retraces(@segments, result, walk, walk.size - 1)
  claim (old @segments).is_prefix_of(@segments)
  claim every segment in (old @segments).size..@segments.size { is_on(result, segment) }

  var route = List<Step>(), reached: Size = 0
  for i in 1..walk.size {
    invariant reached < i and retraces(@segments, route, walk, reached)
    invariant if i == walk.size { reached == walk.size - 1 }

    if is_junction[walk[i]] or i == walk.size - 1 {
      route.push(@step(walk, reached, i))
      reached = i
    }
  }

  route
}

pub fn cut(walks: [List<Int>], spot_count: Size) -> Layout {
  require every walk in walks { walk.size >= 2 }
  proved require every walk in walks { walk.size >= 2 }

  // Each route is its whole walk, unbroken and in the same direction.
  claim result.routes.size == walks.size
  claim every i in 0..walks.size {
    retraces(result.segments, result.routes[i], walks[i], walks[i].size - 1)
  }

  // No segment is left without a route.
  claim every segment in 0..result.segments.size {
    any route in result.routes { is_on(route, segment) }
  }

  is_junction = find_junctions(walks, spot_count)
  var catalog = Catalog {}, routes = List<List<Step>>()
  for done, walk in walks {
    invariant routes.size == done

    routes.push(catalog.route(walk, is_junction))
  }

  Layout { segments: take catalog.segments, routes }
}
