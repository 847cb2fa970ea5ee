// Chooses where a hike follows trails that are already in the draft, and where it needs new ones.
//
// This is a shortest-path search over pairs of a sample and a spot. Costs are in meters of new
// trail. Following a known trail costs less than half as much, and a new junction costs as much as
// half the tolerance, so lines that merely brush past each other don't share a segment.
import ./draft { Draft }
import ./tracks { Track }

// The cost of each meter of known trail, which makes the shorter of two similar ways win. Any less,
// and a route may run round a tight switchback and back. Much more, and it turns back early.
const wander_rate = 0.005

// A sample and the spot that it goes to, which is none on new trail. A sample has several stops if
// the trail's spots are closer together than the hike's samples.
pub data Stop { sample: Int, spot: Int? }

// `came_from` is the spot before this one on a known trail, which shows when a walk turns back.
// `parent` is the position of the state before this one in `Search.settled`.
data State { stop: Stop, came_from: Int?, cost: F64, parent: Int? }

fn is_cheaper(a: State, b: State) -> Bool { a.cost < b.cost }

type Search {
  draft: read Draft,
  track: read Track,
  settled: List<State> = [],
  // These are for the sample at hand: what a meter costs at each spot that accepts it, and the
  // states that have been reached but not settled.
  rates: Map<Int, F64> = Map(),
  open: Heap<State> = Heap(),
}

// Returns the stops for the samples `first..end`, carrying on from the end of `walk`. The samples
// in `kept_off` always get new trail.
pub fn plan(
  draft: Draft,
  track: Track,
  walk: [Int],
  first: Int,
  end: Int,
  kept_off: Set<Int>,
) -> List<Stop> {
  require first < end

  var search = Search { draft, track }
  if walk.last() is some(spot) {
    stop = Stop { sample: first - 1, spot }
    search.settled.push(State { stop, came_from: walk.get(walk.size - 2), cost: 0.0, parent: none })
  }

  var previous_start = 0
  for sample in first..end {
    start = search.settled.size
    search.rates.clear()
    if not kept_off.has(sample) { search.rate_spots(sample) }
    if start == 0 { search.begin(sample) } else { search.advance(sample, previous_start) }
    search.settle()
    previous_start = start
  }

  search.cheapest_stops(previous_start).filter(stop => stop.sample >= first)
}

fn Search.rate_spots(edit self, index: Int) {
  sample = @track.samples[index]
  limits = @draft.limits
  @draft.each_accepting(sample, @track.companions(index), spot => {
    point = @draft.spots[spot].point
    @rates[spot] = 0.3 * point.distance(sample.point) / limits.tolerance
      + 0.1 * point.rise(sample.point) / limits.height_gap
  })
}

// The cost of joining, leaving, stopping or turning back at a spot.
fn Search.junction_cost(self, spot: Int) -> F64 {
  if @draft.links[spot].size == 2 { @draft.limits.tolerance / 2.0 } else { 0.0 }
}

// The cost of a state so far, and of leaving its trail there.
fn Search.exit_cost(self, state: State) -> F64 {
  state.cost + if state.stop.spot is some(spot) { @junction_cost(spot) } else { 0.0 }
}

// How far a stop's sample has to move. A link between old and new trail costs that much extra.
fn Search.offset(self, stop: Stop) -> F64 {
  @draft.distance(stop.spot else return 0.0, @track.samples[stop.sample].point)
}

fn Search.begin(edit self, sample: Int) {
  @reach(State { stop: Stop { sample, spot: none }, came_from: none, cost: 0.0, parent: none })
  for spot, rate in copy @rates {
    stop = Stop { sample, spot }
    cost = @junction_cost(spot) + rate * @offset(stop)
    @reach(State { stop, came_from: none, cost, parent: none })
  }
}

// Moves on to `sample` from each state of the sample before, which start at `previous_start`.
fn Search.advance(edit self, sample: Int, previous_start: Int) {
  walked = @track.walked(sample - 1, sample)
  var new_trail = State {
    stop: Stop { sample, spot: none },
    came_from: none,
    cost: F64.infinity(),
    parent: none,
  }

  for parent in previous_start..@settled.size {
    state = @settled[parent]
    cost = @exit_cost(state) + @offset(state.stop) + walked
    if cost < new_trail.cost { new_trail = State { ..new_trail, cost, parent } }

    spot = state.stop.spot else {
      @join_trails(parent, sample, walked)
      continue
    }

    @follow_links(parent, sample, walked)
    if @rates.get(spot) is some(rate) {
      stop = Stop { sample, spot }
      @reach(State { ..state, stop, cost: state.cost + rate * walked, parent })
    }
  }

  @reach(new_trail)
}

fn Search.join_trails(edit self, parent: Int, sample: Int, walked: F64) {
  state = @settled[parent]
  for spot in @rates.keys() {
    stop = Stop { sample, spot }
    cost = state.cost + @junction_cost(spot) + @offset(stop) + walked
    @reach(State { stop, came_from: none, cost, parent })
  }
}

// Goes one link along a known trail, while the hike goes `walked` meters to `sample`.
fn Search.follow_links(edit self, parent: Int, sample: Int, walked: F64) {
  state = @settled[parent]
  spot = state.stop.spot else return
  for next in @draft.links[spot] {
    rate = @rates.get(next) else continue
    stop = Stop { sample, spot: next }
    length = @draft.distance(spot, @draft.spots[next].point)
    cost = if state.came_from == next { @exit_cost(state) } else { state.cost }
    @reach(State {
      stop,
      came_from: spot,
      cost: cost + rate * walked + wander_rate * length,
      parent,
    })
  }
}

fn Search.reach(edit self, state: State) { @open.push(state, is_cheaper) }

// Keeps the cheapest way to each state of the sample at hand, as in Dijkstra's algorithm.
fn Search.settle(edit self) {
  var seen = Set<(Int?, Int?)>()
  while @open.pop(is_cheaper) is some(state) {
    if seen.has((state.stop.spot, state.came_from)) { continue }
    seen.add((state.stop.spot, state.came_from))
    @settled.push(state)
    @follow_links(@settled.size - 1, state.stop.sample, 0.0)
  }
}

fn Search.cheapest_stops(self, last_start: Int) -> List<Stop> {
  best = @settled[last_start..].find_min_by(state => @exit_cost(state))
  var stops = List<Stop>()
  var position: Int? = last_start + (best else panic("new trail is always open"))
  while position is some(at) {
    stops.push(@settled[at].stop)
    position = @settled[at].parent
  }

  stops.reversed()
}
