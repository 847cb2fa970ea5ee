// Chooses where a hike follows trails that are already in the draft, and where it needs new ones.
//
// This is a shortest-path search over pairs of a sample and a spot. Costs are in meters of new
// trail. Following a known trail costs less than half as much, and a new junction costs as much as
// half the tolerance, so lines that merely brush past each other don't share a segment.
import ./draft { Draft }
import ./journal { Pins }
import ./tracks { Track }

// The cost of each meter of known trail, which makes the shorter of two similar ways win. Any less,
// and a route may run round a tight switchback and back. Much more, and it turns back early.
const wander_rate = 0.005

// A step straight up counts as this many meters. If it were free, all the spots of a lift would
// tie, and one might be chosen for samples whose heights don't fit together.
const min_step = 0.001

// A sample and the spot that it goes to, which is none on new trail. A sample has several stops if
// the trail's spots are closer together than the hike's samples.
pub data Stop { sample: Int, spot: Int? }

// Whether the stops go through the samples `first..end` in order, and skip none.
pub spec fn covers(stops: [Stop], first: Int, end: Int) -> Bool {
  stops.size > 0
    and stops[0].sample == first
    and stops[stops.size - 1].sample == end - 1
    and every i in 1..stops.size { 0 <= stops[i].sample - stops[i - 1].sample <= 1 }
}

// `came_from` is the spot before this one on a known trail, which shows when a walk turns back.
// `parent` is the position of the state before this one in `Search.settled`.
data State { stop: Stop, came_from: Int?, cost: F64, parent: Int? }

fn is_cheaper(a: State, b: State) -> Bool { a.cost < b.cost }

// Whether the state starts the search, or is at most one sample on from one of the first `count`.
spec fn carries_on(state: State, settled: [State], count: Int, first: Int) -> Bool {
  parent = state.parent else return state.stop.sample <= first
  0 <= parent < count <= settled.size and 0 <= state.stop.sample - settled[parent].stop.sample <= 1
}

type Search {
  draft: read Draft,
  track: read Track,
  first: Int,
  settled: List<State> = [],
  // These are for the sample at hand: its number, what a meter costs at each spot that accepts it,
  // and the states that have been reached but not settled.
  sample: Int,
  rates: Map<Int, F64> = Map(),
  open: Heap<State> = Heap(),
}
  claim every i, state in @settled { carries_on(state, @settled, i, @first) }
  claim every state in @open.items() {
    state.stop.sample == @sample and carries_on(state, @settled, @settled.size, @first)
  }

// Whether there are states from `start` on, and they're all at this sample.
spec fn ends_at(settled: [State], start: Int, sample: Int) -> Bool {
  0 <= start < settled.size and every i in start..settled.size { settled[i].stop.sample == sample }
}

// Returns the stops for the samples `first..end`, carrying on from the end of `walk`. A sample
// that isn't pinned goes to a known spot only if `allows(sample, spot)`.
pub fn plan(
  draft: Draft,
  track: Track,
  walk: [Int],
  first: Int,
  end: Int,
  pins: Pins,
  allows: fn(Int, Int) -> Bool,
) -> List<Stop> {
  require first < end
  claim covers(result, first, end)

  var search = Search { draft, track, first, sample: first }
  if walk.last() is some(spot) {
    stop = Stop { sample: first - 1, spot }
    search.settled.push(State { stop, came_from: walk.get(walk.size - 2), cost: 0.0, parent: none })
  }

  var previous_start = 0
  for sample in first..end {
    invariant (sample == first and search.settled.size == 0)
      or ends_at(search.settled, previous_start, sample - 1)

    start = search.settled.size
    search.sample = sample
    search.rates.clear()
    if pins.get(sample) is some(spots) {
      for spot in spots { search.rate(spot else continue) }
    } else {
      draft.each_accepting(track.bundle(sample), spot => if allows(sample, spot) {
        search.rate(spot)
      })
    }

    if start == 0 { search.begin() } else { search.advance(previous_start) }
    search.settle()
    previous_start = start
  }

  pinned(search.cheapest_stops(previous_start), pins, first, end)
}

// The search may pass over a pin where two ways cost the same, so this puts them all back.
fn pinned(stops: [Stop], pins: Pins, first: Int, end: Int) -> List<Stop> {
  proved require covers(stops, first, end)
  claim covers(result, first, end)

  var kept = List<Stop>()
  for done, stop in stops {
    invariant if done == 0 {
      kept.is_empty()
    } else {
      covers(kept, first, stops[done - 1].sample + 1)
    }

    if pins.get(stop.sample) is some(spots) and not spots.is_empty() {
      if kept.last()?.sample == stop.sample { continue }
      kept.append(spots.map(spot => Stop { ..stop, spot }))
    } else {
      kept.push(stop)
    }
  }

  kept
}

fn Search.rate(edit self, spot: Int) {
  (point, sample) = (@draft.spots[spot].point, @track.samples[@sample].point)
  @rates[spot] = 0.3 * point.distance(sample) / @draft.limits.tolerance
    + 0.1 * point.rise(sample) / @draft.limits.height_gap
}

// The cost of joining, leaving, stopping or turning back at a spot.
fn Search.junction_cost(self, spot: Int) -> F64 {
  if @draft.links[spot].size == 2 { @draft.limits.tolerance / 2.0 } else { 0.0 }
}

// The cost of a state so far, and of leaving its trail there.
fn Search.exit_cost(self, state: State) -> F64 {
  state.cost + if state.stop.spot is some(spot) { @junction_cost(spot) } else { 0.0 }
}

// How far a stop's sample has to move. A link between old and new trail costs that much extra.
fn Search.offset(self, stop: Stop) -> F64 {
  @draft.distance(stop.spot else return 0.0, @track.samples[stop.sample].point)
}

fn Search.begin(edit self) {
  proved require @sample == @first
  claim @open.items().size > 0

  sample = @sample
  @reach(State { stop: Stop { sample, spot: none }, came_from: none, cost: 0.0, parent: none })
  for spot, rate in copy @rates {
    stop = Stop { sample, spot }
    cost = @junction_cost(spot) + rate * @offset(stop)
    @reach(State { stop, came_from: none, cost, parent: none })
  }
}

// Moves on from each state of the sample before, which start at `previous_start`.
fn Search.advance(edit self, previous_start: Int) {
  proved require ends_at(@settled, previous_start, @sample - 1)
  claim @open.items().size > 0

  sample = @sample
  walked = max(@track.walked(sample - 1, sample), min_step)
  var new_trail = State {
    stop: Stop { sample, spot: none },
    came_from: none,
    cost: F64.infinity(),
    parent: previous_start,
  }

  for parent in previous_start..@settled.size {
    state = @settled[parent]
    cost = @exit_cost(state) + @offset(state.stop) + walked
    if cost < new_trail.cost { new_trail = State { ..new_trail, cost, parent } }

    spot = state.stop.spot else {
      @join_trails(parent, walked)
      continue
    }

    @follow_links(parent, walked)
    if @rates.get(spot) is some(rate) {
      stop = Stop { sample, spot }
      @reach(State { ..state, stop, cost: state.cost + rate * walked, parent })
    }
  }

  @reach(new_trail)
}

fn Search.join_trails(edit self, parent: Int, walked: F64) {
  proved require @can_follow(parent)

  state = @settled[parent]
  for spot in @rates.keys() {
    stop = Stop { sample: @sample, spot }
    cost = state.cost + @junction_cost(spot) + @offset(stop) + walked
    @reach(State { stop, came_from: none, cost, parent })
  }
}

// Goes one link along a known trail, while the hike goes `walked` meters to the sample at hand.
fn Search.follow_links(edit self, parent: Int, walked: F64) {
  proved require @can_follow(parent)

  state = @settled[parent]
  spot = state.stop.spot else return
  for next in @draft.links[spot] {
    rate = @rates.get(next) else continue
    stop = Stop { sample: @sample, spot: next }
    length = @draft.distance(spot, @draft.spots[next].point)
    cost = if state.came_from == next { @exit_cost(state) } else { state.cost }
    @reach(State {
      stop,
      came_from: spot,
      cost: cost + rate * walked + wander_rate * length,
      parent,
    })
  }
}

spec fn Search.can_follow(self, parent: Int) -> Bool {
  0 <= parent < @settled.size and 0 <= @sample - @settled[parent].stop.sample <= 1
}

fn Search.reach(edit self, state: State) {
  proved require state.stop.sample == @sample and carries_on(state, @settled, @settled.size, @first)
  claim @open.items().size > 0

  @open.push(state, is_cheaper)
}

// Keeps the cheapest way to each state of the sample at hand, as in Dijkstra's algorithm.
fn Search.settle(edit self) {
  proved require @open.items().size > 0
  claim @open.items().size == 0 and ends_at(@settled, (old @settled).size, @sample)

  var seen = Set<(Int?, Int?)>()
  while @open.pop(is_cheaper) is some(state) {
    invariant ends_at(@settled, (old @settled).size, @sample)
      or (seen.is_empty() and @open.items().size > 0 and @settled.size == (old @settled).size)

    if seen.has((state.stop.spot, state.came_from)) { continue }
    seen.add((state.stop.spot, state.came_from))
    @settled.push(state)
    @follow_links(@settled.size - 1, 0.0)
  }
}

fn Search.cheapest_stops(self, last_start: Int) -> List<Stop> {
  proved require ends_at(@settled, last_start, @sample) and @sample >= @first
  claim covers(result, @first, @sample + 1)

  best = @settled[last_start..].find_min_by(state => @exit_cost(state))
  var at = last_start + (best else panic("new trail is always open"))
  var stops: List<Stop> = [@settled[at].stop]
  while @settled[at].parent is some(parent) and @settled[parent].stop.sample >= @first {
    invariant stops.size > 0
      and stops[0].sample == @sample
      and stops[stops.size - 1] == @settled[at].stop
    invariant every i in 1..stops.size { 0 <= stops[i - 1].sample - stops[i].sample <= 1 }

    at = parent
    stops.push(@settled[at].stop)
  }

  stops.reversed()
}
