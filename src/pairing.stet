// Chooses which of another hike's passes each place on a stretch is compared with.
//
// On switchbacks the nearest pass may be on the wrong arm, so this is a shortest-path search for
// the passes that can be followed as one walk. It doesn't look at how high they are, which is
// what's being measured.
import ./courses { Course, Pass, Station }
import ./returns
import ./spot { Limits }

// A break, where the walk has to jump or turn back, costs 1. The other costs are for a whole
// stretch that climbs where the other hike falls, that slips by its own length, and that's a
// tolerance away. If they grew with its length, a hike that's drawn a few meters off would jump to
// the wrong arm.
const opposed_cost = 4.0
const slip_cost = 1.0
const distance_cost = 0.0005

// Where only one hike goes on up some switchbacks, it's still near the other's last arms. So this
// share of a stretch may be left out of the walk at either end. For a third, that costs a break.
fn overhang_cost(share: F64) -> F64 {
  if share == 0.0 { 0.0 } else { 0.02 + 3.0 * share }
}

// `direction` is 1 if the other hike is followed forward, and -1 if backward. A walker who does
// that has had to go as far as `reached` to keep near, which is a distance along it times the
// direction. `parent` is the position of the state before this one.
data State {
  station: Int,
  pass: Pass,
  direction: F64,
  reached: F64,
  cost: F64,
  parent: Int? = none,
}

// Returns how far the walker can go and still be near, in the same terms as `reached`.
fn State.farthest(self) -> F64 {
  max(@direction * @pass.nearby.from, @direction * @pass.nearby.to)
}

// Returns a place on `other` for each station. The stations are `step` apart, on a stretch that
// runs with it.
pub fn pair(stations: [Station], step: F64, other: Course) -> List<Station> {
  passes = stations.map(station => other.passes(station.point))
  best = search(stations, passes, step, other.limits, overhang_cost)
  if best.size == stations.size { return best.map(state => state.pass.nearest) }

  // What was left out is taken from the best walk that leaves out nothing.
  var whole = search(stations, passes, step, other.limits, share => {
    if share == 0.0 { 0.0 } else { F64.infinity() }
  })

  for state in best { whole[state.station] = state }
  whole.map(state => state.pass.nearest)
}

// Returns the cheapest walk. `skip_cost` is that of leaving out a share of the stretch at one end.
fn search(
  stations: [Station],
  passes: [List<Pass>],
  step: F64,
  limits: Limits,
  skip_cost: fn(F64) -> F64,
) -> List<State> {
  share = 1.0 / F64(stations.size)
  var states = List<State>(), previous_start = 0
  for i, station in stations {
    if passes[i].is_empty() { panic("a stretch is near the other hike") }
    start = states.size
    for pass in passes[i] {
      for direction in [1.0, -1.0] {
        reached = min(direction * pass.nearby.from, direction * pass.nearby.to)
        first = State { station: i, pass, direction, reached, cost: skip_cost(F64(i) * share) }
        var state = first
        for parent in previous_start..start {
          next = states[parent].moved_to(State { ..first, parent }, step, share, limits)
          if next.cost < state.cost { state = next }
        }

        state.cost += share * mismatch(station, state, limits)
        states.push(state)
      }
    }

    previous_start = start
  }

  var walk = List<State>()
  var last = states.find_min_by(state => {
    state.cost + skip_cost(F64(stations.size - 1 - state.station) * share)
  })

  while last is some(at) {
    walk.push(states[at])
    last = states[at].parent
  }

  walk.reversed()
}

// Returns `next` with the cost of getting there from this state, in a step that's `share` of the
// stretch. Slipping is going back, or skipping more than a bend. It tells arms apart where they're
// so short that the walker keeps near on several of them.
fn State.moved_to(self, next: State, step: F64, share: F64, limits: Limits) -> State {
  progress = (next.pass.nearest.along - @pass.nearest.along) * next.direction
  slip = max(max(-progress, progress - step - limits.tolerance), 0.0)
  cost = @cost + slip_cost * min(share * slip / step, 0.5)
  is_unbroken = next.direction == @direction
    and next.reached <= @farthest() + step
    and @reached <= next.farthest()
  if not is_unbroken { return State { ..next, cost: cost + 1.0 } }
  State { ..next, reached: max(@reached, next.reached), cost }
}

// A pass that's a little beyond the tolerance can carry the walk round a bend, but it's as poor a
// match as one that's opposed.
fn mismatch(station: Station, state: State, limits: Limits) -> F64 {
  (ours, theirs) = (station.grade, state.direction * state.pass.nearest.grade)
  is_opposed =
    ours * theirs < 0.0 and min(ours.abs(), theirs.abs()) >= returns.switchback_grade / 2.0
  distance = station.point.distance(state.pass.nearest.point) / limits.tolerance
  if is_opposed or distance > 1.0 { opposed_cost } else { distance_cost * distance }
}
