// Chooses which of another hike's passes each place on a stretch is compared with.
//
// On switchbacks the nearest pass may be on the wrong arm, so this is a shortest-path search for
// the passes that can be followed as one walk. It doesn't look at how high they are, which is
// what's being measured. Costs are in meters.
import ./courses { Course, Station }
import ./returns
import ./spot { Limits }

// Turning back costs this many tolerances, and so does a long jump from one pass to another.
const break_cost = 20.0

// These are the costs of each meter that slips between the two hikes, that climbs where the other
// falls, and that's a tolerance away from it. The last is small, because a hike that's drawn a few
// meters off can be nearer to the wrong arm all the way up.
const slip_rate = 4.0
const opposed_rate = 2.0
const distance_rate = 0.1

// The nearest place on the other hike jumps about at a bend or in a noisy recording. So it's free
// to go back by this many tolerances in all, or to skip twice as many.
const slack = 1.0

// `direction` is 1 if the other hike is followed forward, and -1 if backward. `behind` is how much
// of the slack is used up, in meters. `parent` is the position of the state before this one.
data State { pass: Station, direction: F64, behind: F64 = 0.0, cost: F64 = 0.0, parent: Int }

// Returns a pass for each station. The stations are `step` apart, on a stretch that runs with
// `other`.
pub fn pair(stations: [Station], step: F64, other: Course) -> List<Station> {
  var states = List<State>(), previous_start = 0
  for station in stations {
    start = states.size
    for pass in other.passes(station.point) {
      for direction in [1.0, -1.0] {
        var state = State { pass, direction, parent: previous_start }
        for parent in previous_start..start {
          next = states[parent].moved_to(State { pass, direction, parent }, step, other.limits)
          if parent == previous_start or next.cost < state.cost { state = next }
        }

        state.cost += step * mismatch(station, state, other.limits)
        states.push(state)
      }
    }

    previous_start = start
  }

  best = states[previous_start..].find_min_by(state => state.cost)
  var at = previous_start + (best else panic("a stretch has a station")), passes = List<Station>()
  for _ in stations {
    passes.push(states[at].pass)
    at = states[at].parent
  }

  passes.reversed()
}

// Returns `next` with the cost of getting there from this state, in one step.
fn State.moved_to(self, next: State, step: F64, limits: Limits) -> State {
  (free, most) = (slack * limits.tolerance, break_cost * limits.tolerance)
  if next.direction != @direction { return State { ..next, cost: @cost + most } }
  behind = @behind - (next.pass.along - @pass.along) * @direction
  slip = max(max(behind - free, -behind - step - 2.0 * free), 0.0)
  if slip_rate * slip >= most { return State { ..next, cost: @cost + most } }
  State { ..next, behind: behind.clamp(0.0, free), cost: @cost + slip_rate * slip }
}

fn mismatch(station: Station, state: State, limits: Limits) -> F64 {
  (ours, theirs) = (station.grade, state.direction * state.pass.grade)
  is_opposed =
    ours * theirs < 0.0 and min(ours.abs(), theirs.abs()) >= returns.switchback_grade / 2.0
  distance_rate * station.point.distance(state.pass.point) / limits.tolerance
    + if is_opposed { opposed_rate } else { 0.0 }
}
