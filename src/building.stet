// Builds the network. That can take several tries, in two loops, one inside the other.
//
// The inner loop weaves the hikes, and searches the result for turns off a bridge. It gives the
// samples at each of those a side of the bridge, and weaves again until there are none.
//
// The outer loop assembles and checks what the inner one wove. With --decimals, rounding can take a
// point that was nearly a tolerance away beyond it. Leaving `Room` for rounding keeps some lines
// apart that could have been joined, so it's only done around those points. The new junctions may
// be rounded too far in turn, so each try leaves room over a wider area.
//
// In both loops, a try should change only what's near its cause. Three types see to that.
// - A `Journal` records where each sample was laid. Each weave reads the last one's, whichever
//   loop that was in, and writes a new one.
// - `Pins` are the part of the last journal that still holds for one piece of a hike. The search
//   keeps to them, and plans only the other samples afresh.
// - `Memory` carries the journal and the sides from one outer try to the next. Each of those
//   samples the hikes anew, since the room can change what counts as a rest.
import ./checks { Verdict }
import ./geo { Decimals, Point }
import ./hikes { Hike }
import ./journal { Journal }
import ./mesh { Mesh }
import ./network { Network }
import ./order
import ./room { Room }
import ./sampling
import ./spot { Limits }
import ./tracks { Track }
import ./turns { Side }
import ./weave

// Room for rounding is first left within this many tolerances of a fault. By `max_radius`, in
// meters, it would cover the earth.
const first_radius = 1.5
const radius_growth = 1.5
const max_radius = 2e7

// `sides` has all that have been taken, and `sizes` each track's number of samples.
pub type Memory { journal: Journal = Journal.new(), sides: List<Side> = [], sizes: List<Int> = [] }

pub fn Memory.new() -> Memory { Memory {} }

// Forgets the hikes whose samples have changed, as they do if a rest no longer fits in one spot.
fn Memory.fit_to(edit self, gathered: [Track]) {
  for hike, size in @sizes {
    if gathered[hike].samples.size == size { continue }
    @journal.forget(hike)
    @sides.retain(side => side.hike != hike)
  }

  @sizes = gathered.map(track => track.samples.size)
}

// This is the outer loop.
pub fn build(drawn: [Hike], limits: Limits, decimals: Decimals? = none) -> Network {
  claim if decimals is none { result.is_sound(drawn, limits, Room.empty()) }
  claim any room: Room { result.is_sound(drawn, limits, room) }

  var room = Room.empty(), radius = first_radius * limits.tolerance, memory = Memory.new()
  loop {
    faults = match take try_build(drawn, limits, room, decimals, edit memory) {
      :sound(built) => return built
      :faulty(places) => places
    }

    if decimals is some(places) and not faults.is_empty() and radius < max_radius {
      room.add_around(faults, radius, places)
      radius *= radius_growth
    } else {
      panic("a route strayed from its hike, or lines at different heights were joined")
    }
  }
}

fn try_build(
  drawn: [Hike],
  limits: Limits,
  room: Room,
  decimals: Decimals?,
  edit memory: Memory,
) -> Verdict {
  claim if result is :sound(built) { built.is_sound(drawn, limits, room) }

  woven = weave_without_turns(drawn.map(hike => hike.line), limits, room, decimals, edit memory)
  checks.check(network.assemble(woven, decimals), drawn, limits, room, decimals)
}

// This is the inner loop.
pub fn weave_without_turns(
  lines: [List<Point>],
  limits: Limits,
  room: Room,
  decimals: Decimals?,
  edit memory: Memory,
) -> Mesh {
  proved require every line in lines { line.size >= 2 }

  // Each walk keeps every sample of its hike, in order, at spots that have the user's limits.
  claim result.walks.size == lines.size
  claim every i, track in sampling.sample_all(lines, limits, room).tracks {
    order.carries(result.spots, result.walks[i], track.all_samples())
  }

  claim every spot in result.spots { identical(spot.limits, limits) }

  var sampled = sampling.sample_all(lines, limits, room)
  spec given = sampled.tracks
  var gathered = take sampled.tracks
  memory.fit_to(gathered)
  var sides = copy memory.sides

  // This ends, since it only goes round again if a sample has got another of the marks.
  loop {
    invariant every i, track in gathered {
      track.samples.size >= 2 and identical(track.all_samples(), given[i].all_samples())
    }

    for side in sides { gathered[side.hike].take_side(side.sample, side.mark) }
    woven = weave.weave(gathered, limits, room, edit memory.journal)
    sides = turns.find_sides(woven, gathered, memory.journal.visits, sampled.overpasses, decimals)
    if sides.is_empty() { return woven }
    memory.sides.extend(sides)
  }
}
