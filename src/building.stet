// Builds the network, and builds it again if rounding has broken a limit.
import ./checks { Verdict }
import ./geo { Decimals }
import ./hikes { Hike }
import ./network { Network }
import ./room { Room }
import ./spot { Limits }
import ./weave { Memory }

// Room for rounding is first left within this many tolerances of a fault. By `max_radius`, in
// meters, it would cover the earth.
const first_radius = 1.5
const radius_growth = 1.5
const max_radius = 2e7

pub fn build(drawn: [Hike], limits: Limits, decimals: Decimals? = none) -> Network {
  claim if decimals is none { result.is_sound(drawn, limits, Room.empty()) }
  claim any room: Room { result.is_sound(drawn, limits, room) }

  var room = Room.empty(), radius = first_radius * limits.tolerance, memory = Memory.new()
  loop {
    invariant decimals is not none or identical(room, Room.empty())

    faults = match take try_build(drawn, limits, room, decimals, edit memory) {
      :sound(built) => return built
      :faulty(places) => places
    }

    if decimals is some(places) and not faults.is_empty() and radius < max_radius {
      room.add_around(faults, radius, places)
      radius *= radius_growth
    } else {
      panic("a route strayed from its hike, or lines at different heights were joined")
    }
  }
}

fn try_build(
  drawn: [Hike],
  limits: Limits,
  room: Room,
  decimals: Decimals?,
  edit memory: Memory,
) -> Verdict {
  claim if result is :sound(built) { built.is_sound(drawn, limits, room) }

  woven = weave.weave(drawn.map(hike => hike.line), limits, room, decimals, edit memory)
  checks.check(network.assemble(woven, decimals), drawn, limits, room, decimals)
}
