// Tells the club how far each walk shifted, and which notes and rests to look at again.
import unicode
import ./documents
import ./geo
import ./hikes { Hike }
import ./network { Network }
import ./notes { Placement }
import ./offsets { Offset }
import ./spot { Limits }

// `placements` has those of each hike's notes.
pub fn text(
  drawn: [Hike],
  height_offsets: List<Offset>?,
  network: Network,
  placements: [List<Placement>],
  limits: Limits,
) -> Text {
  summary(drawn, network, limits)
    + "\n"
    + shifts(drawn, network)
    + (height_offsets.map(chosen => leveled_heights(drawn, chosen)) else "")
    + far_notes(drawn, placements, limits)
    + evened_rests(drawn, network)
}

fn summary(drawn: [Hike], network: Network, limits: Limits) -> Text {
  var drawn_length = 0.0, trail_length = 0.0
  for hike in drawn { drawn_length += geo.length(hike.line) }
  for segment in network.segments { trail_length += geo.length(segment.line) }

  """
    Drawn:   {drawn.size.with_noun("hike", "hikes")}, {kilometers(drawn_length)}
    Network: {network.segments.size.with_noun("segment", "segments")}, {network.junctions.size.with_noun("junction", "junctions")}, {kilometers(trail_length)}
    Limits:  tolerance {limits.tolerance} m, height gap {limits.height_gap} m

    """
}

fn shifts(drawn: [Hike], built: Network) -> Text {
  var rows: List<List<Text>> = [["Hike", "Largest shift", "Mean shift", "Drawn", "Route", "Steps"]]
  for number, hike in drawn {
    route = built.routes[number]
    rows.push([
      hike.name,
      meters(route.shift.largest),
      meters(route.shift.mean),
      kilometers(geo.length(hike.line)),
      kilometers(geo.length(network.trace_route(built.segments, route.steps))),
      "{route.steps.size}",
    ])
  }

  unicode.format_table(rows, [:left, :right, :right, :right, :right, :right])
}

fn leveled_heights(drawn: [Hike], chosen: [Offset]) -> Text {
  var rows = List<List<Text>>()
  for number, offset in chosen {
    reason = match offset.reason {
      :fixed => "fixed"
      :against(other, length) => "against {drawn[other].name} for {kilometers(F64(length))}"
      :base => "base"
      :unsteady(other) => "unsteady against {drawn[other].name}"
      :needs(other, decimeters) => "needs {signed(decimeters)} against {drawn[other].name}"
    }

    rows.push([drawn[number].name, signed(offset.decimeters), reason])
  }

  "\nHeights leveled:\n" + unicode.format_table(rows, [:left, :right])
}

fn signed(decimeters: Int) -> Text {
  (if decimeters >= 0 { "+" } else { "" }) + meters(offsets.meters(decimeters))
}

fn far_notes(drawn: [Hike], placements: [List<Placement>], limits: Limits) -> Text {
  var rows = List<List<Text>>()
  for number, hike in drawn {
    for i, placement in placements[number] {
      moved = hike.notes[i].point.distance(placement.point)
      if moved <= limits.tolerance { continue }
      segment = documents.segment_id(placement.segment)
      rows.push([hike.name, meters(moved), "to {segment}", hike.notes[i].properties.text()])
    }
  }

  if rows.is_empty() { return "" }
  "\nNotes that moved farther than the tolerance:\n" + unicode.format_table(rows, [:left, :right])
}

fn evened_rests(drawn: [Hike], built: Network) -> Text {
  var rows = List<List<Text>>()
  for number, hike in drawn {
    for rest in built.routes[number].rests {
      [longitude, latitude, _] = rest.center.coordinates()
      rows.push([hike.name, longitude.to_fixed(6), latitude.to_fixed(6), meters(rest.span)])
    }
  }

  if rows.is_empty() { return "" }
  "\nRests whose heights were evened out:\n"
    + unicode.format_table(rows, [:left, :right, :right, :right])
}

fn meters(length: F64) -> Text { "{length.to_fixed(1)} m" }

fn kilometers(length: F64) -> Text { "{(length / 1000.0).to_fixed(2)} km" }
