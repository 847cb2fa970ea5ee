// Reads back what the command has written to the folder map. It shares no code with the program.
import json
import server/scenarios { read_file }

const names: List<Text> = ["network.geojson", "routes.json", "report.txt"]

// `coordinates` are the feature's very text, for tests of how its numbers are written.
pub data Junction { id: Text, coordinates: Text, position: List<F64> }

pub data Segment {
  id: Text,
  from: Text,
  to: Text,
  length_m: F64,
  hikes: List<Text>,
  coordinates: Text,
  line: List<List<F64>>,
}

pub data Note {
  hike: Text,
  segment: Text,
  moved_m: F64,
  original: List<F64>,
  properties: Text,
  coordinates: Text,
  position: List<F64>,
}

pub data Step { segment: Text, direction: Text }

pub data Route { name: Text, properties: Text, height_offset_m: F64?, steps: List<Step> }

pub data Written {
  junctions: List<Junction> = [],
  segments: List<Segment> = [],
  notes: List<Note> = [],
  routes: List<Route>,
  report: Text,
}

pub fn is_nothing_written() -> Bool { names.all(name => read_file("map/{name}") is none) }

pub fn read_written() -> Written {
  texts = names.map(name => read_file("map/{name}") else panic("a file is missing"))
  (network, routes) = (json.parse(texts[0]), json.parse(texts[1]))
  var found = Written { routes: routes.root().list(f: read_route), report: texts[2] }
  for feature in network.at("features").items() {
    found.add(feature.at("properties"), feature.at("geometry").at("coordinates"))
  }

  found
}

fn Written.add(edit self, entry: json.Node, place: json.Node) {
  match entry.at("kind").text() {
    "junction" => @junctions.push(Junction {
      id: entry.at("id").text(),
      coordinates: place.as_written(),
      position: numbers(place),
    })
    "segment" => @segments.push(Segment {
      id: entry.at("id").text(),
      from: entry.at("from").text(),
      to: entry.at("to").text(),
      length_m: entry.at("length_m").float(),
      hikes: entry.at("hikes").list(f: name => name.text()),
      coordinates: place.as_written(),
      line: place.list(f: numbers),
    })
    "note" => @notes.push(Note {
      hike: entry.at("hike").text(),
      segment: entry.at("segment").text(),
      moved_m: entry.at("moved_m").float(),
      original: numbers(entry.at("original")),
      properties: entry.at("note").as_written(),
      coordinates: place.as_written(),
      position: numbers(place),
    })
    else => panic("a feature is of an unknown kind")
  }
}

fn read_route(entry: json.Node) -> Route {
  Route {
    name: entry.at("name").text(),
    properties: entry.at("properties").as_written(),
    height_offset_m: entry.at("height_offset_m").opt_float(),
    steps: entry.at("steps").list(f: step => Step {
      segment: step.at("segment").text(),
      direction: step.at("direction").text(),
    }),
  }
}

fn numbers(list: json.Node) -> List<F64> { list.list(f: number => number.float()) }

pub fn Written.offsets(self) -> List<F64> {
  @routes.map(route => route.height_offset_m else panic("a route has no offset"))
}

// Returns the report's rows under this heading.
pub fn Written.rows(self, heading: Str) -> List<Text> {
  rest = @report.cut_text("\n\n{heading}:\n").1 else panic("it isn't reported")
  rest.cut_text("\n\n").0.lines().map(row => "{row}")
}
