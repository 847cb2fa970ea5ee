// Helpers that let tests draw in meters east, north and up from a place in the Alps.
import json
import ./geo { Point }
import ./hikes { Hike }
import ./spot { Limits }

// These are the command's defaults.
pub const default_limits = Limits { tolerance: 10.0, height_gap: 4.0 }

pub fn at(east: F64, north: F64, up: F64 = 0.0) -> Point {
  Point.from_degrees(8.0 + east / 76_056.0, 47.0 + north / 111_170.8, 1000.0 + up)
}

// Reads a line such as "0,0 100,0,5". A point's height may be left out.
pub fn line(drawing: Str) -> List<Point> {
  drawing.words().map(word => {
    numbers = word.split(',').map(number => number.to_float() else panic("not a number"))
    at(numbers[0], numbers[1], numbers.get(2) else 0.0)
  })
}

// Writes a line as `line` reads it, to the nearest meter.
pub fn drawing(points: [Point]) -> Text {
  words = points.map(point => {
    [longitude, latitude, height] = point.coordinates()
    east = ((longitude - 8.0) * 76_056.0).round() + 0.0
    north = ((latitude - 47.0) * 111_170.8).round() + 0.0
    up = (height - 1000.0).round()
    if up == 0.0 { "{east},{north}" } else { "{east},{north},{up}" }
  })

  words.join(" ")
}

pub fn hike(line: [Point]) -> Hike {
  Hike { name: "hike", line, properties: json.RawJson.read_json("\{}") else panic("it's JSON") }
}
