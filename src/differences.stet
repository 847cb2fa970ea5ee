// Measures how much higher one hike is than another, where they run together.
import ./courses { Course, Stretch }
import ./layer
import ./pairing
import ./tracks

// Heights are read about this many times, but no closer than the samples, and at most
// `max_spacing` tolerances apart.
const wanted_readings = 500.0
const max_spacing = 1.5

// Along `length`, the hike is `rise` above the other. Both are in millimeters.
data Reading { rise: Int, length: Size }

// `millimeters` is negative if the hike is the lower one.
pub data Difference { millimeters: Int, is_steady: Bool }

// `stretches` are those along which `course` runs with `other`, and there has to be one.
pub fn measure(course: Course, other: Course, stretches: [Stretch]) -> Difference {
  limits = course.limits
  spacing = (courses.total_length(stretches) / wanted_readings).clamp(
    tracks.sample_spacing(limits),
    max_spacing * limits.tolerance,
  )
  var readings = List<Reading>()
  for stretch in stretches {
    length = stretch.to - stretch.from
    count = (length / spacing).ceil().to_int() else panic("a stretch's length is finite")
    step = length / F64(count)
    stations = List.filled_by(count, i => course.station(stretch.from + (F64(i) + 0.5) * step))
    for i, pass in pairing.pair(stations, step, other) {
      rise = layer.millimeters(stations[i].point.height - pass.point.height)
      readings.push(Reading { rise, length: layer.millimeters(step) })
    }
  }

  summarize(readings, layer.millimeters(limits.height_gap))
}

fn summarize(take readings: List<Reading>, gap: Int) -> Difference {
  total = readings.sum(reading => reading.length)
  readings.sort_by_int(reading => reading.rise)
  var passed = 0
  for reading in readings {
    passed += reading.length
    if 2 * passed < total { continue }
    near =
      readings.sum(other => if (other.rise - reading.rise).abs() <= gap { other.length } else { 0 })
    return Difference { millimeters: reading.rise, is_steady: 3 * near >= 2 * total }
  }

  panic("there's a reading")
}
