// Decides from their heights whether two pieces of line may be the same ground.

pub type Millimeters = Int where -20_000_000 <= it <= 20_000_000

pub fn millimeters(meters: F64) -> Millimeters {
  rounded = (meters * 1000.0).round().to_int(-20_000_000, 20_000_000)
  rounded else panic("heights are checked as they're read")
}

// The heights of one or more points, from `low` to `high`.
//
// On a slope, a bridge can come within the height gap of the path below it just beside their
// crossing. So points near such a crossing also carry the height halfway between the two lines:
// as a `floor` on the upper line, and as a `ceiling` on the lower one.
pub data Level {
  low: Millimeters,
  high: Millimeters,
  floor: Millimeters? = none,
  ceiling: Millimeters? = none,
}

pub fn Level.at(height: F64) -> Level {
  Level { low: millimeters(height), high: millimeters(height) }
}

fn Level.is_above(self, other: Level, gap: Millimeters) -> Bool {
  @high - other.low > gap or @passes_over(other)
}

// Whether this is on the upper line of a crossing, and the other on the lower.
pub fn Level.passes_over(self, other: Level) -> Bool {
  @floor is some(floor) and other.ceiling is some(ceiling) and floor >= ceiling
}

pub fn Level.is_apart(self, other: Level, gap: Millimeters) -> Bool {
  // Clearly different heights are always apart, and so are the two sides of a crossing.
  claim if @low - other.high > gap and @low <= @high and other.low <= other.high { result }
  claim if other.low - @high > gap and @low <= @high and other.low <= other.high { result }
  claim if @floor is not none and @floor == other.ceiling { result }
  claim if @ceiling is not none and @ceiling == other.floor { result }

  @is_above(other, gap) or other.is_above(self, gap)
}

// Returns one level that stands for the points of both.
pub fn Level.join(self, other: Level) -> Level {
  claim every third: Level {
    every gap: Millimeters {
      result.is_apart(third, gap) == (@is_apart(third, gap) or other.is_apart(third, gap))
    }
  }

  var joined = Level { ..self, low: min(@low, other.low), high: max(@high, other.high) }
  if other.floor is some(floor) { joined.keep_above(floor) }
  if other.ceiling is some(ceiling) { joined.keep_below(ceiling) }
  joined
}

// Returns the height nearest to `wanted` that's within the gap of all the level's points.
pub fn Level.nearest_height(self, wanted: F64, gap: Millimeters) -> F64 {
  min(max(wanted, F64(@high - gap) / 1000.0), F64(@low + gap) / 1000.0)
}

pub fn Level.keep_above(edit self, floor: Millimeters) { @floor = max(@floor else floor, floor) }

pub fn Level.keep_below(edit self, ceiling: Millimeters) {
  @ceiling = min(@ceiling else ceiling, ceiling)
}
