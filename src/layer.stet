// Decides from their heights whether two pieces of line may be the same ground.

pub type Millimeters = Int where -20_000_000 <= it <= 20_000_000

pub fn millimeters(meters: F64) -> Millimeters {
  rounded = (meters * 1000.0).round().to_int(-20_000_000, 20_000_000)
  rounded else panic("heights are checked as they're read")
}

// On a slope, a bridge can come within the height gap of the path below it just beside their
// crossing. So points near such a crossing are marked with `divide`, the height halfway between the
// two lines, and their side of it. `place` is a number for where the crossing is, since a trail may
// pass over one line and then drop below another.
pub data Mark { place: Int, divide: Millimeters, is_upper: Bool }

pub fn Mark.is_above(self, other: Mark) -> Bool {
  @place == other.place and @is_upper and not other.is_upper and @divide >= other.divide
}

// Whether this mark keeps apart all that the other one does.
pub fn Mark.implies(self, other: Mark) -> Bool {
  @place == other.place
    and @is_upper == other.is_upper
    and if @is_upper { @divide >= other.divide } else { @divide <= other.divide }
}

// The heights of one or more points, from `low` to `high`, and their marks.
pub data Layer { low: Millimeters, high: Millimeters, marks: List<Mark> = [] }

pub fn Layer.at(height: F64) -> Layer {
  Layer { low: millimeters(height), high: millimeters(height) }
}

fn Layer.is_above(self, other: Layer, gap: Millimeters) -> Bool {
  @high - other.low > gap or @passes_over(other)
}

// Whether this is on the upper line of a crossing, and the other on the lower.
pub fn Layer.passes_over(self, other: Layer) -> Bool {
  @marks.any(upper => other.marks.any(lower => upper.is_above(lower)))
}

pub fn Layer.is_across(self, other: Layer) -> Bool {
  @passes_over(other) or other.passes_over(self)
}

pub fn Layer.is_apart(self, other: Layer, gap: Millimeters) -> Bool {
  // Clearly different heights are always apart, and so are the two sides of a crossing.
  claim if @low - other.high > gap and @low <= @high and other.low <= other.high { result }
  claim if other.low - @high > gap and @low <= @high and other.low <= other.high { result }
  claim every mark: Mark {
    if @has(mark) and other.has(Mark { ..mark, is_upper: not mark.is_upper }) { result }
  }

  // Away from crossings, heights within the gap are never apart.
  claim if @marks.is_empty() and max(@high, other.high) - min(@low, other.low) <= gap { not result }

  @is_above(other, gap) or other.is_above(self, gap)
}

pub fn Layer.has(self, mark: Mark) -> Bool { @marks.any(held => held.implies(mark)) }

// Whether this layer stands for all the points that `part` does.
pub spec fn Layer.covers(self, part: Layer) -> Bool {
  @low <= part.low and @high >= part.high and every mark in part.marks { @has(mark) }
}

// Makes this layer stand for the other's points too.
pub fn Layer.join(edit self, other: Layer) {
  claim @covers(old self) and @covers(other)
  claim every third: Layer {
    every gap: Millimeters {
      @is_apart(third, gap) == ((old self).is_apart(third, gap) or other.is_apart(third, gap))
    }
  }

  @low = min(@low, other.low)
  @high = max(@high, other.high)
  for mark in other.marks {
    invariant every held in @marks { (old @marks).has(held) or other.marks.has(held) }

    @mark(mark)
  }
}

// Returns the height nearest to `wanted` that's within the gap of all the layer's points.
pub fn Layer.nearest_height(self, wanted: F64, gap: Millimeters) -> F64 {
  min(max(wanted, F64(@high - gap) / 1000.0), F64(@low + gap) / 1000.0)
}

// Only the strongest mark for each side of each place is kept, however many hikes cross there.
pub fn Layer.mark(edit self, mark: Mark) {
  claim @has(mark) and @covers(old self) and @low == old @low and @high == old @high
  claim every held in @marks { held == mark or (old @marks).has(held) }

  if @has(mark) { return }
  if @marks.find_where(held => mark.implies(held)) is some(weaker) {
    @marks[weaker] = mark
  } else {
    @marks.push(mark)
  }
}

// Adds those of the other's marks that are for this place.
pub fn Layer.add_marks(edit self, other: Layer, place: Int) {
  for mark in other.marks {
    if mark.place == place { @mark(mark) }
  }
}
