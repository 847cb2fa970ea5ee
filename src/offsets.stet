// Chooses each hike's offset, by settling the hikes one at a time against those already settled.
import ./differences { Difference }

// Offsets are in whole decimeters, so that they add up exactly.
pub fn meters(decimeters: Int) -> F64 { F64(decimeters) / 10.0 }

// `other` is the number of a hike that was settled earlier. `length` is how many meters the two run
// together, and `decimeters` is an offset that's too large.
pub type Reason =
  | fixed
  | against(other: Int, length: Int)
  | base
  | unsteady(other: Int)
  | needs(other: Int, decimeters: Int)

pub data Offset { decimeters: Int = 0, reason: Reason }

// Whether the offset is 0, or is within the limit and was taken from another hike.
pub spec fn Offset.is_allowed(self, limit: F64) -> Bool {
  @decimeters == 0 or (@reason is :against(_, _) and (F64(@decimeters) / 10.0).abs() <= limit)
}

// A hike that runs with the settled hike `other` for `length` meters.
data Pair { hike: Int, other: Int, length: Int }

fn comes_first(a: Pair, b: Pair) -> Bool {
  (b.length, a.hike, a.other) < (a.length, b.hike, b.other)
}

// `offsets` has those of the settled hikes, and `untried` the pairs whose turn hasn't come.
// `longest` has each hike's first pair in that order, tried or not.
type Settling {
  offsets: List<Offset?>,
  limit: F64,
  untried: Heap<Pair> = Heap(),
  longest: Map<Int, Pair> = Map(),
}

// `length_with(hike, other)` is how many meters the hike runs with the other, if it does. Heights
// take longer to compare, so `difference(hike, other)` is only asked when a pair's turn comes.
pub fn choose(
  is_fixed: [Bool],
  limit: F64,
  length_with: fn(Int, Int) -> Int?,
  difference: fn(Int, Int) -> Difference,
) -> List<Offset> {
  claim result.size == is_fixed.size
  claim every i, offset in result {
    offset.is_allowed(limit) and (offset.reason is :fixed) == is_fixed[i]
  }

  offsets = is_fixed.map(stays => if stays { Offset { reason: :fixed } } else { none })
  var settling = Settling { offsets, limit }
  for hike, stays in is_fixed {
    if stays { settling.pair_with(hike, length_with) }
  }

  while settling.next(difference) is some((hike, offset)) {
    invariant every i, settled in settling.offsets {
      if settled is some(chosen) {
        chosen.is_allowed(limit) and (chosen.reason is :fixed) == is_fixed[i]
      } else {
        not is_fixed[i]
      }
    }

    settling.offsets[hike] = offset
    settling.pair_with(hike, length_with)
  }

  settling.offsets.map(offset => offset else panic("no hike remains"))
}

// Pairs each unsettled hike with one that has just been settled.
fn Settling.pair_with(edit self, other: Int, length_with: fn(Int, Int) -> Int?) {
  for hike in 0..@offsets.size {
    if @offsets[hike] is not none { continue }
    length = length_with(hike, other) else continue
    pair = Pair { hike, other, length }
    @untried.push(pair, comes_first)
    edit longest = @longest.get_or_insert(hike, pair)
    if comes_first(pair, longest) { longest = pair }
  }
}

// Returns the hike to settle next, and its offset. A pair that's no use now never will be, since
// a settled hike doesn't move again.
fn Settling.next(edit self, difference: fn(Int, Int) -> Difference) -> (Int, Offset)? {
  claim if result is some((hike, offset)) {
    0 <= hike < @offsets.size
      and @offsets[hike] is none
      and offset.is_allowed(@limit)
      and offset.reason is not :fixed
  }

  first = try @offsets.find_where(offset => offset is none)
  while @untried.pop(comes_first) is some(pair) {
    if @offsets[pair.hike] is not none { continue }
    offset = @judge(pair, difference(pair.hike, pair.other))
    if offset.reason is :against(_, _) { return (pair.hike, offset) }
  }

  pair = @longest.get(first) else return (first, Offset { reason: :base })
  (first, @judge(pair, difference(pair.hike, pair.other)))
}

// Returns the offset that cancels the pair's difference, or else 0 and the reason.
fn Settling.judge(self, pair: Pair, difference: Difference) -> Offset {
  if not difference.is_steady { return Offset { reason: :unsteady(pair.other) } }
  settled = @offsets[pair.other] else panic("a pair has a settled hike")
  millimeters = 100 * settled.decimeters - difference.millimeters
  decimeters = millimeters.mul_div(1, 100, :half_up) else panic("dividing makes it smaller")
  if meters(decimeters).abs() <= @limit {
    Offset { decimeters, reason: :against(pair.other, pair.length) }
  } else {
    Offset { reason: :needs(pair.other, decimeters) }
  }
}
