import ./sketch { at, default_limits }

const no_room = Room.empty()

fn sample(east: F64, up: F64) -> Sample { Sample.new(at(east, 0.0, up)) }

test "a spot takes points up to the tolerance and the height gap" {
  spot = Spot.new(sample(0.0, 0.0), default_limits)
  expect spot.accepts(sample(9.98, 4.0), no_room) and spot.accepts(sample(-9.98, -4.0), no_room)
  expect not spot.accepts(sample(10.0, 0.0), no_room)
  expect not spot.accepts(sample(0.0, 4.001), no_room)
    and not spot.accepts(sample(0.0, -4.001), no_room)
}

test "a height in the middle doesn't join those above and below it" {
  var spot = Spot.new(sample(0.0, 0.0), default_limits)
  expect spot.add(sample(0.0, 3.0), no_room)
  expect not spot.add(sample(0.0, -3.0), no_room)
}

test "the two sides of a crossing stay apart, even at one height" {
  var upper = sample(0.0, 0.0), lower = sample(1.0, 0.0)
  upper.mark(Mark { place: 0, divide: 998_000, is_upper: true })
  lower.mark(Mark { place: 0, divide: 998_000, is_upper: false })
  expect not Spot.new(upper, default_limits).accepts(lower, no_room)
  expect Spot.new(upper, default_limits).accepts(upper, no_room)
  expect Spot.new(lower, default_limits)
      .merge(Spot.new(upper, default_limits), lower.point, no_room)
    is none
}

test "merging can't carry a point out of reach in two moves" {
  var west = Spot.new(sample(0.0, 0.0), default_limits)
  expect west.add(sample(-8.0, 0.0), no_room)
  east = Spot.new(sample(8.0, 0.0), default_limits)
  expect west.merge(east, east.point, no_room) is none
  expect west.merge(east, west.point, no_room)?.samples.size == 3
}

test "a merged spot stays within the height gap of all its points" {
  low = Spot.new(sample(0.0, 0.0), default_limits)
  high = Spot.new(sample(2.0, 3.0), default_limits)
  (wanted, height) = each((-5.0, 999.0), (-0.5, 999.5), (3.5, 1003.5), (9.0, 1004.0))
  expect low.merge(high, at(1.0, 0.0, wanted), no_room)?.point.height == height
}
