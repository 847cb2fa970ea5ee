fn routes(layout: Layout) -> List<Text> {
  layout.routes.map(route => {
    route.map(step => "{if step.is_reversed { "-" } else { "+" }}{step.segment}").join(" ")
  })
}

test "walks are cut at a fork, and share what they have in common" {
  layout = cut([[0, 1, 2, 3], [4, 2, 1, 0]], 5)
  expect layout.segments == [[0, 1, 2], [2, 3], [4, 2]]
  expect routes(layout) == ["+0 +1", "+2 -0"]
}

test "a walk that turns back in the middle of a trail cuts it there" {
  expect routes(cut([[0, 1, 2, 3], [0, 1, 2, 1, 0]], 4)) == ["+0 +1", "+0 -0"]
}

test "a loop is one segment, which keeps each walk's direction" {
  expect routes(cut([[0, 1, 2, 0, 1, 2, 0], [0, 2, 1, 0]], 3)) == ["+0 +0", "-0"]
}

type SpotNumber = Int where 0 <= it <= 7

test "no link between two spots is stored twice" (given: List<List<SpotNumber>>) {
  var walks = List<List<Int>>()
  for numbers in given {
    var walk: List<Int> = numbers.map(number => Int(number))
    walk.dedup()
    if walk.size >= 2 { walks.push(walk) }
  }

  var links = Set<(Int, Int)>()
  for spots in cut(walks, 8).segments {
    for i in 1..spots.size {
      link = (min(spots[i - 1], spots[i]), max(spots[i - 1], spots[i]))
      expect not links.has(link)
      links.add(link)
    }
  }
}
