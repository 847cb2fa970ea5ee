// Finds what's near a point, without looking at everything.
import ./geo { Point }

// Cells are cubes twice as wide as `radius`, so a search touches two of them along each axis.
pub type Grid<T> { radius: F64, cells: Map<(Int, Int, Int), List<T>> = Map() }

pub fn Grid.new<T>(radius: F64) -> Grid<T> { Grid { radius } }

fn Grid.cell(self, point: Point, shift: F64) -> (Int, Int, Int) {
  width = 2.0 * @radius
  ground = point.ground
  (
    floor((ground.x + shift) / width),
    floor((ground.y + shift) / width),
    floor((ground.z + shift) / width),
  )
}

fn floor(number: F64) -> Int {
  number.floor().to_int() else panic("a point is on the earth")
}

pub fn Grid.cell_of(self, point: Point) -> (Int, Int, Int) { @cell(point, 0.0) }

pub fn Grid.add(edit self, point: Point, take item: T) {
  @cells.get_or_insert(@cell_of(point), []).push(item)
}

// Visits every item within the radius of `point`, and some that are farther.
pub fn Grid.each_near(self, point: Point, visit: fn(T)) {
  (left, front, bottom) = @cell(point, -@radius)
  for x in left..=left + 1 {
    for y in front..=front + 1 {
      for z in bottom..=bottom + 1 {
        items = @cells.get((x, y, z)) else continue
        for item in items { visit(item) }
      }
    }
  }
}
