// One value for each point of a rectangle. The rectangle needn't start at (0, 0), so a table about
// part of a grid can use the grid's own positions and only pay for that part.
import ./geometry { Point, Rect }

// The items are stored a row at a time.
pub type Plane<T: Owned> { pub readonly area: Rect, pub readonly items: List<T> }
  where items.size == area.width() * area.height()

pub fn Plane.new(area: Rect, take items: List<T>) -> Plane<T> { Plane { area, items } }

pub fn Plane.filled<T: Owned + Copy>(area: Rect, item: T) -> Plane<T> {
  claim result.area == area
  claim every point: Point {
    if area.has(point) { identical(result.at(point), item) }
  }

  Plane { area, items: List.filled(area.width() * area.height(), item) }
}

pub fn Plane.filled_by(area: Rect, item_at: fn(Point) -> T) -> Plane<T> {
  var items = List<T>()
  area.each_point(point => items.push(item_at(point)))
  Plane { area, items }
}

// Moves every item by an offset.
pub fn Plane.shift(edit self, offset: Point) {
  @area = Rect.sized(@area.left + offset.x, @area.top + offset.y, @area.width(), @area.height())
}

fn index_in(area: Rect, point: Point) -> Int {
  (point.y - area.top) * area.width() + (point.x - area.left)
}

pub fn Plane.at(self, point: Point) -> read T {
  require @area.has(point)

  @items[index_in(@area, point)]
}

pub fn Plane.get(self, point: Point) -> read T? {
  if @area.has(point) { @at(point) } else { none }
}

pub fn Plane.set(edit self, point: Point, take item: T) {
  require @area.has(point)
  claim @area == old @area and identical(@at(point), old item)
  claim every other: Point {
    if @area.has(other) and other != point { identical(@at(other), (old self).at(other)) }
  }

  @items[index_in(@area, point)] = item
}
