// Makes a grid of a half, a quarter or less of another's width and height, for scales.stet to fill.
import ./geometry { Point, Rect }
import ./grid { Grid, Mark, Side }
import ./matcher { Distance }
import ./plane { Plane }

// A cell of a smaller grid, which stands for a square of the user's cells. Those can't be averaged,
// and keeping just one would lose a thin line that misses it. So a block keeps its diagonal, which
// crosses each of its rows and columns. That shows a line, and also just where it lies.
//
// A grid's diagonals are in one shared list, so that a block is cheap to make and to copy.
pub type Block<T: Owned> { diagonals: Frozen<List<T>>, start: Size }

// The sum of the distances along the diagonals of two blocks of `side` by `side` cells.
pub fn block_distance<T: Owned>(
  ours: Block<T>,
  theirs: Block<T>,
  side: Side,
  take distance: fn(T, T) -> Distance,
) -> Distance {
  our_cells = ours.diagonals[ours.start..ours.start + side]
  their_cells = theirs.diagonals[theirs.start..theirs.start + side]
  var total = 0.0
  for i in 0..side { total += distance(our_cells[i], their_cells[i]) }
  total
}

// The blocks that cover a rectangle of a grid's cells.
pub fn blocks_over(cells: Rect, side: Side) -> Rect {
  Rect {
    left: cells.left / side,
    top: cells.top / side,
    right: cells.right.ceil_div(side),
    bottom: cells.bottom.ceil_div(side),
  }
}

// A grid of some of another's blocks, the first of which is then at (0, 0). Where a block hangs
// over the edge, its diagonal runs along the edge.
pub fn in_blocks<T: Owned + Copy>(grid: Grid<T>, side: Side, blocks: Rect) -> Grid<Block<T>> {
  marks = strictest_marks(grid.marks, side, blocks)
  (width, height, given) = (grid.width(), grid.height(), grid.cells())
  var cells = List<T>()
  cells.reserve(marks.items.size * side)
  blocks.each_point(block => {
    for step in 0..side {
      x = min(block.x * side + step, width - 1)
      y = min(block.y * side + step, height - 1)
      cells.push(given[y * width + x])
    }
  })

  diagonals = Frozen.of(cells)
  values = List.filled_by(marks.items.size, i => Block { diagonals, start: i * side })
  Grid { values: Plane.new(marks.area, values), marks }
}

// A block is a hole if any of its cells is, and otherwise forbidden if any is.
fn strictest_marks(marks: Plane<Mark>, side: Side, blocks: Rect) -> Plane<Mark> {
  var strictest = Plane.filled(Rect.sized(0, 0, blocks.width(), blocks.height()), Mark.known)
  width = marks.area.width()
  (left, right) = (blocks.left * side, min(blocks.right * side, width))
  for y in blocks.top * side..min(blocks.bottom * side, marks.area.bottom) {
    row = marks.items[y * width + left..y * width + right]
    if row.count(mark => mark != :known) == 0 { continue }
    var block = Point { x: 0, y: y / side - blocks.top }
    for part in row.chunks(side) {
      for mark in part {
        if mark != :known and strictest.at(block) != :hole { strictest.set(block, mark) }
      }

      block.x += 1
    }
  }

  strictest
}
