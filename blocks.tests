import /fixtures/distances { gap }

test "a block keeps its diagonal and its strictest mark" {
  var grid = Grid.filled_by(5, 3, at => 10 * at.y + at.x)
  grid.forbid(Rect.sized(1, 1, 3, 1))
  grid.erase(Rect.sized(3, 0, 1, 1))
  grid.erase(Rect.sized(4, 2, 1, 1))
  half = in_blocks(grid, 2, blocks_over(grid.area(), 2))
  expect half.cells().map(block => copy block.diagonals[block.start..block.start + 2])
    == [[0, 11], [2, 13], [4, 14], [20, 21], [22, 23], [24, 24]]
  expect half.marks.items == [:forbidden, :hole, :known, :known, :known, :hole]
}

test "part of a grid has the blocks that lie there" {
  var grid = Grid.filled_by(13, 9, at => 100 * at.y + at.x)
  grid.erase(Rect.sized(3, 3, 1, 2))
  grid.forbid(Rect.sized(11, 4, 1, 1))
  part = in_blocks(grid, 4, blocks_over(Rect.sized(7, 5, 2, 1), 4))
  expect part.cells().map(block => block.diagonals[block.start]) == [404, 408]
  expect part.marks.items == [:known, :forbidden]
}

// A grid of 16 by 16, each of whose rows or columns has one value.
fn striped(stripes: [u8], are_rows: Bool) -> Grid<Int> {
  Grid.filled_by(16, 16, at => Int(stripes[if are_rows { at.y } else { at.x }]))
}

test "at every size, the distance between blocks counts each of their rows or columns once" (
  ours: [u8; 16],
  theirs: [u8; 16],
  are_rows: Bool,
) {
  (target, source) = (striped(ours, are_rows), striped(theirs, are_rows))
  for side in [2, 4, 8] {
    all = blocks_over(target.area(), side)
    (our_blocks, their_blocks) = (in_blocks(target, side, all), in_blocks(source, side, all))
    for at in our_blocks.area().points() {
      first = side * if are_rows { at.y } else { at.x }
      expect block_distance(our_blocks.values.at(at), their_blocks.cells()[0], side, gap)
        == List.filled_by(side, i => gap(ours[first + i], theirs[i])).sum()
    }
  }
}
