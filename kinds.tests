// Sorts cells into kinds by their values, and returns those and the comparisons that it took.
fn sorted_out(cells: [u8]) -> (List<u8>, Int) {
  var kinds = Kinds.new(0), values = List<u8>(), comparisons = Budget { left: 0 }
  for cell in cells {
    if kinds.recognize(edit comparisons, kind => values[kind] == cell) { continue }
    kinds.add()
    values.push(cell)
  }

  (values, -comparisons.left)
}

test "a cell is recognized just if one of its kind came before it" (cells: List<u8>) {
  expect sorted_out(cells).0 == Set.of(cells).keys()
}

test "once a pattern has repeated, each of its cells takes one comparison" {
  pattern: List<u8> = [3, 1, 4, 5, 9]
  expect sorted_out(pattern + pattern + pattern).1 - sorted_out(pattern + pattern).1 == pattern.size
}
