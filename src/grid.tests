fn patch_in(width: Size, height: Size, x: Int, y: Int) -> (Int, Int, Int, Int) {
  patch = Grid.new(width, height).patch_around(Spot { x, y }, 100)
  (patch.left, patch.top, patch.width, patch.height)
}

test "a patch keeps its area at an edge, and in a narrow grid" {
  expect patch_in(40, 40, 20, 20) == (15, 15, 10, 10)
  expect patch_in(40, 40, 0, 39) == (0, 30, 10, 10)
  expect patch_in(40, 4, 39, 2) == (15, 0, 25, 4)
  expect patch_in(4, 40, 2, 0) == (0, 0, 4, 25)
  expect patch_in(8, 6, 4, 3) == (0, 0, 8, 6)
}
