import ./helpers { count_pieces, grid_of, spots_of }

test "a bubble can't spare its last cell, or one on a neck" {
  expect not can_spare(grid_of(["1"]), Spot { x: 0, y: 0 })
  expect not can_spare(grid_of(["11.11", "11111"]), Spot { x: 2, y: 1 })
  expect can_spare(grid_of(["11.11", "11111"]), Spot { x: 1, y: 0 })
}

test "a ring can open" {
  expect can_spare(grid_of(["11111", "12221", "11111"]), Spot { x: 2, y: 0 })
}

test "it agrees with a flood fill, for every bubble that fits in 4 by 3 cells" {
  for shape in 0..1 << 12 {
    var cells = Grid.new(4, 3)
    for bit, spot in cells.spots() { cells.set(spot, (shape >> bit) & 1) }
    if count_pieces(cells, 1) != 1 { continue }

    for spot in spots_of(cells, 1) {
      var without = copy cells
      without.set(spot, none)
      expect can_spare(cells, spot) == (count_pieces(without, 1) == 1)
    }
  }
}
