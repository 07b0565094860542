import ./grid { Grid }
import ./helpers { count_pieces, grid_of, spots_of }

// Cuts bubble 1. Its left half becomes 8, and its right half 9.
fn halved(take cells: Grid, column: Int, row: Int = 0) -> Grid {
  (left, right) = cells.sides(1, column)
  (left_half, right_half) = find(left, right, row)
  for spot in left_half { cells.set(spot, 8) }
  for spot in right_half { cells.set(spot, 9) }
  cells
}

test "the cells to the left of the column are one half, and the rest are the other" {
  expect halved(grid_of(["21113", "11111", "4.115"]), 3) == grid_of(["28893", "88899", "4.895"])
  expect halved(grid_of(["1111", "1221", "1111"]), 2) == grid_of(["8899", "8229", "8899"])
}

test "of two arms that cross the line, the nearer is cut off, or the upper on a tie" {
  (rightward, leftward) = (grid_of(["1112", "1222", "1111"]), grid_of(["2111", "2221", "1111"]))
  expect halved(rightward, 2, row: 2) == grid_of(["8882", "8222", "8899"])
  expect halved(leftward, 2, row: 2) == grid_of(["2999", "2229", "8899"])
  for row in 0..=1 {
    expect halved(rightward, 2, row) == grid_of(["8892", "8222", "8888"])
    expect halved(leftward, 2, row) == grid_of(["2899", "2229", "9999"])
  }
}

test "a cell that meets its side only at a corner is a stray" {
  expect halved(grid_of(["1112", "1121", "1111"]), 2, row: 2) == grid_of(["8882", "8829", "8899"])
}

test "both halves are in one piece, for every cut of every bubble that fits in 4 by 3 cells" {
  for shape in 0..1 << 12 {
    var cells = Grid.new(4, 3)
    for bit, spot in cells.spots() { cells.set(spot, (shape >> bit) & 1) }
    if count_pieces(cells, 1) != 1 { continue }

    for column in 1..4 {
      var by_line = copy cells
      for spot in spots_of(cells, 1) {
        by_line.set(spot, if spot.x < column { 8 } else { 9 })
      }

      sides = (count_pieces(by_line, 8), count_pieces(by_line, 9))
      if sides.0 == 0 or sides.1 == 0 { continue }

      for row in 0..3 {
        cut = halved(cells, column, row)
        expect [1, 8, 9].map(id => count_pieces(cut, id)) == [0, 1, 1]
        expect cells.spots().all(spot => (cut.owner(spot) == 0) == (cells.owner(spot) == 0))
        if sides == (1, 1) { expect cut == by_line }
      }
    }
  }
}
