import ./helpers { grid_of }

test "the wall that pops is the bubble's own, and the nearest" {
  cells = grid_of(["211113", "211113", "4444.5"])
  expect nearest_wall(cells, 1, Spot { x: 1, y: 0 }) == (Spot { x: 1, y: 0 }, :left)
  expect nearest_wall(cells, 1, Spot { x: 4, y: 1 }) == (Spot { x: 4, y: 1 }, :right)
  expect nearest_wall(cells, 1, Spot { x: 3, y: 1 }) == (Spot { x: 3, y: 1 }, :down)
  expect nearest_wall(grid_of(["1.2"]), 1, Spot { x: 0, y: 0 }) is none
}
