import random
import ./helpers { foam_of, grid_of, is_sound }

test "a wall shifts by one cell, into a bubble or an empty cell" {
  var soap = foam_of(["1122", "11.2"])
  expect soap.shift_wall(Spot { x: 1, y: 0 }, :right)
  expect soap.shift_wall(Spot { x: 2, y: 1 }, :left)
  expect soap.cells == grid_of(["1222", "1112"]) and is_sound(soap)
}

test "a wall doesn't cut a bubble in two, take its last cell or leave the tray" {
  var soap = foam_of(["111", "233"])
  expect not soap.shift_wall(Spot { x: 1, y: 0 }, :down)
  expect not soap.shift_wall(Spot { x: 0, y: 1 }, :up)
  expect not soap.shift_wall(Spot { x: 3, y: 0 }, :left)
  expect soap.cells == grid_of(["111", "233"])
}

test "a pop makes one bubble with the cells and the air of both" {
  var soap = foam_of(["1123", "1223"])
  soap.pop(Spot { x: 1, y: 0 }, :right)
  expect soap.cells == grid_of(["1113", "1113"])
  expect soap.bubbles.size == 2 and soap.bubble(1) == Bubble { air: 6 * air_per_cell, area: 6 }
}

test "a deflated bubble leaves empty cells" {
  var soap = foam_of(["112"])
  soap.deflate(1)
  expect soap.cells == grid_of(["..2"]) and soap.bubbles.keys() == [2]
}

test "no run of changes leaves a bubble in pieces or miscounted" (seed: u32) {
  var soap = foam_of(["11122", "13322", "44455"]), rng = random.new(seed)
  for new_id in 10..200 {
    spot = Spot { x: rng.between(-1, 5), y: rng.between(-1, 3) }
    side = Direction.all[rng.below(4)]
    match rng.below(20) {
      0 | 1 => if soap.is_free(spot) { soap.plant(new_id, 1, spot) }
      2 => if soap.cells.has_wall(spot, side) { soap.pop(spot, side) }
      3 => if soap.cells.owner(spot) is some(id) { soap.deflate(id) }
      else => _ = soap.shift_wall(spot, side)
    }

    expect is_sound(soap)
  }
}
