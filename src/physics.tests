import ./helpers { count_moves, expect_only_trembling, foam_of, is_sound, spots_of, wall_length }
import ./shapes { boxiness }

// Runs the physics alone, with none of the toy's shakes or extra sweeps.
pub fn run_sweeps(edit soap: Foam, sweeps: Int, edit rng: Rng, jitter: F64 = calm_jitter) {
  for _ in 0..sweeps { sweep(edit soap, lobes.find(soap.cells), jitter, edit rng) }
}

// Returns a block of bubble 2, in the middle of a square of bubble 1.
fn block_in_square(width: Int, height: Int, size: Int) -> Foam {
  margin = "1".repeat((size - width) / 2)
  plain = List.filled((size - height) / 2, "1".repeat(size))
  rows = plain + List.filled(height, margin + "2".repeat(width) + margin) + plain
  foam_of(rows.map(row => row[..]))
}

// Returns the part of a bubble that's inside a circle of its area, around its middle.
fn roundness(cells: Grid, id: Id) -> F64 {
  spots = spots_of(cells, id)
  area = F64(spots.size)
  (x, y) = (F64(spots.sum(spot => spot.x)) / area, F64(spots.sum(spot => spot.y)) / area)
  inside = spots.count(spot => (F64(spot.x) - x).hypot(F64(spot.y) - y) <= (area / 3.1416).sqrt())
  F64(inside) / area
}

test "a long thin bubble becomes round, and keeps its size" (seed: u32) {
  var soap = block_in_square(20, 6, 30), rng = random.new(seed)
  expect roundness(soap.cells, 2) < 0.65
  run_sweeps(edit soap, 400, edit rng)
  expect roundness(soap.cells, 2) > 0.88
  expect 105 <= soap.bubble(2).area <= 125
}

// A square has nine tenths of its cells inside that circle, so the test above would pass one.
test "a square bubble loses its corners" (seed: u32) {
  var soap = block_in_square(12, 12, 24), rng = random.new(seed)
  run_sweeps(edit soap, 100, edit rng)
  expect boxiness(soap.cells, 2) < 0.9
}

test "air holds a wall back, and more air pushes it" (seed: u32) {
  var soap = foam_of(List.filled(8, "1111111122222222"[..])), rng = random.new(seed)
  run_sweeps(edit soap, 100, edit rng)
  expect 56 <= soap.bubble(1).area <= 72

  soap.set_air(1, 3 * soap.bubble(2).air)
  run_sweeps(edit soap, 200, edit rng)
  expect 88 <= soap.bubble(1).area <= 104
}

test "a roughened foam shortens its walls and calms down, but still trembles" (seed: u32) {
  var soap = block_in_square(14, 14, 26), rng = random.new(seed)
  run_sweeps(edit soap, 60, edit rng, jitter: 20.0)
  expect is_sound(soap)

  rough = copy soap.cells
  run_sweeps(edit soap, 300, edit rng)
  expect wall_length(soap.cells) < wall_length(rough)

  var stills: List<Grid> = [soap.cells]
  for _ in 0..20 {
    run_sweeps(edit soap, 1, edit rng)
    stills.push(soap.cells)
  }

  expect_only_trembling(stills, one_in: 5)
  expect count_moves(stills) > 0
}

test "bubbles fill the empty cells" (seed: u32) {
  var soap = Foam.new(12, 8), rng = random.new(seed)
  soap.plant(1, 48 * air_per_cell, Spot { x: 0, y: 0 })
  soap.plant(2, 48 * air_per_cell, Spot { x: 1, y: 0 })
  run_sweeps(edit soap, 200, edit rng)
  expect soap.bubble(1).area + soap.bubble(2).area == 96 and is_sound(soap)
}

test "undoing a shift refunds its cost" {
  var soap = foam_of(["11122", "11222", "13333"])
  spot = Spot { x: 2, y: 1 }
  cost = shift_cost(soap, Lobes(), spot, 1)
  expect soap.shift_wall(spot, :left)
  expect (cost + shift_cost(soap, Lobes(), spot, 2)).abs() < 1e-9
}

// Counts the pairs of cells in the tray that are nearby, and have different owners.
fn parted_pairs(cells: Grid) -> Int {
  spots = cells.spots()
  spots.sum(
    a => spots.count(
      b => (a.x - b.x).pow(2) + (a.y - b.y).pow(2) <= 5 and cells.owner(a) != cells.owner(b)
    )
  ) / 2
}

// The wall of the whole foam, and the work that it took to squeeze each bubble's air into its
// cells.
fn energy(soap: Foam) -> F64 {
  squeeze = soap.bubbles.values().sum(bubble => -F64(bubble.air) / 256.0 * F64(bubble.area).ln())
  F64(parted_pairs(soap.cells)) + stiffness * squeeze
}

// The most that taking the pressure halfway can be off by, for one more cell of this bubble.
fn midpoint_error(bubble: foam.Bubble) -> F64 {
  stiffness * F64(bubble.air) / 256.0 / (12.0 * F64(bubble.area).powi(3))
}

test "a shift costs what it adds to the whole foam's walls and squeezed air" (seed: u32) {
  var soap = foam_of(List.filled(4, "1111122222"[..]) + List.filled(3, "3333333444"[..]))
  var rng = random.new(seed)
  run_sweeps(edit soap, 3, edit rng, jitter: 10.0)
  for id in 1..=4 { soap.set_air(id, rng.between(5, 40) * air_per_cell) }

  before = energy(soap)
  for spot in soap.cells.spots() {
    side = Direction.all[rng.below(4)]
    var shifted = copy soap
    if not shifted.shift_wall(spot, side) { continue }

    gainer = shifted.cells.owner(spot) else panic("it has just taken the cell")
    loser = soap.cells.owner(spot) else panic("the tray has no gaps")
    error = shift_cost(soap, Lobes(), spot, gainer) - (energy(shifted) - before)
    expect error.abs()
      <= midpoint_error(soap.bubble(gainer)) + midpoint_error(shifted.bubble(loser))
  }
}

test "a lobe's air gives way sooner and pushes less, by the same amount" {
  var soap = foam_of(["11122211111", "11111111111", "11111111111", "11133311111"])
  pinched = lobes.find(soap.cells)
  (by_lobe, by_body) = (Spot { x: 2, y: 0 }, Spot { x: 6, y: 0 })
  expect shift_cost(soap, pinched, by_body, 2) == shift_cost(soap, Lobes(), by_body, 2)

  cost = shift_cost(soap, pinched, by_lobe, 2)
  expect cost < shift_cost(soap, Lobes(), by_lobe, 2) - 5.0
  expect soap.shift_wall(by_lobe, :right)
  expect (cost + shift_cost(soap, pinched, by_lobe, 1)).abs() < 1e-9
}

test "sweeping a patch moves only the walls in it" (seed: u32) {
  var soap = block_in_square(14, 14, 26), rng = random.new(seed)
  before = copy soap.cells
  patch = Patch { left: 2, top: 4, width: 7, height: 5 }
  for _ in 0..20 {
    sweep_patch(edit soap, lobes.find(soap.cells), patch, calm_jitter, edit rng)
  }

  changed = before.spots().filter(spot => before.owner(spot) != soap.cells.owner(spot))
  expect not changed.is_empty() and changed.all(spot => 2 <= spot.x <= 8 and 4 <= spot.y <= 8)
}
