import ./helpers { changed_cells, grid_of, is_sound, wall_length }

test "the wall that pops is the bubble's own, and the nearest" {
  cells = grid_of(["211113", "211113", "4444.5"])
  expect nearest_wall(cells, 1, Spot { x: 1, y: 0 }) == (Spot { x: 1, y: 0 }, :left)
  expect nearest_wall(cells, 1, Spot { x: 4, y: 1 }) == (Spot { x: 4, y: 1 }, :right)
  expect nearest_wall(cells, 1, Spot { x: 3, y: 1 }) == (Spot { x: 3, y: 1 }, :down)
  expect nearest_wall(grid_of(["1.2"]), 1, Spot { x: 0, y: 0 }) is none
}

// Returns how many cells changed hands.
fn App.run(edit self, ticks: Int) -> Int {
  var changes = 0
  for _ in 0..ticks {
    before = copy @soap.cells
    @tick()
    changes += changed_cells(before, @soap.cells)
  }

  changes
}

test "a shake roughens the foam, which then calms down with all of its bubbles" (seed: u32) {
  set_time_limit(120s)
  var toy = App.new(Window { width: 32, height: 20 }, seed)
  _ = toy.run(200)
  calm_changes = toy.run(20)
  before = copy toy.soap

  toy.act(:shake)
  expect toy.run(20) > 3 * calm_changes
  rough_walls = wall_length(toy.soap.cells)
  expect is_sound(toy.soap)

  _ = toy.run(150)
  expect wall_length(toy.soap.cells) < rough_walls
  expect toy.run(20) < 2 * calm_changes
  expect before.bubbles.all((id, bubble) => toy.soap.bubble(id).air == bubble.air)
}

test "a fresh batch replaces the foam, and leaves the straw where it is" {
  var toy = App.new(Window { width: 32, height: 20 }, 1)
  first = copy toy.soap
  _ = toy.run(80)
  toy.act(:pop)
  toy.move_straw(:left, 2)
  toy.act(:pour)
  expect toy.soap.bubbles.size == first.bubbles.size and toy.soap.cells != first.cells
  expect toy.straw == Spot { x: 12, y: 10 }
}
