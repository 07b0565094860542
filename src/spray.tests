import ./helpers { grid_of }

test "drops start along the popped wall alone, stay over the tray, and are soon gone" (seed: u32) {
  cells = grid_of(["3112", "3112", "3144"])
  var spray = Spray.new(), rng = random.new(seed)
  spray.burst(cells, Spot { x: 2, y: 0 }, :right, edit rng)
  expect spray.visible_drops(cells) == [(Spot { x: 2, y: 0 }, 100), (Spot { x: 2, y: 1 }, 100)]

  for _ in 0..max_ticks {
    spray.tick()
    expect spray.visible_drops(cells).all(((spot, _)) => 0 <= spot.x < 4 and 0 <= spot.y < 3)
  }

  expect spray.drops.is_empty()
}
