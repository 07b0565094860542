import ./helpers { is_sound }
import ./physics { run_sweeps }

type Side = Size where 7 <= it <= 40

test "a batch has enough air to fill its tray" (width: Side, height: Side, seed: u32) {
  var rng = random.new(seed)
  soap = pour(width, height, edit rng)
  total = soap.bubbles.values().sum(bubble => bubble.air)
  expect total == width * height * air_per_cell
  expect soap.bubbles.all((_, bubble) => bubble.air >= least_air) and is_sound(soap)
}

test "a batch settles with no gaps, and each bubble near its share" (seed: u32) {
  var rng = random.new(seed), soap = pour(40, 24, edit rng)
  run_sweeps(edit soap, 400, edit rng)
  expect soap.bubbles.size == 12
  expect soap.cells.spots().all(spot => soap.cells.owner(spot) is not none)
  for _, bubble in soap.bubbles {
    share = bubble.air / air_per_cell
    expect (bubble.area - share).abs() <= 3 + share / 5
  }
}
