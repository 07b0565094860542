import random
import ./batch
import ./foam { air_per_cell }
import ./helpers { foam_of, grid_of, is_sound }
import ./physics { run_sweeps }

type Side = Size where 1 <= it <= 40

test "a stretched foam keeps its shapes and shares, even around a bubble in a bubble" {
  soap = foam_of(
    List.filled(4, "111111111111"[..])
      + List.filled(4, "111222222111"[..])
      + List.filled(2, "111111111111"[..])
  )
  wide = stretch(soap, 24, 5)
  expect wide.cells == grid_of(
    List.filled(2, "111111111111111111111111"[..])
      + List.filled(2, "111111222222222222111111"[..])
      + ["111111111111111111111111"]
  )
  expect stretch(soap, 24, 10).bubble(2).air == 48 * air_per_cell
}

test "any tray that can hold the bubbles gets all of them" (
  width: Side,
  height: Side,
  sweeps: u8,
  seed: u32,
) {
  var rng = random.new(seed), soap = batch.pour(18, 14, edit rng)
  run_sweeps(edit soap, sweeps / 8, edit rng)

  // Lengthen a tray that's too small, so that thin ones are tried too.
  length = max(width, (48 * soap.bubbles.size).ceil_div(height))
  stretched = stretch(soap, length, height)
  expect stretched.bubbles.keys().sorted() == soap.bubbles.keys().sorted() and is_sound(stretched)
  expect stretched.bubbles.all((_, bubble) => bubble.air >= 24 * air_per_cell)
  total = stretched.bubbles.values().sum(bubble => bubble.air)
  expect total == length * height * air_per_cell
}
