import random
import ./foam { air_per_cell }
import ./helpers { foam_of, settle }

// Three bubbles of 80, 40 and 120 cells.
fn stripes() -> Foam { foam_of(List.filled(20, "111122333333"[..])) }

// Each bubble's air, to the nearest cell.
fn shares(soap: Foam) -> List<Int> {
  soap.bubbles.keys().sorted().map(id => (soap.bubble(id).air + air_per_cell / 2) / air_per_cell)
}

// Waits for the bubble's walls if it has to.
fn draw_when_ready(edit soap: Foam, id: Id, breath: Size) {
  var rng = random.new(1)
  while is_closing_in(soap, id) { settle(edit soap, 1, edit rng) }
  draw(edit soap, id, breath)
}

test "a breath comes out of what the others can spare" {
  var soap = stripes()
  blow(edit soap, 1, 28 * air_per_cell)
  expect shares(soap) == [108, 36, 96]
}

test "no breath takes all of another bubble's air" {
  var soap = stripes()
  for _ in 0..3 { blow(edit soap, 1, 1000 * air_per_cell) }
  expect shares(soap) == [192, 24, 24]
}

test "air that's drawn out goes to the others, in proportion" {
  var soap = stripes()
  draw(edit soap, 1, 16 * air_per_cell)
  expect shares(soap) == [64, 44, 132]
}

test "a bubble is emptied only once it's at its smallest" {
  var soap = stripes()
  for _ in 0..2 { draw(edit soap, 2, 1000 * air_per_cell) }
  expect shares(soap) == [86, 24, 130] and is_closing_in(soap, 2)

  draw_when_ready(edit soap, 2, 1000 * air_per_cell)
  expect shares(soap) == [96, 144]

  while soap.bubbles.has(1) { draw_when_ready(edit soap, 1, 1000 * air_per_cell) }
  expect shares(soap) == [240]
}

test "the tray stays full, and no bubble gets too small" (breaths: List<(Bool, u8, u16)>) {
  var soap = stripes()
  for (is_blowing, choice, breath) in breaths {
    id = soap.bubbles.keys()[choice % soap.bubbles.size]
    if is_blowing or soap.bubbles.size == 1 {
      blow(edit soap, id, breath)
    } else {
      draw_when_ready(edit soap, id, breath)
    }

    expect soap.bubbles.values().sum(bubble => bubble.air) == 240 * air_per_cell
    expect soap.bubbles.all((_, bubble) => bubble.air >= 24 * air_per_cell)
  }
}
