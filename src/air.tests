import random
import ./foam { air_per_cell }
import ./helpers { air_of, foam_of, is_sound }
import ./physics { run_sweeps }

// Three bubbles of 80, 40 and 120 cells.
fn stripes() -> Foam { foam_of(List.filled(20, "111122333333"[..])) }

// Each bubble's air, to the nearest cell.
fn shares(soap: Foam) -> List<Int> { soap.bubbles.keys().sorted().map(id => air_of(soap, id)) }

// Waits for the bubble's walls if it has to.
fn draw_when_ready(edit soap: Foam, id: Id, breath: Size) {
  var rng = random.new(1)
  while is_closing_in(soap, id) { run_sweeps(edit soap, 1, edit rng) }
  draw(edit soap, id, breath)
}

test "a breath comes out of what the others can spare" {
  var soap = stripes()
  blow(edit soap, 1, 28 * air_per_cell)
  expect shares(soap) == [108, 36, 96]
}

test "no breath takes all of another bubble's air" {
  var soap = stripes()
  for _ in 0..3 { blow(edit soap, 1, 1000 * air_per_cell) }
  expect shares(soap) == [192, 24, 24]
}

test "air that's drawn out goes to the others, in proportion" {
  var soap = stripes()
  draw(edit soap, 1, 16 * air_per_cell)
  expect shares(soap) == [64, 44, 132]
}

test "a bubble is emptied only once it's at its smallest" {
  var soap = stripes()
  for _ in 0..2 { draw(edit soap, 2, 1000 * air_per_cell) }
  expect shares(soap) == [86, 24, 130] and is_closing_in(soap, 2)

  draw_when_ready(edit soap, 2, 1000 * air_per_cell)
  expect shares(soap) == [96, 144]

  while soap.bubbles.has(1) { draw_when_ready(edit soap, 1, 1000 * air_per_cell) }
  expect shares(soap) == [240]
}

test "the tray stays full, and no bubble gets too small" (breaths: List<(Bool, u8, u16)>) {
  var soap = stripes()
  for (is_blowing, choice, breath) in breaths {
    id = soap.bubbles.keys()[choice % soap.bubbles.size]
    if is_blowing or soap.bubbles.size == 1 {
      blow(edit soap, id, breath)
    } else {
      draw_when_ready(edit soap, id, breath)
    }

    expect soap.bubbles.values().sum(bubble => bubble.air) == 240 * air_per_cell
    expect soap.bubbles.all((_, bubble) => bubble.air >= 24 * air_per_cell)
  }
}

// Makes each cell of a picture twelve times as tall, so that two of them hold the least air.
fn tall(picture: [Str]) -> Foam { foam_of(picture.flat_map(row => List.filled(12, row))) }

test "a cut shares the air by cells, and the smaller half is the new bubble, or the left on a tie" {
  (column, row, air) = each(
    (8, "111122443333", [80, 40, 80, 40]),
    (9, "111122444333", [80, 40, 60, 60]),
    (10, "111122333344", [80, 40, 80, 40]),
  )
  var soap = stripes()
  expect cut(edit soap, 3, 4, Spot { x: column, y: 0 })
  expect soap.cells == foam_of(List.filled(20, row)).cells and shares(soap) == air
  expect is_sound(soap)
}

test "a cut is refused if a side has no cells, or less than 24 cells' worth of air" {
  // Each column of bubble 3 has a sixth of its air.
  (air, column, is_cut) = each(
    (144 * air_per_cell, 7, true),
    (144 * air_per_cell, 11, true),
    (144 * air_per_cell - 1, 7, false),
    (144 * air_per_cell - 1, 11, false),
    (144 * air_per_cell, 6, false),
    (144 * air_per_cell, 12, false),
  )
  var soap = stripes()
  blow(edit soap, 3, air - soap.bubble(3).air)
  before = copy soap
  expect cut(edit soap, 3, 4, Spot { x: column, y: 0 }) == is_cut
  expect (soap == before) == not is_cut
}

test "a stray piece takes its air to the half that it hangs on" {
  var soap = tall(["111122", "122222", "111112"])
  expect cut(edit soap, 1, 3, Spot { x: 2, y: 35 })
  expect soap.cells == tall(["111122", "122222", "113332"]).cells and is_sound(soap)
  expect shares(soap) == [84, 96, 36]
}

test "a cut is refused if a side has enough air only with a piece that it would lose" {
  var soap = tall(["11122", "12222", "11122"])
  before = copy soap
  expect not cut(edit soap, 1, 3, Spot { x: 2, y: 0 }) and soap == before
}

test "a cut is refused if a side has enough air only with a piece that it would gain" {
  // The spine has 36 cells, but just 18 cells' worth of air.
  var soap = tall(["11111", "12222", "11111"])
  blow(edit soap, 2, 66 * air_per_cell)
  before = copy soap
  expect not cut(edit soap, 1, 3, Spot { x: 1, y: 0 }) and soap == before
}
