import ./grid { Direction }
import ./helpers { spots_of }
import ./screens { distance, least_face_gap, least_wall_gap, lightness, shown_cells, shown_color }
import ./toys { settled, wait }

fn expect_clear_walls(toy: App, palette: ColorSupport) {
  cells = toy.soap.cells
  shown = shown_cells(paint(toy, palette).frame, palette)
  faces = Map.of(toy.tints.keys(), id => {
    tint = toy.tints[id]
    (id, shown_color(tint.red, tint.green, tint.blue, palette))
  })

  var walls = 0
  for spot in cells.spots() {
    for side in Direction.all.filter(side => cells.has_wall(spot, side)) {
      far = spot.step(side)
      expect distance(shown[spot.y][spot.x], shown[far.y][far.x]) >= least_wall_gap

      face = faces[cells.owner(spot) else panic("a wall has a bubble on each side")]
      expect lightness(face) - lightness(shown[spot.y][spot.x]) >= least_face_gap
      walls += 1
    }
  }

  expect walls > 0
}

test "every wall reaches the screen as a dark line, with two sides that can be told apart" (
  seed: u32,
) {
  palette = each(ColorSupport.true_color, :ansi256)
  var toy = App.new(window_of_characters(40, 10), seed)

  // A foam that's still growing, one that's at rest, and then ones that are disturbed.
  for ticks in [30, 60] {
    wait(edit toy, ticks)
    expect_clear_walls(toy, palette)
  }

  for action in [app.Action.gust, :start, :shake, :grab] {
    toy.act(action, 0s) catch :no_bubble {}
    for _ in 0..4 {
      toy.tick()
      expect_clear_walls(toy, palette)
    }
  }
}

// A glint is up and to the left of a bubble's middle, and is left out where a wall would shade it.
// In under 63 cells it can be too faint for 256 colors.
fn has_room_for_glint(spots: [Spot]) -> Bool {
  area = F64(spots.size)
  x = F64(spots.sum(spot => spot.x)) / area - 0.2 * area.sqrt()
  y = F64(spots.sum(spot => spot.y)) / area - 0.2 * area.sqrt()
  glint = spots.min_by(spot => (F64(spot.x) - x).hypot(F64(spot.y) - y)) else return false
  spots.size >= 63 and spots.count(spot => spot.distance_squared(glint) <= 5) >= 18
}

test "a bubble's face reaches the screen in its tint, with a glint if there's room" (seed: u32) {
  palette = each(ColorSupport.true_color, :ansi256)
  toy = settled(40, 20, seed, ticks: 120)

  shown = shown_cells(paint(toy, palette).frame, palette)
  for id, tint in toy.tints {
    face = shown_color(tint.red, tint.green, tint.blue, palette)
    spots = spots_of(toy.soap.cells, id)
    own = spots.map(spot => shown[spot.y][spot.x])
    expect own.has(face)
    if has_room_for_glint(spots) { expect own.any(color => lightness(color) > lightness(face)) }
  }
}

test "a hold plainly changes the held bubble, which keeps its tint, and changes no other" (
  seed: u32,
) {
  palette = each(ColorSupport.true_color, :ansi256)

  // The second foam is one row high, and the third has only one bubble.
  (columns, rows) = each((40, 10), (80, 1), (9, 5))
  var toy = settled(columns, 2 * rows, seed, ticks: 200)

  before = shown_cells(paint(toy, palette).frame, palette)
  toy.act(:grab, 0s)
  after = shown_cells(paint(toy, palette).frame, palette)
  id = toy.held else panic("the grab wasn't refused")
  cells = toy.soap.cells
  for spot in cells.spots().filter(spot => cells.owner(spot) != id) {
    expect after[spot.y][spot.x] == before[spot.y][spot.x]
  }

  own = spots_of(cells, id)
  changes = own.map(spot => distance(before[spot.y][spot.x], after[spot.y][spot.x]))
  expect 10 * changes.count(change => change >= 2.0 * least_face_gap) >= own.size
  expect 5 * changes.count(change => change == 0.0) >= own.size
}
