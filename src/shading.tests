import colors { Color, ColorSupport }
import random
import ./batch
import ./helpers { foam_of, grid_of, spots_of }
import ./physics { run_sweeps }
import ./screens { distance, least_face_gap, least_wall_gap, lightness, shown_color }
import ./tints { Tint }

fn brightness(color: Rgb) -> Int { (3 * color.red + 6 * color.green + color.blue) / 10 }

fn expect_clear_walls(seed: u32, sweeps: Int) {
  var rng = random.new(seed), soap = batch.pour(30, 20, edit rng)
  run_sweeps(edit soap, sweeps, edit rng)
  chosen = tints.refresh(soap, Tints())
  shades = shade(soap, chosen)
  for spot in soap.cells.spots() {
    id = soap.cells.owner(spot) else {
      expect shades[spot.y][spot.x] == night
      continue
    }

    film = Rgb { red: chosen[id].red, green: chosen[id].green, blue: chosen[id].blue }
    for side in grid.Direction.all.filter(side => soap.cells.has_wall(spot, side)) {
      far = spot.step(side)
      expect shades[spot.y][spot.x] != shades[far.y][far.x]
      expect brightness(shades[spot.y][spot.x]) <= brightness(film) - 30
    }
  }
}

test "every wall has two colors, each darker than its bubble" (seed: u32, sweeps: u8) {
  expect_clear_walls(seed, sweeps / 4)
}

test "a glint doesn't wash out a wall" { expect_clear_walls(2, 7) }

test "even the smallest bubbles show their tints" {
  soap = foam_of(["1223334", "5553334", "6783334"])
  chosen = tints.refresh(soap, Tints())
  shades = shade(soap, chosen)
  for id, _ in soap.bubbles {
    spots = spots_of(soap.cells, id)
    expect spots.any(spot => brightness(shades[spot.y][spot.x]) >= 145)
  }
}

fn shown_face(tint: Tint, palette: ColorSupport) -> Color {
  shown_color(tint.red, tint.green, tint.blue, palette)
}

// Every color that a cell beside a wall can have, with a glint right on it.
fn shown_walls(tint: Tint, palette: ColorSupport, is_held: Bool = false) -> List<Color> {
  cells = grid_of(["12"])
  look = Look {
    film: Rgb { red: tint.red, green: tint.green, blue: tint.blue },
    glint: Glint { x: 0.0, y: 0.0, radius: 1.0 },
    fewest_strangers: 0,
    is_held,
  }

  var walls = List<Color>()
  for strangers in 1..=grid.nearby.size {
    wall = look.color_at(cells, Spot { x: 0, y: 0 }, strangers)
    walls.push_unique(shown_color(wall.red, wall.green, wall.blue, palette))
  }

  walls
}

test "on the screen, any two tints are far apart" {
  palette = each(ColorSupport.true_color, :ansi256)
  (first, second) = (each(Tint.all), each(Tint.all))
  gap = distance(shown_face(first, palette), shown_face(second, palette))
  expect first == second or gap >= least_face_gap
}

test "on the screen, any two tints stay apart in every shade of wall" {
  palette = each(ColorSupport.true_color, :ansi256)
  (first, second) = (each(Tint.all), each(Tint.all))
  if Int(first) >= Int(second) { return }

  far_sides = shown_walls(second, palette)
  for near in shown_walls(first, palette) {
    for far in far_sides { expect distance(near, far) >= least_wall_gap }
  }
}

test "on the screen, every shade of wall is well darker than its bubble's face" {
  (palette, tint) = (each(ColorSupport.true_color, :ansi256), each(Tint.all))
  for wall in shown_walls(tint, palette, is_held: each(false, true)) {
    expect lightness(shown_face(tint, palette)) - lightness(wall) >= least_face_gap
  }
}

test "on the screen, the held bubble's wall is far darker than any other" {
  (palette, held, other) = (each(ColorSupport.true_color, :ansi256), each(Tint.all), each(Tint.all))
  for near in shown_walls(held, palette, is_held: true) {
    for far in shown_walls(other, palette) { expect lightness(far) - lightness(near) >= 0.2 }
  }
}
