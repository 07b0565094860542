import random
import ./batch
import ./helpers { foam_of, settle }
import ./tints

fn brightness(color: Rgb) -> Int { (3 * color.red + 6 * color.green + color.blue) / 10 }

fn expect_clear_walls(seed: u32, sweeps: Int) {
  var rng = random.new(seed), soap = batch.pour(30, 20, edit rng)
  settle(edit soap, sweeps, edit rng)
  chosen = tints.refresh(soap, Tints())
  colors = shade(soap, chosen)
  for spot in soap.cells.spots() {
    id = soap.cells.owner(spot) else {
      expect colors[spot.y][spot.x] == night
      continue
    }

    film = Rgb { red: chosen[id].red, green: chosen[id].green, blue: chosen[id].blue }
    for side in grid.Direction.all.filter(side => soap.cells.has_wall(spot, side)) {
      far = spot.step(side)
      expect colors[spot.y][spot.x] != colors[far.y][far.x]
      expect brightness(colors[spot.y][spot.x]) <= brightness(film) - 30
    }
  }
}

test "every wall has two colors, each darker than its bubble" (seed: u32, sweeps: u8) {
  expect_clear_walls(seed, sweeps / 4)
}

test "a glint doesn't wash out a wall" { expect_clear_walls(2, 7) }

test "even the smallest bubbles show their tints" {
  soap = foam_of(["1223334", "5553334", "6783334"])
  chosen = tints.refresh(soap, Tints())
  colors = shade(soap, chosen)
  for id, _ in soap.bubbles {
    spots = soap.cells.spots().filter(spot => soap.cells.owner(spot) == id)
    expect spots.any(spot => brightness(colors[spot.y][spot.x]) >= 145)
  }
}
