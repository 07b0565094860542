// Pours a fresh batch of foam, and says how large its bubbles are.
import random { Rng }
import ./foam { Air, Foam, air_per_cell }
import ./grid { Grid, Spot }

// A bubble with less air than this would be all wall, and hard to see or to aim at.
pub const least_air: Air = 24 * air_per_cell

// The air that fills the tray.
pub fn capacity(cells: Grid) -> Int { cells.width * cells.height * air_per_cell }

// A tray holds as many bubbles as leave half of its air free to be moved between them.
pub fn max_bubbles(width: Size, height: Size) -> Int {
  width * height * air_per_cell / (2 * least_air)
}

// A larger tray gets both more bubbles and larger ones.
fn batch_size(cells: Grid) -> Int {
  wanted = (cells.width * cells.height).isqrt() * 2 / 5
  max(1, min(wanted, max_bubbles(cells.width, cells.height)))
}

// The air of an average bubble in a fresh batch.
pub fn usual_air(cells: Grid) -> Int { capacity(cells) / batch_size(cells) }

// Returns a tray of specks, which hold enough air between them to fill it.
pub fn pour(width: Size, height: Size, edit rng: Rng) -> Foam {
  require max_bubbles(width, height) >= 1

  var soap = Foam.new(width, height), planted = List<Spot>()

  // The product makes many small bubbles and a few large ones.
  weights = List.filled_by(batch_size(soap.cells), _ => 10 + rng.below(9) * rng.below(9))
  var spare_air = capacity(soap.cells) - weights.size * least_air
  for id, weight in weights {
    spot = roomy_spot(soap.cells, planted, edit rng)
    part = spare_air * weight / weights[id..].sum()
    soap.plant(id, least_air + part, spot)
    spare_air -= part
    planted.push(spot)
  }

  soap
}

// Of a few empty cells, returns the one that's farthest from the bubbles so far.
fn roomy_spot(cells: Grid, planted: [Spot], edit rng: Rng) -> Spot {
  var choices = List<Spot>()
  while choices.size < 8 {
    spot = Spot { x: rng.below(cells.width), y: rng.below(cells.height) }
    if cells.owner(spot) is none { choices.push(spot) }
  }

  choices.max_by(spot => planted.map(other => spot.distance_squared(other)).min() else 0)
    else panic("there are choices")
}
