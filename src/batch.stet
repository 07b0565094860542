// Pours a fresh batch of foam, and says how large its bubbles are.
import random { Rng }
import ./foam { Foam, air_per_cell, total_air }
import ./grid { Grid, Spot }
import ./tray { all_have_enough, capacity, is_full, least_air, max_bubbles, portion }

// A larger tray gets both more bubbles and larger ones.
fn batch_size(cells: Grid) -> Int {
  wanted = (cells.width * cells.height).isqrt() * 2 / 5
  max(1, min(wanted, max_bubbles(cells.width, cells.height)))
}

// The air of an average bubble in a fresh batch.
pub fn usual_air(cells: Grid) -> Int {
  claim if cells.width * cells.height >= 48 { result >= 48 * air_per_cell }

  capacity(cells) / batch_size(cells)
}

// Returns a tray of one-cell bubbles, which hold enough air between them to fill it.
pub fn pour(width: Size, height: Size, edit rng: Rng) -> Foam {
  require max_bubbles(width, height) >= 1
  claim is_full(result) and 1 <= result.bubbles.size <= max_bubbles(width, height)
  claim result.cells.width == width and result.cells.height == height

  var soap = Foam.new(width, height), planted = List<Spot>()

  // The product makes many small bubbles and a few large ones.
  weights = List.filled_by(batch_size(soap.cells), _ => 10 + rng.below(9) * rng.below(9))
  prove every weight in weights { weight >= 10 }
  var spare_air = capacity(soap.cells) - weights.size * least_air
  for id, weight in weights {
    invariant soap.bubbles.size == id and all_have_enough(soap.bubbles)
    invariant total_air(soap.bubbles) + spare_air + (weights.size - id) * least_air
      == capacity(soap.cells)
    invariant spare_air >= 0 and (spare_air == 0 or id < weights.size)

    spot = roomy_spot(soap.cells, planted, edit rng)
    part = portion(spare_air, weight, weights[id..].sum())
    soap.plant(id, least_air + part, spot)
    spare_air -= part
    planted.push(spot)
  }

  soap
}

// Of a few empty cells, returns the one that's farthest from the bubbles so far.
fn roomy_spot(cells: Grid, planted: [Spot], edit rng: Rng) -> Spot {
  var choices = List<Spot>()
  while choices.size < 8 {
    spot = Spot { x: rng.below(cells.width), y: rng.below(cells.height) }
    if cells.owner(spot) is none { choices.push(spot) }
  }

  choices.max_by(spot => planted.map(other => spot.distance_squared(other)).min() else 0)
    else panic("there are choices")
}
