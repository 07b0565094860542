// Pours a fresh batch of foam, and says how large its bubbles are.
import random { Rng }
import ./foam { Air, Bubble, Foam, air_per_cell, total_air }
import ./grid { Grid, Id, Spot }

// A bubble with less air than this would be all wall, and hard to see or to aim at.
pub const least_air: Air = 24 * air_per_cell

// The air that fills the tray.
pub fn capacity(cells: Grid) -> Int { cells.width * cells.height * air_per_cell }

// Whether every bubble holds at least 24 cells' worth of air.
pub spec fn all_have_enough(bubbles: Map<Id, Bubble>) -> Bool {
  every id: Id {
    if bubbles.get(id) is some(bubble) { bubble.air >= 24 * air_per_cell }
  }
}

// Whether the air exactly fills the tray, and every bubble has enough.
pub spec fn is_full(soap: Foam) -> Bool {
  total_air(soap.bubbles) == soap.cells.width * soap.cells.height * air_per_cell
    and all_have_enough(soap.bubbles)
}

// A tray holds as many bubbles as leave half of its air free to be moved between them.
pub fn max_bubbles(width: Size, height: Size) -> Int {
  width * height * air_per_cell / (2 * least_air)
}

// A larger tray gets both more bubbles and larger ones.
fn batch_size(cells: Grid) -> Int {
  wanted = (cells.width * cells.height).isqrt() * 2 / 5
  max(1, min(wanted, max_bubbles(cells.width, cells.height)))
}

// The air of an average bubble in a fresh batch.
pub fn usual_air(cells: Grid) -> Int {
  claim if cells.width * cells.height >= 48 { result >= 48 * air_per_cell }

  capacity(cells) / batch_size(cells)
}

// Returns the part of an amount that goes to one weight, out of all the weights that are left.
pub fn portion(amount: Int, weight: Int, weight_left: Int) -> Int {
  proved require 0 <= weight <= weight_left and weight_left > 0
  claim min(amount, 0) <= result <= max(amount, 0)
  claim if weight == weight_left { result == amount }

  // If the weights can cover a loss, this one covers its part, and the others can cover the rest.
  claim if -weight_left <= amount <= 0 {
    -result <= weight and result - amount <= weight_left - weight
  }

  amount * weight / weight_left
}

// Returns a tray of one-cell bubbles, which hold enough air between them to fill it.
pub fn pour(width: Size, height: Size, edit rng: Rng) -> Foam {
  require max_bubbles(width, height) >= 1
  claim is_full(result) and 1 <= result.bubbles.size <= max_bubbles(width, height)
  claim result.cells.width == width and result.cells.height == height

  var soap = Foam.new(width, height), planted = List<Spot>()

  // The product makes many small bubbles and a few large ones.
  weights = List.filled_by(batch_size(soap.cells), _ => 10 + rng.below(9) * rng.below(9))
  prove every weight in weights { weight >= 10 }
  var spare_air = capacity(soap.cells) - weights.size * least_air
  for id, weight in weights {
    invariant soap.bubbles.size == id and all_have_enough(soap.bubbles)
    invariant total_air(soap.bubbles) + spare_air + (weights.size - id) * least_air
      == capacity(soap.cells)
    invariant spare_air >= 0 and (spare_air == 0 or id < weights.size)

    spot = roomy_spot(soap.cells, planted, edit rng)
    part = portion(spare_air, weight, weights[id..].sum())
    soap.plant(id, least_air + part, spot)
    spare_air -= part
    planted.push(spot)
  }

  soap
}

// Of a few empty cells, returns the one that's farthest from the bubbles so far.
fn roomy_spot(cells: Grid, planted: [Spot], edit rng: Rng) -> Spot {
  var choices = List<Spot>()
  while choices.size < 8 {
    spot = Spot { x: rng.below(cells.width), y: rng.below(cells.height) }
    if cells.owner(spot) is none { choices.push(spot) }
  }

  choices.max_by(spot => planted.map(other => spot.distance_squared(other)).min() else 0)
    else panic("there are choices")
}
