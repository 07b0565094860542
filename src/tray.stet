// The tray's rules for air: how much it holds, the least that a bubble has, and how it's shared.
import ./foam { Air, Bubble, Foam, air_per_cell, total_air }
import ./grid { Grid, Id }

// A bubble with less air than this would be all wall, and hard to see or to aim at.
pub const least_air: Air = 24 * air_per_cell

// The air that fills the tray.
pub fn capacity(cells: Grid) -> Int { cells.width * cells.height * air_per_cell }

// Whether every bubble holds at least 24 cells' worth of air.
pub spec fn all_have_enough(bubbles: Map<Id, Bubble>) -> Bool {
  every id: Id {
    if bubbles.get(id) is some(bubble) { bubble.air >= 24 * air_per_cell }
  }
}

// Whether the air exactly fills the tray, and every bubble has enough.
pub spec fn is_full(soap: Foam) -> Bool {
  total_air(soap.bubbles) == soap.cells.width * soap.cells.height * air_per_cell
    and all_have_enough(soap.bubbles)
}

// A tray holds as many bubbles as leave half of its air free to be moved between them.
pub fn max_bubbles(width: Size, height: Size) -> Int {
  width * height * air_per_cell / (2 * least_air)
}

// Returns the part of an amount that goes to one weight, out of all the weights that are left.
pub fn portion(amount: Int, weight: Int, weight_left: Int) -> Int {
  proved require 0 <= weight <= weight_left and weight_left > 0
  claim min(amount, 0) <= result <= max(amount, 0)
  claim if weight == weight_left { result == amount }

  // If the weights can cover a loss, this one covers its part, and the others can cover the rest.
  claim if -weight_left <= amount <= 0 {
    -result <= weight and result - amount <= weight_left - weight
  }

  amount * weight / weight_left
}
