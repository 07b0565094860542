// Builds grids and foams from pictures, and measures them. The measures are slow and obvious, and
// don't call the code that they judge.
import ./foam { Foam, air_per_cell }
import ./grid { Direction, Grid, Id, Spot }
import ./tints { Tints }

// Reads a picture in which a digit is that bubble's cell, and a dot is an empty one.
pub fn grid_of(picture: [Str]) -> Grid {
  var cells = Grid.new(picture[0].size, picture.size)
  for y, row in picture {
    for x, byte in row.bytes {
      if byte != '.' { cells.set(Spot { x, y }, Int(byte) - Int('0')) }
    }
  }

  cells
}

// Counts a bubble's pieces by flooding each. Cells that meet only at a corner aren't joined.
pub fn count_pieces(cells: Grid, id: Id) -> Int {
  var seen = Set<Spot>(), pieces = 0
  for first in cells.spots() {
    if cells.owner(first) != id or seen.has(first) { continue }
    pieces += 1
    var waiting: List<Spot> = [first]
    while waiting.pop() is some(spot) {
      if cells.owner(spot) != id or seen.has(spot) { continue }
      seen.add(spot)
      waiting.extend([spot.moved(1, 0), spot.moved(-1, 0), spot.moved(0, 1), spot.moved(0, -1)])
    }
  }

  pieces
}

// Grows the foam in a picture. Each bubble has just enough air for its cells.
pub fn foam_of(picture: [Str]) -> Foam {
  wanted = grid_of(picture)
  var soap = Foam.new(wanted.width, wanted.height)
  for _ in wanted.spots() {
    for spot in wanted.spots() {
      id = wanted.owner(spot) else continue
      if not soap.bubbles.has(id) { soap.plant(id, area_of(wanted, id) * air_per_cell, spot) }
      for side in Direction.all {
        if soap.cells.owner(spot.step(side)) == id { _ = soap.shift_wall(spot, side) }
      }
    }

    if soap.cells == wanted { return soap }
  }

  panic("a bubble in the picture is in pieces")
}

pub fn spots_of(cells: Grid, id: Id) -> List<Spot> {
  cells.spots().filter(spot => cells.owner(spot) == id)
}

pub fn area_of(cells: Grid, id: Id) -> Int { spots_of(cells, id).size }

pub fn largest_bubble(soap: Foam) -> Id {
  soap.bubbles.keys().max_by(id => soap.bubble(id).area) else panic("there are no bubbles")
}

// Returns a bubble's air in cells' worth, to the nearest cell.
pub fn air_of(soap: Foam, id: Id) -> Int { (soap.bubble(id).air + air_per_cell / 2) / air_per_cell }

// Returns the bubbles that have less air than before, or have ended.
pub fn losers(before: Foam, after: Foam) -> List<Id> {
  before.bubbles.keys().filter(id => (after.bubbles.get(id)?.air else 0) < before.bubble(id).air)
}

// Returns whether each bubble is in one piece, with the right area, and there are no stray cells.
pub fn is_sound(soap: Foam) -> Bool {
  cells = soap.cells
  soap.bubbles.all(
    (id, bubble) => count_pieces(cells, id) == 1 and bubble.area == area_of(cells, id)
  ) and cells.spots().filter_map(spot => cells.owner(spot)).all(id => soap.bubbles.has(id))
}

// Counts the bubbles that have no block of 3 by 3 cells, and so are too small or thin to read.
pub fn count_specks(soap: Foam) -> Int {
  var readable = Set<Id>()
  for spot in soap.cells.spots() {
    id = soap.cells.owner(spot) else continue
    if not readable.has(id) and has_block_at(soap.cells, id, spot) { readable.add(id) }
  }

  soap.bubbles.size - readable.size
}

fn has_block_at(cells: Grid, id: Id, corner: Spot) -> Bool {
  [0, 1, 2].all(dy => [0, 1, 2].all(dx => cells.owner(corner.moved(dx, dy)) == id))
}

// Counts the sides of cells that have a wall on them.
pub fn wall_length(cells: Grid) -> Int {
  cells.spots().sum(spot => [Direction.right, :down].count(side => cells.has_wall(spot, side)))
}

// Counts the times that a cell changes hands, from each still of a film to the next.
pub fn count_moves(stills: [Grid]) -> Int {
  var moves = 0
  for at in 1..stills.size {
    (before, after) = (stills[at - 1], stills[at])
    moves += before.spots().count(spot => before.owner(spot) != after.owner(spot))
  }

  moves
}

// On average, less than a tenth of the wall moves from one still to the next, or the given part.
pub fn expect_only_trembling(stills: [Grid], one_in: Int = 10) {
  steps = stills.size - 1
  expect count_moves(stills) < steps * wall_length(stills[steps]) / one_in
}

pub fn touching_bubbles_differ(cells: Grid, tints: Tints) -> Bool {
  for spot in cells.spots() {
    id = cells.owner(spot) else continue
    for dy in -1..=1 {
      for dx in -1..=1 {
        other = cells.owner(spot.moved(dx, dy)) else continue
        if other != id and tints[other] == tints[id] { return false }
      }
    }
  }

  true
}
