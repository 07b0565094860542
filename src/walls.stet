// Finds the wall that a pop breaks, which is the bubble's nearest to the straw.
import ./grid { Direction, Grid, Id, Spot }

spec fn is_wall_of(cells: Grid, id: Id, spot: Spot, side: Direction) -> Bool {
  cells.owner(spot) == id and cells.owner(spot.step(side)) is some(other) and other != id
}

pub spec fn has_a_wall(cells: Grid, id: Id) -> Bool {
  any spot: Spot, side: Direction { is_wall_of(cells, id, spot, side) }
}

// Whether this is one of the bubble's walls, and none has a cell beyond it that's nearer the straw.
pub spec fn is_nearest_wall(cells: Grid, id: Id, straw: Spot, spot: Spot, side: Direction) -> Bool {
  is_wall_of(cells, id, spot, side) and every other: Spot, other_side: Direction {
    if is_wall_of(cells, id, other, other_side) {
      reach(straw, spot, side) <= reach(straw, other, other_side)
    }
  }
}

// The square of the distance from the straw to the cell beyond a wall.
spec fn reach(straw: Spot, spot: Spot, side: Direction) -> Int {
  (dx, dy) = (spot.x + side.dx - straw.x, spot.y + side.dy - straw.y)
  dx * dx + dy * dy
}

// Of the walls that this bubble shares with others, returns the cell and the side that are nearest
// to the straw.
pub fn nearest_wall(cells: Grid, id: Id, straw: Spot) -> (Spot, Direction)? {
  claim (result is not none) == has_a_wall(cells, id)
  claim if result is some((spot, side)) { is_nearest_wall(cells, id, straw, spot, side) }

  walls = walls_of(cells, id)
  prove every spot: Spot, side: Direction {
    if is_wall_of(cells, id, spot, side) { walls.has((spot, side)) }
  }

  walls.min_by(((spot, side)) => distance_to_wall(straw, spot, side))
}

fn distance_to_wall(straw: Spot, spot: Spot, side: Direction) -> Int {
  claim result == reach(straw, spot, side)

  spot.step(side).distance_squared(straw)
}

fn walls_of(cells: Grid, id: Id) -> List<(Spot, Direction)> {
  claim every spot: Spot, side: Direction {
    result.has((spot, side)) == is_wall_of(cells, id, spot, side)
  }

  cells.spots()
    .filter(spot => cells.owner(spot) == id)
    .flat_map(
      spot => Direction.all.filter(side => cells.has_wall(spot, side)).map(side => (spot, side))
    )
}
