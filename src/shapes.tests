// Measures the shapes of bubbles, without the measures that the physics uses.
import math { pi }
import ./foam { Foam }
import ./grid { Direction, Grid, Id, Spot }
import ./helpers { grid_of, spots_of }

// Returns the length of a bubble's outline, over that of a circle of its area. That's about 1.05
// for a hexagon, and 1.25 for a bar that's three times as long as it's wide.
//
// The length is Crofton's estimate, from how often rows, columns and diagonals leave the bubble.
pub fn outline_ratio(cells: Grid, id: Id) -> F64 {
  spots = spots_of(cells, id)
  straight = count_exits(cells, spots, 1, 0) + count_exits(cells, spots, 0, 1)
  slanted = count_exits(cells, spots, 1, 1) + count_exits(cells, spots, 1, -1)
  outline = pi / 4.0 * (F64(straight) + F64(slanted) / 2.0.sqrt())
  outline / (4.0 * pi * F64(spots.size)).sqrt()
}

fn count_exits(cells: Grid, spots: [Spot], dx: Int, dy: Int) -> Int {
  spots.count(spot => cells.owner(spot.moved(dx, dy)) != cells.owner(spot))
}

// Returns how much of the box around it a bubble fills. That's 0.79 for a circle, and 1 for a
// square, whose outline is hardly longer.
pub fn boxiness(cells: Grid, id: Id) -> F64 {
  spots = spots_of(cells, id)
  (columns, rows) = (Set.of(spots.map(spot => spot.x)), Set.of(spots.map(spot => spot.y)))
  F64(spots.size) / F64(columns.size * rows.size)
}

// Returns how many times as long as it's wide a bubble is, by the slimmest box around it.
fn slimness(cells: Grid, id: Id) -> F64 {
  spots = spots_of(cells, id)
  var slimmest = 1.0
  for degrees in 0..180 by 15 {
    slimmest = max(slimmest, extent(spots, degrees) / extent(spots, degrees + 90))
  }

  slimmest
}

fn extent(spots: [Spot], degrees: Int) -> F64 {
  angle = F64(degrees).to_radians()
  places =
    spots.map(spot => F64(spot.x) * angle.cos() + F64(spot.y) * angle.sin()).sorted_by(x => x)
  places[places.size - 1] - places[0] + 1.0
}

// Counts the bubbles that are more than three times as long as they're wide.
pub fn count_bars(soap: Foam) -> Int {
  soap.bubbles.keys().count(id => slimness(soap.cells, id) > 3.0)
}

expect slimness(grid_of(["1111111", "1111111"]), 1) > 3.0
expect slimness(grid_of(["11111", "11111"]), 1) < 3.0
expect slimness(grid_of(["11...", ".11..", "..11.", "...11"]), 1) > 3.0

// Averages a measure over the tray, so that large bubbles count for more.
pub fn average(soap: Foam, measure: fn(Grid, Id) -> F64) -> F64 {
  var sum = 0.0, cells = 0
  for id, bubble in soap.bubbles {
    sum += F64(bubble.area) * measure(soap.cells, id)
    cells += bubble.area
  }

  sum / F64(cells)
}

// Returns the bubbles that look like two or more. A cell beside a wall is painted as wall, so these
// are the ones whose other cells fall into several parts, of at least four cells each.
pub fn looking_split(cells: Grid) -> List<Id> {
  var seen = List.filled(cells.height, List.filled(cells.width, false)), parts = Map<Id, Int>()
  for first in cells.spots() {
    if seen[first.y][first.x] { continue }
    id = cells.owner(first) else continue
    var waiting: List<Spot> = [first], size = 0
    while waiting.pop() is some(spot) {
      if cells.owner(spot) != id or seen[spot.y][spot.x] { continue }
      if Direction.all.any(side => cells.owner(spot.step(side)) != id) { continue }
      seen[spot.y][spot.x] = true
      size += 1
      for dy in -1..=1 {
        for dx in -1..=1 { waiting.push(spot.moved(dx, dy)) }
      }
    }

    if size >= 4 { parts.increment(id) }
  }

  parts.keys().filter(id => parts[id] > 1)
}

expect looking_split(grid_of(["11112221111", "11111111111", "11111111111", "11113331111"])) == [1]
expect looking_split(grid_of(["11111111111", "11111111111", "11111111111", "11113331111"])) == []

pub fn middle_of(cells: Grid, id: Id) -> Spot {
  spots = spots_of(cells, id)
  Spot { x: spots.sum(spot => spot.x) / spots.size, y: spots.sum(spot => spot.y) / spots.size }
}

// Returns whether some cell can't be reached from the tray's edge without crossing this bubble.
pub fn traps_another(cells: Grid, id: Id) -> Bool {
  var reached = Set<Spot>()
  var waiting =
    cells.spots().filter(spot => Direction.all.any(side => not cells.has(spot.step(side))))
  while waiting.pop() is some(spot) {
    if not cells.has(spot) or cells.owner(spot) == id or reached.has(spot) { continue }
    reached.add(spot)
    for side in Direction.all { waiting.push(spot.step(side)) }
  }

  reached.size + spots_of(cells, id).size < cells.width * cells.height
}

expect traps_another(grid_of(["1113", "1213", "1113"]), 1)
expect not traps_another(grid_of(["1113", "1223", "1113"]), 1)
