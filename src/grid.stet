// A rectangle of square cells, each of which belongs to a bubble or is empty.

// Names a bubble.
pub type Id = Int

pub table Direction | dx: Int | dy: Int {
  up                | 0       | -1
  right             | 1       | 0
  down              | 0       | 1
  left              | -1      | 0
}

pub table Direction.clockwise(self) -> Direction {
  :up    => :right
  :right => :down
  :down  => :left
  :left  => :up
}

pub fn Direction.opposite(self) -> Direction { @clockwise().clockwise() }

pub fn Direction.counterclockwise(self) -> Direction { @opposite().clockwise() }

// A cell's position, where (0, 0) is the top left. It may be outside the grid.
pub data Spot { x: Int, y: Int }

pub fn Spot.moved(self, dx: Int, dy: Int) -> Spot { Spot { x: @x + dx, y: @y + dy } }

pub fn Spot.step(self, direction: Direction) -> Spot { @moved(direction.dx, direction.dy) }

pub fn Spot.distance_squared(self, other: Spot) -> Int {
  (@x - other.x).pow(2) + (@y - other.y).pow(2)
}

// The 20 cells in a small disk around a cell. Walls are measured over these, so that one costs
// about the same at any slope. Measured by a cell's four sides, bubbles would rest as rectangles.
pub const nearby: List<(Int, Int)> = disk()

fn disk() -> List<(Int, Int)> {
  var offsets = List<(Int, Int)>()
  for dy in -2..=2 {
    for dx in -2..=2 {
      if 1 <= dx * dx + dy * dy <= 5 { offsets.push((dx, dy)) }
    }
  }

  offsets
}

pub type Grid { pub readonly width: Size, pub readonly height: Size, rows: List<List<Id?>> }
  where rows.size == height and rows.all(row => row.size == width)

// How many cells a bubble has.
pub spec fn Grid.area(self, id: Id) -> Int { @rows.sum(row => row.count(owner => owner == id)) }

pub fn Grid.new(width: Size, height: Size) -> Grid {
  claim result.width == width and result.height == height
  claim every spot: Spot { result.owner(spot) is none }
  claim every id: Id { result.area(id) == 0 }

  Grid { width, height, rows: List.filled(height, List<Id?>.filled(width, none)) }
}

pub fn Grid.has(self, spot: Spot) -> Bool { 0 <= spot.x < @width and 0 <= spot.y < @height }

// Returns none for an empty cell, and outside the grid.
pub fn Grid.owner(self, spot: Spot) -> Id? {
  if @has(spot) { @rows[spot.y][spot.x] } else { none }
}

// Returns whether this side of the cell is between two bubbles.
pub fn Grid.has_wall(self, spot: Spot, side: Direction) -> Bool {
  @owner(spot) is some(near) and @owner(spot.step(side)) is some(far) and near != far
}

// Returns whether a bubble's cell is beside another bubble or a gap. The grid's edges don't count.
pub fn Grid.is_on_outline(self, spot: Spot) -> Bool {
  Direction.all.any(side => @has(spot.step(side)) and @owner(spot.step(side)) != @owner(spot))
}

// Lists every cell, row by row.
pub fn Grid.spots(self) -> List<Spot> {
  claim every spot: Spot { result.has(spot) == @has(spot) }

  var spots = List<Spot>()
  for y in 0..@height {
    for x in 0..@width {
      invariant every spot: Spot {
        spots.has(spot) == (@has(spot) and (spot.y < y or (spot.y == y and spot.x < x)))
      }

      spots.push(Spot { x, y })
    }
  }

  spots
}

// Lists each bubble's cells, row by row.
pub fn Grid.spots_by_owner(self) -> Map<Id, List<Spot>> {
  var spots = Map<Id, List<Spot>>()
  for spot in @spots() {
    if @owner(spot) is some(id) { spots.get_or_insert(id, []).push(spot) }
  }

  spots
}

// Returns a bubble's cells to the left of a column, and the rest of them.
pub fn Grid.sides(self, id: Id, column: Int) -> (Set<Spot>, Set<Spot>) {
  claim every spot: Spot {
    result.0.has(spot) == (@owner(spot) == id and spot.x < column)
      and result.1.has(spot) == (@owner(spot) == id and spot.x >= column)
  }

  claim result.0.size + result.1.size == @area(id)

  var left = Set<Spot>(), right = Set<Spot>()
  for y, row in @rows {
    spec above = left.size + right.size
    for x, owner in row {
      invariant every spot: Spot {
        is_found = @owner(spot) == id and (spot.y < y or (spot.y == y and spot.x < x))
        left.has(spot) == (is_found and spot.x < column)
          and right.has(spot) == (is_found and spot.x >= column)
      }

      invariant left.size + right.size == above + row[..x].count(other => other == id)

      if owner != id { continue }
      if x < column { left.add(Spot { x, y }) } else { right.add(Spot { x, y }) }
    }
  }

  (left, right)
}

// A rectangle of cells.
pub data Patch { left: Int, top: Int, width: Int, height: Int }

// Returns a patch of about this many cells around a spot, or the whole grid if that has fewer. At
// an edge it's moved inward, and in a narrow grid it's made longer, so that it keeps its area.
pub fn Grid.patch_around(self, middle: Spot, area: Int) -> Patch {
  require area > 0, @width > 0, @height > 0

  width = min(max(area.isqrt(), area / @height), @width)
  height = min(area / width, @height)
  Patch {
    left: (middle.x - width / 2).clamp(0, @width - width),
    top: (middle.y - height / 2).clamp(0, @height - height),
    width,
    height,
  }
}

pub fn Grid.set(edit self, spot: Spot, owner: Id?) {
  require @has(spot)
  claim @width == old @width and @height == old @height
  claim @owner(spot) == owner
  claim every other: Spot {
    if other != spot { @owner(other) == (old self).owner(other) }
  }

  claim every id: Id {
    @area(id) == (old self).area(id) + Int(owner == id) - Int((old self).owner(spot) == id)
  }

  @rows[spot.y][spot.x] = owner
}

// Gives some of a bubble's cells to another.
pub fn Grid.give(edit self, spots: Set<Spot>, id: Id, heir: Id) {
  proved require every spot in spots { @owner(spot) == id }
  claim @width == old @width and @height == old @height
  claim every spot: Spot {
    @owner(spot) == if spots.has(spot) { some(heir) } else { (old self).owner(spot) }
  }

  claim every other: Id {
    @area(other)
      == (old self).area(other)
        + (if other == heir { spots.size } else { 0 })
        - (if other == id { spots.size } else { 0 })
  }

  for spot in spots {
    invariant @width == old @width and @height == old @height
    invariant every cell: Spot {
      @owner(cell)
        == if spots.has(cell) and not _rest.has(cell) { some(heir) } else { (old self).owner(cell) }
    }

    invariant every other: Id {
      given = spots.size - _rest.size()
      @area(other)
        == (old self).area(other)
          + (if other == heir { given } else { 0 })
          - (if other == id { given } else { 0 })
    }

    @set(spot, heir)
  }
}

// Gives all of a bubble's cells to another, or empties them.
pub fn Grid.replace(edit self, id: Id, heir: Id?) {
  claim @width == old @width and @height == old @height
  claim every spot: Spot {
    @owner(spot) == if (old self).owner(spot) == id { heir } else { (old self).owner(spot) }
  }

  claim every other: Id {
    @area(other)
      == (if other == id { 0 } else { (old self).area(other) })
        + (if heir == other { (old self).area(id) } else { 0 })
  }

  @rows = @rows.map(row => row.map(owner => if owner == id { heir } else { owner }))
}
