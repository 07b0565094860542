// What the tests share. These are slow and obvious, and don't call the code that they judge.
import ./grid { Grid, Id, Spot }

// Reads a picture in which a digit is that bubble's cell, and a dot is an empty one.
pub fn grid_of(picture: [Str]) -> Grid {
  var cells = Grid.new(picture[0].size, picture.size)
  for y, row in picture {
    for x, byte in row.bytes {
      if byte != '.' { cells.set(Spot { x, y }, Int(byte) - Int('0')) }
    }
  }

  cells
}

// Counts a bubble's pieces by flooding each. Cells that meet only at a corner aren't joined.
pub fn count_pieces(cells: Grid, id: Id) -> Int {
  var seen = Set<Spot>(), pieces = 0
  for first in cells.spots() {
    if cells.owner(first) != id or seen.has(first) { continue }
    pieces += 1
    var waiting: List<Spot> = [first]
    while waiting.pop() is some(spot) {
      if cells.owner(spot) != id or seen.has(spot) { continue }
      seen.add(spot)
      waiting.extend([spot.moved(1, 0), spot.moved(-1, 0), spot.moved(0, 1), spot.moved(0, -1)])
    }
  }

  pieces
}
