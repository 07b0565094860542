// Parts a bubble's cells along an upright line, into two halves that are each in one piece.
import ./grid { Direction, Spot }

pub type Cells = Set<Spot>

// Takes a bubble's cells on each side of the line, and returns its left half and its right.
//
// Those are the sides themselves, unless the bubble is so bent or ragged that a side is in several
// pieces. A stray piece then stays with the half that it hangs on, across the line.
pub fn find(left: Cells, right: Cells) -> (Cells, Cells) {
  whole = left.union(right)
  core = largest_piece(left)
  right_half = largest_piece(whole.difference(core))
  (whole.difference(right_half), right_half)
}

fn largest_piece(cells: Cells) -> Cells {
  var largest = Cells(), seen = Cells()
  for spot in cells {
    if seen.has(spot) { continue }
    piece = piece_at(cells, spot)
    seen.add_all(piece)
    if piece.size > largest.size { largest = piece }
  }

  largest
}

// Floods a piece from one of its cells. Cells that meet only at a corner aren't joined.
fn piece_at(cells: Cells, first: Spot) -> Cells {
  var piece = Set.of([first]), edge: List<Spot> = [first]
  while edge.pop() is some(spot) {
    for side in Direction.all {
      next = spot.step(side)
      if cells.has(next) and not piece.has(next) {
        piece.add(next)
        edge.push(next)
      }
    }
  }

  piece
}
