// Parts a bubble's cells along an upright line, into two halves that are each in one piece.
part proofs/halves

import ./grid { Direction, Grid, Id, Spot }
import ./pieces { are_side_by_side }

pub type Cells = Set<Spot>

// Whether a fence around `pen` never runs between two of these cells.
pub spec fn fence_misses(cells: Cells, pen: SpecSet<Spot>) -> Bool {
  every a: Spot, b: Spot {
    if are_side_by_side(a, b) and cells.has(a) and cells.has(b) { pen.has(a) == pen.has(b) }
  }
}

pub spec fn is_on_one_side(cells: Cells, pen: SpecSet<Spot>) -> Bool {
  every a: Spot, b: Spot {
    if cells.has(a) and cells.has(b) { pen.has(a) == pen.has(b) }
  }
}

// Cells are joined if no fence can part them without running between two of them.
//
// This is `pieces.is_one_piece` for a loose set of cells. A cut needs that, since its sides and
// halves aren't bubbles of any grid until it's done. `being_a_bubble` proves that the two agree,
// which takes a cut's proof from the old bubble to its halves, and from those to the new bubbles.
pub spec fn are_joined(cells: Cells) -> Bool {
  every pen: SpecSet<Spot> {
    if fence_misses(cells, pen) { is_on_one_side(cells, pen) }
  }
}

// Whether two sets share a bubble's cells between them, and each has some and is joined.
pub spec fn are_halves(cells: Grid, id: Id, first: Cells, second: Cells) -> Bool {
  not first.is_empty()
    and not second.is_empty()
    and are_joined(first)
    and are_joined(second)
    and every spot: Spot {
      Int(first.has(spot)) + Int(second.has(spot)) == Int(cells.owner(spot) == id)
    }
}

pub spec fn is_half(cells: Grid, id: Id, half: Cells) -> Bool {
  any rest: Cells { are_halves(cells, id, half, rest) }
}

// Whether `piece` is joined, and takes in every one of `cells` that's beside it.
spec fn is_piece_of(piece: Cells, cells: Cells) -> Bool {
  are_joined(piece)
    and every a: Spot {
      if piece.has(a) { cells.has(a) }
    }
    and every a: Spot, b: Spot {
      if are_side_by_side(a, b) and piece.has(a) and cells.has(b) { piece.has(b) }
    }
}

// Whether the line runs along the left of this cell, with the bubble on both sides of it.
pub spec fn is_crossing(left: Cells, right: Cells, spot: Spot) -> Bool {
  right.has(spot) and left.has(spot.step(:left))
}

// Whether it's a crossing, and any other is farther from this row, or as far and no higher.
pub spec fn is_nearest_crossing(left: Cells, right: Cells, row: Int, spot: Spot) -> Bool {
  is_crossing(left, right, spot) and every other: Spot {
    if is_crossing(left, right, other) {
      (near, far) = (max(spot.y - row, row - spot.y), max(other.y - row, row - other.y))
      near < far or (near == far and spot.y <= other.y)
    }
  }
}

// Whether the edge of `half` runs through the nearest crossing, and never leaves the line. So it
// takes in all of that stretch of the line.
pub spec fn parts_at_the_straw(left: Cells, right: Cells, row: Int, half: Cells) -> Bool {
  any spot: Spot {
    is_nearest_crossing(left, right, row, spot) and half.has(spot) != half.has(spot.step(:left))
  }
    and every a: Spot, b: Spot {
      if are_side_by_side(a, b)
          and ((left.has(a) and left.has(b)) or (right.has(a) and right.has(b))) {
        half.has(a) == half.has(b)
      }
    }
}

// Takes a bubble's cells on each side of the line, and returns its left half and its right.
//
// Those are the sides themselves, unless the bubble is so bent or ragged that a side is in several
// pieces. The halves then part where the line crosses the bubble nearest to `row`, and each other
// piece stays with a half that it hangs on, across the line.
pub fn find(left: Cells, right: Cells, row: Int) -> (Cells, Cells) {
  proved require not left.is_empty() and not right.is_empty() and not left.has_any(right)
  claim every spot: Spot {
    Int(result.0.has(spot)) + Int(result.1.has(spot)) == Int(left.has(spot) or right.has(spot))
  }

  claim result.0.size + result.1.size == left.size + right.size
  claim not result.0.is_empty() and not result.1.is_empty()
  claim if left.union(right) returns both {
    if are_joined(both) { are_joined(result.0) and are_joined(result.1) }
  }

  claim if are_joined(left) and are_joined(right) {
    result.0.size == left.size and every spot: Spot { result.0.has(spot) == left.has(spot) }
  }

  claim parts_at_the_straw(left, right, row, result.0)
    and parts_at_the_straw(left, right, row, result.1)

  whole = left.union(right)
  crossing = nearest_crossing(left, right, row)
  core = piece_at(left, crossing.step(:left))
  right_half = piece_at(whole.difference(core), crossing)
  left_half = whole.difference(right_half)
  prove left_half.has(crossing.step(:left))
  proof being_the_only_piece(core, left)
  proof being_the_only_piece(right_half, whole.difference(core))
  proof adding_up(whole, left, right)
  proof adding_up(whole, left_half, right_half)
  prove if are_joined(left) and are_joined(right) {
    left_half.size == left.size and every spot: Spot { left_half.has(spot) == left.has(spot) }
  } by {
    being_the_same(whole.difference(core), right)
    being_the_same(left_half, left)
  }

  proof hanging_on(whole, core, whole.difference(core), right_half, left_half)
  (left_half, right_half)
}

// Of the right side's cells that are beside the left side, returns the one that's nearest to this
// row, or the upper one on a tie.
fn nearest_crossing(left: Cells, right: Cells, row: Int) -> Spot {
  claim is_nearest_crossing(left, right, row, result)

  right.keys()
      .filter(spot => left.has(spot.step(:left)))
      .min_by(spot => ((spot.y - row).abs(), spot.y))
    else panic("a bubble is in one piece, so its sides meet")
}

// Floods a piece from one of its cells. Cells that meet only at a corner aren't joined.
fn piece_at(cells: Cells, first: Spot) -> Cells {
  proved require cells.has(first)
  claim is_piece_of(result, cells) and result.has(first)

  var piece = Set.of([first]), edge: List<Spot> = [first]
  while edge.pop() is some(spot) {
    invariant is_flooding(cells, piece, edge, none) and piece.has(first)

    for at, side in Direction.all {
      invariant is_flooding(cells, piece, edge, spot) and piece.has(first) and piece.has(spot)
      invariant every done in Direction.all[..at] {
        if cells.has(spot.step(done)) { piece.has(spot.step(done)) }
      }

      next = spot.step(side)
      if cells.has(next) and not piece.has(next) {
        spec before = piece
        piece.add(next)
        proof growing(before, piece, spot, next)
        edge.push(next)
      }
    }
  }

  piece
}
