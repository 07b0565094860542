// What it means for a bubble to be in one piece, and whether it can lose a cell and stay so.
//
// Here a bubble is the cells of a grid that have its id, since that's what the physics changes, one
// cell at a time. halves.stet says the same of a loose set of cells, as `are_joined`. The lemma
// `halves.being_a_bubble` proves that the two agree.
part proofs/pieces

import ./grid { Direction, Grid, Id, Spot }

// Cells that meet only at a corner don't count as side by side.
pub spec fn are_side_by_side(a: Spot, b: Spot) -> Bool {
  (a.x == b.x and (a.y == b.y + 1 or b.y == a.y + 1))
    or (a.y == b.y and (a.x == b.x + 1 or b.x == a.x + 1))
}

// Whether a fence around `pen` never runs between two of the bubble's cells.
pub spec fn fence_misses(cells: Grid, id: Id, pen: SpecSet<Spot>) -> Bool {
  every a: Spot, b: Spot {
    if are_side_by_side(a, b) and cells.owner(a) == id and cells.owner(b) == id {
      pen.has(a) == pen.has(b)
    }
  }
}

// Whether the bubble is wholly inside the fence, or wholly outside.
pub spec fn is_on_one_side(cells: Grid, id: Id, pen: SpecSet<Spot>) -> Bool {
  every a: Spot, b: Spot {
    if cells.owner(a) == id and cells.owner(b) == id { pen.has(a) == pen.has(b) }
  }
}

// A bubble is in one piece if no fence can part its cells without running through it.
pub spec fn is_one_piece(cells: Grid, id: Id) -> Bool {
  every pen: SpecSet<Spot> {
    if fence_misses(cells, id, pen) { is_on_one_side(cells, id, pen) }
  }
}

pub spec fn all_in_one_piece(cells: Grid) -> Bool {
  every id: Id { is_one_piece(cells, id) }
}

// Whether the two grids are the same apart from one cell.
pub spec fn differ_only_at(before: Grid, after: Grid, spot: Spot) -> Bool {
  every other: Spot {
    if other != spot { after.owner(other) == before.owner(other) }
  }
}

pub spec fn is_present(cells: Grid, id: Id) -> Bool {
  any spot: Spot { cells.owner(spot) == id }
}

// Like `fence_misses`, for the bubble without one of its cells.
spec fn fence_misses_without(cells: Grid, id: Id, spot: Spot, pen: SpecSet<Spot>) -> Bool {
  every a: Spot, b: Spot {
    if are_side_by_side(a, b)
        and a != spot
        and b != spot
        and cells.owner(a) == id
        and cells.owner(b) == id {
      pen.has(a) == pen.has(b)
    }
  }
}

// Whether the bubble joins these two cells without going through `spot`.
spec fn are_joined_without(cells: Grid, id: Id, spot: Spot, a: Spot, b: Spot) -> Bool {
  every pen: SpecSet<Spot> {
    if fence_misses_without(cells, id, spot, pen) { pen.has(a) == pen.has(b) }
  }
}

// Whether `hub` is another cell of the bubble, which all of the neighbors of `spot` can reach
// without it.
spec fn is_bypass(cells: Grid, id: Id, spot: Spot, hub: Spot) -> Bool {
  hub != spot and cells.owner(hub) == id and every near: Spot {
    if are_side_by_side(spot, near) and cells.owner(near) == id {
      are_joined_without(cells, id, spot, hub, near)
    }
  }
}

pub spec fn has_bypass(cells: Grid, id: Id, spot: Spot) -> Bool {
  any hub: Spot { is_bypass(cells, id, spot, hub) }
}

// Returns whether the bubble at this cell would still be there without it, and in one piece.
//
// A walker goes along the bubble's wall as it would be without the cell, with its left hand on that
// wall. If it meets each of the cell's neighbors in the bubble, they're joined by another way. That
// takes a few steps, unless the cell is on a neck. A neck can't be refused unseen, since a bubble
// that's wrapped around a small one has to open at one to let it out.
pub fn can_spare(cells: Grid, spot: Spot) -> Bool {
  claim if result {
    cells.owner(spot) is some(id) and has_bypass(cells, id, spot)
  }

  id = cells.owner(spot) else return false
  var unmet = Direction.all.filter(side => cells.owner(spot.step(side)) == id)
  first_side = best_start(cells, spot, unmet) else return false
  start = spot.step(first_side)
  start_hand = first_side.opposite()
  var walker = start, hand = start_hand
  loop {
    invariant walker != spot and cells.owner(walker) == id
    invariant are_joined_without(cells, id, spot, start, walker)
    invariant every side: Direction {
      if cells.owner(spot.step(side)) == id and not unmet.has(side) {
        are_joined_without(cells, id, spot, start, spot.step(side))
      }
    }

    unmet.retain(side => spot.step(side) != walker)
    if unmet.is_empty() {
      prove every near: Spot {
        if are_side_by_side(spot, near) {
          near == spot.step(:up)
            or near == spot.step(:right)
            or near == spot.step(:down)
            or near == spot.step(:left)
        }
      }

      prove is_bypass(cells, id, spot, start)
      return true
    }

    next = walker.step(hand)
    if next != spot and cells.owner(next) == id {
      walker = next
      hand = hand.counterclockwise()
    } else {
      hand = hand.clockwise()
    }

    if walker == start and hand == start_hand { return false }
  }
}

// The walker passes the cell counterclockwise, so it's quickest from a side that isn't joined to
// the next one clockwise. Any side would give the same answer.
fn best_start(cells: Grid, spot: Spot, sides: [Direction]) -> Direction? {
  claim if result is some(side) { sides.has(side) }

  for side in sides {
    corner = spot.step(side).step(side.clockwise())
    if not sides.has(side.clockwise()) or cells.owner(corner) != cells.owner(spot) { return side }
  }

  sides.first()
}
