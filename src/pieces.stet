// What it means for a bubble to be in one piece, and whether it can lose a cell and stay so.
import ./grid { Direction, Grid, Id, Spot }

// Returns whether the bubble at this cell would still be there without it, and in one piece.
//
// A walker goes along the bubble's wall as it would be without the cell, with its left hand on that
// wall. If it meets each of the cell's neighbors in the bubble, they're joined by another way. That
// takes a few steps, unless the cell is on a neck. A neck can't be refused unseen, since a bubble
// that's wrapped around a small one has to open at one to let it out.
pub fn can_spare(cells: Grid, spot: Spot) -> Bool {
  id = cells.owner(spot) else return false
  var unmet = Direction.all.filter(side => cells.owner(spot.step(side)) == id)
  first_side = best_start(cells, spot, unmet) else return false
  start = spot.step(first_side)
  start_hand = first_side.clockwise().clockwise()
  var walker = start, hand = start_hand
  loop {
    unmet.retain(side => spot.step(side) != walker)
    if unmet.is_empty() { return true }

    next = walker.step(hand)
    if next != spot and cells.owner(next) == id {
      walker = next
      hand = hand.counterclockwise()
    } else {
      hand = hand.clockwise()
    }

    if walker == start and hand == start_hand { return false }
  }
}

// The walker passes the cell counterclockwise, so it's quickest from a side that isn't joined to
// the next one clockwise. Any side would give the same answer.
fn best_start(cells: Grid, spot: Spot, sides: [Direction]) -> Direction? {
  for side in sides {
    corner = spot.step(side).step(side.clockwise())
    if not sides.has(side.clockwise()) or cells.owner(corner) != cells.owner(spot) { return side }
  }

  sides.first()
}
