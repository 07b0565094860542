// Moves air between bubbles. The tray always holds the same amount, so what one bubble gains
// is a share that the others give up.
part proofs/air

import ./foam { Air, Bubble, Foam, air_per_cell, total_air }
import ./grid { Id, Spot }
import ./halves { Cells }
import ./tray { all_have_enough, capacity, is_full, least_air }

// The most cells that a bubble may cover when it's emptied. A larger one would leave a hole.
const bead_cells = 32

// Whether the same bubbles are in both.
pub spec fn same_bubbles(before: Map<Id, Bubble>, after: Map<Id, Bubble>) -> Bool {
  every id: Id { after.has(id) == before.has(id) }
}

// Whether no bubble in both has more air in `smaller` than in `larger`, leaving out `fixed`.
pub spec fn at_most(smaller: Map<Id, Bubble>, larger: Map<Id, Bubble>, fixed: Id?) -> Bool {
  every id: Id {
    if id != fixed and smaller.has(id) and larger.has(id) { smaller[id].air <= larger[id].air }
  }
}

// Whether `id` has gained air, and no other bubble has.
pub spec fn is_blown(before: Map<Id, Bubble>, after: Map<Id, Bubble>, id: Id) -> Bool {
  before.get(id) is some(was)
    and after.get(id) is some(now)
    and now.air > was.air
    and at_most(after, before, id)
}

// Whether all of the bubbles but `id` have no air to spare.
pub spec fn at_their_smallest(bubbles: Map<Id, Bubble>, id: Id) -> Bool {
  every other: Id {
    if other != id and bubbles.has(other) { bubbles[other].air == least_air }
  }
}

// Whether `id` has lost air or ended, and no other bubble has lost any.
pub spec fn is_drawn(before: Map<Id, Bubble>, after: Map<Id, Bubble>, id: Id) -> Bool {
  before.get(id) is some(was)
    and (after.get(id)?.air else 0) < was.air
    and at_most(before, after, id)
}

// Whether `id` holds the least air that it can, and still covers more than 32 cells.
pub spec fn is_slack(soap: Foam, id: Id) -> Bool {
  soap.bubbles.get(id) is some(bubble)
    and bubble.air <= 24 * air_per_cell
    and soap.cells.area(id) > 32
}

// Whether `new_id` has been split off `id`, with at most half of its cells, and with the same part
// of its air, give or take a rounding.
pub spec fn is_cut(before: Foam, after: Foam, id: Id, new_id: Id) -> Bool {
  foam.is_split(before, after, id, new_id)
    and before.bubbles.get(id) is some(whole)
    and after.bubbles.get(new_id) is some(half)
    and half.area <= after.bubbles[id].area
    and -whole.area < half.air * whole.area - whole.air * half.area < whole.area
}

// Whether a cut is refused if a side's part of the air is under 24 cells' worth, and otherwise
// leaves `id` with just the larger side, or the right one on a tie. That second part is only for
// sides that are each in one piece.
pub spec fn follows_the_line(
  before: Foam,
  after: Foam,
  id: Id,
  left: Cells,
  right: Cells,
  is_done: Bool,
) -> Bool {
  whole = before.bubbles.get(id) else return false
  if whole.air * min(left.size, right.size) < 24 * air_per_cell * whole.area { return not is_done }
  if not (halves.are_joined(left) and halves.are_joined(right)) { return true }
  is_done and every spot: Spot {
    (after.cells.owner(spot) == id)
      == if left.size > right.size { left.has(spot) } else { right.has(spot) }
  }
}

// Whether the wall of `new_id` takes in the line's crossing that's nearest to this row, and parts
// no two cells that are on the same side of the line.
pub spec fn lands_at_the_straw(
  after: Foam,
  new_id: Id,
  left: Cells,
  right: Cells,
  row: Int,
) -> Bool {
  any half: Cells {
    halves.parts_at_the_straw(left, right, row, half)
      and every spot: Spot { (after.cells.owner(spot) == new_id) == half.has(spot) }
  }
}

// Adds a breath to a bubble, or as much of it as the others can make room for.
pub fn blow(edit soap: Foam, id: Id, breath: Size) {
  proved require is_full(soap)
  claim is_full(soap) and soap.bubbles.size == (old soap.bubbles).size
  claim same_bubbles(old soap.bubbles, soap.bubbles)
  claim soap.bubbles[id].air >= (old soap.bubbles)[id].air
  claim if breath > 0 and not at_their_smallest(old soap.bubbles, id) {
    is_blown(old soap.bubbles, soap.bubbles, id)
  }

  air = soap.bubble(id).air
  proof leaves_enough(soap.bubbles, id)
  soap.set_air(id, max(air, min(air + breath, most_air(soap))))
  share_the_rest(edit soap, id)
}

// Takes a breath from a bubble, or a smaller one from a small bubble. One that's already as small
// as it can be is emptied, so its walls have to have closed in. There has to be another bubble, to
// fill the tray.
pub fn draw(edit soap: Foam, id: Id, breath: Size) {
  require soap.bubbles.size > 1, not is_closing_in(soap, id)
  proved require is_full(soap)
  claim is_full(soap) and 1 <= soap.bubbles.size <= (old soap.bubbles).size
  claim if breath > 0 { is_drawn(old soap.bubbles, soap.bubbles, id) }
  claim if soap.bubbles.has(id) { identical(soap.cells, old soap.cells) }
  claim soap.bubbles.has(id) == (soap.bubbles.size == (old soap.bubbles).size)
  claim every other: Id {
    if other != id or (old soap.bubbles)[id].air > least_air {
      soap.bubbles.has(other) == (old soap.bubbles).has(other)
    }
  }

  air = soap.bubble(id).air
  proof leaves_enough(soap.bubbles, id)
  if air > least_air {
    soap.set_air(id, max(air - min(breath, air / 3), least_air))
  } else {
    soap.deflate(id)
  }

  share_the_rest(edit soap, id)
}

// Whether a bubble has no more air to give, but is still too large to be emptied.
pub fn is_closing_in(soap: Foam, id: Id) -> Bool {
  claim result == is_slack(soap, id)

  bubble = soap.bubble(id)
  bubble.air <= least_air and bubble.area > bead_cells
}

// Starts a bubble with one breath, on the free cell that's nearest to `spot`.
pub fn start(edit soap: Foam, id: Id, spot: Spot, breath: Air) {
  require not soap.bubbles.has(id), has_room(soap)
  proved require is_full(soap)
  claim is_full(soap) and soap.bubbles.size == (old soap.bubbles).size + 1
  claim every other: Id {
    soap.bubbles.has(other) == (other == id or (old soap.bubbles).has(other))
  }

  air = max(min(breath, most_air(soap) - least_air), least_air)
  soap.plant(id, air, soap.nearest_free(spot))
  share_the_rest(edit soap, id)
}

// Cuts a bubble to the left of the straw. The half with fewer cells, or the left one on a tie,
// becomes `new_id`. Returns false if a side or a half would be too small.
pub fn cut(edit soap: Foam, id: Id, new_id: Id, straw: Spot) -> Bool {
  require not soap.bubbles.has(new_id), has_room(soap)
  proved require is_full(soap)
  claim is_full(soap) and (result or identical(soap, old soap))
  claim if result { is_cut(old soap, soap, id, new_id) }
  claim if (old soap.cells).sides(id, straw.x) returns (left, right) {
    follows_the_line(old soap, soap, id, left, right, result)
      and (not result or lands_at_the_straw(soap, new_id, left, right, straw.y))
  }

  bubble = soap.bubble(id)
  (left, right) = soap.cells.sides(id, straw.x)
  if share_of(bubble, min(left.size, right.size)) < least_air { return false }

  // A side that loses a stray piece to the other may become too small.
  (left_half, right_half) = halves.find(left, right, straw.y)
  smaller = if left_half.size <= right_half.size { left_half } else { right_half }
  air = share_of(bubble, smaller.size)
  if air < least_air { return false }

  proof halves.being_a_bubble(soap.cells, id, left.union(right))
  prove halves.are_halves(soap.cells, id, left_half, right_half)
    and halves.are_halves(soap.cells, id, right_half, left_half)
  soap.split(id, new_id, smaller, air)
  true
}

// The air that goes with this many of a bubble's cells, rounded down.
fn share_of(bubble: Bubble, cells: Int) -> Int {
  require cells >= 0, bubble.area > 0
  claim 0 <= bubble.air * cells - result * bubble.area < bubble.area
  claim (result >= least_air) == (bubble.air * cells >= least_air * bubble.area)
  claim if 2 * cells <= bubble.area { 2 * result <= bubble.air }

  bubble.air * cells / bubble.area
}

pub fn has_room(soap: Foam) -> Bool {
  claim result == (48 * (soap.bubbles.size + 1) <= soap.cells.width * soap.cells.height)

  soap.bubbles.size < tray.max_bubbles(soap.cells.width, soap.cells.height)
}

// Whether any other bubble has air that it could give up to this one.
pub fn others_can_spare(soap: Foam, id: Id) -> Bool {
  claim result == not at_their_smallest(soap.bubbles, id)

  soap.bubbles.any((other, bubble) => other != id and bubble.air != least_air)
}

// The most that one bubble can hold, with all of the others as small as they can be.
fn most_air(soap: Foam) -> Int { capacity(soap.cells) - (soap.bubbles.size - 1) * least_air }

// Whether the tray has room for the fixed bubble with the others at their smallest, and there's
// another to take up what's missing.
spec fn can_be_filled(soap: Foam, fixed: Id?) -> Bool {
  room = soap.cells.width * soap.cells.height * air_per_cell
  if fixed is some(id) and soap.bubbles.get(id) is some(bubble) {
    bubble.air + (soap.bubbles.size - 1) * least_air <= room
      and (soap.bubbles.size > 1 or bubble.air == room)
  } else {
    soap.bubbles.size >= 1 and soap.bubbles.size * least_air <= room
  }
}

// Whether no bubble has lost air unless there was too much, or gained unless there was too little.
spec fn all_move_one_way(before: Map<Id, Bubble>, after: Map<Id, Bubble>, room: Int) -> Bool {
  (total_air(before) > room or at_most(before, after, none))
    and (total_air(before) < room or at_most(after, before, none))
}

// Adjusts the air of every bubble but `fixed`, so that the tray is full. They gain in proportion to
// their air, and lose in proportion to what they can spare.
pub fn share_the_rest(edit soap: Foam, fixed: Id?) {
  proved require all_have_enough(soap.bubbles) and can_be_filled(soap, fixed)
  claim is_full(soap) and soap.bubbles.size == (old soap.bubbles).size
  claim same_bubbles(old soap.bubbles, soap.bubbles)
  claim all_move_one_way(old soap.bubbles, soap.bubbles, capacity(soap.cells))
  claim if fixed is some(kept) {
    soap.bubbles.get(kept)?.air == (old soap.bubbles).get(kept)?.air
  }

  var missing = capacity(soap.cells) - soap.bubbles.values().sum(bubble => bubble.air)
  reserved = if missing < 0 { least_air } else { 0 }
  others = soap.bubbles.keys().filter(id => id != fixed)
  var weight_left = others.sum(id => soap.bubble(id).air - reserved)
  spec before = soap.bubbles
  proof weights_can_cover(soap, fixed, missing, reserved)
  prove every i in 0..others.size, j in 0..i { others[i] != others[j] }
  prove weight_left == others.sum(id => weight(before, id, reserved))
  for at, id in others {
    invariant all_have_enough(soap.bubbles) and soap.bubbles.size == before.size
    invariant total_air(soap.bubbles) + missing == capacity(soap.cells)
    invariant every i in at..others.size {
      soap.bubbles.get(others[i])?.air == before.get(others[i])?.air
    }

    invariant weight_left == others[at..].sum(other => weight(before, other, reserved))
    invariant can_cover(weight_left, missing, reserved)
    invariant all_move_one_way(before, soap.bubbles, capacity(soap.cells))
    invariant missing == 0 or total_air(before) != capacity(soap.cells)
    invariant same_bubbles(old soap.bubbles, soap.bubbles)
    invariant if fixed is some(kept) {
      soap.bubbles.get(kept)?.air == (old soap.bubbles).get(kept)?.air
    }

    if missing == 0 { return }

    // Each takes its part of what's still missing, so that nothing is lost to rounding.
    air = soap.bubble(id).air
    part = tray.portion(missing, air - reserved, weight_left)
    soap.set_air(id, air + part)
    missing -= part
    weight_left -= air - reserved
  }
}
