// Why each change that the foam makes to its grid leaves every bubble in one piece.
part of pieces

proof fn losing_a_cell(before: Grid, after: Grid, spot: Spot, id: Id) {
  require differ_only_at(before, after, spot), after.owner(spot) != id
  require is_one_piece(before, id), has_bypass(before, id, spot)
  claim is_one_piece(after, id) and is_present(after, id)

  prove every hub: Spot, pen: SpecSet<Spot> {
    if is_bypass(before, id, spot, hub) and fence_misses(after, id, pen) {
      is_on_one_side(after, id, pen)
    }
  } by {
    // Move the fence so that the lost cell is on the hub's side. Then it misses the old bubble.
    moved = if pen.has(hub) { pen.with_key(spot) } else { pen.without(spot) }
    prove fence_misses(before, id, moved)
  }
}

pub proof fn keeping_its_cells(before: Grid, after: Grid, id: Id) {
  require every spot: Spot { (after.owner(spot) == id) == (before.owner(spot) == id) }
  require is_one_piece(before, id)
  claim is_one_piece(after, id)
}

pub proof fn merging(before: Grid, after: Grid, kept: Id, popped: Id, near: Spot, far: Spot) {
  require every spot: Spot {
    (after.owner(spot) == kept) == (before.owner(spot) == kept or before.owner(spot) == popped)
  }

  require is_one_piece(before, kept), is_one_piece(before, popped)
  require are_side_by_side(near, far), before.owner(near) == kept, before.owner(far) == popped
  claim is_one_piece(after, kept)

  prove every pen: SpecSet<Spot> {
    if fence_misses(after, kept, pen) { is_on_one_side(after, kept, pen) }
  } by {
    // A fence that misses the merged bubble misses both halves.
    prove fence_misses(before, kept, pen) and fence_misses(before, popped, pen)

    // The popped wall ties them together.
    prove pen.has(near) == pen.has(far)
  }
}

pub proof fn handing_over(before: Grid, after: Grid, spot: Spot, gainer: Id) {
  require differ_only_at(before, after, spot),
    after.owner(spot) == gainer,
    before.owner(spot) != gainer
  require all_in_one_piece(before)
  require if before.owner(spot) is some(loser) { has_bypass(before, loser, spot) }
  require not is_present(before, gainer) or any near: Spot {
    are_side_by_side(spot, near) and before.owner(near) == gainer
  }

  claim all_in_one_piece(after)
  claim every id: Id {
    is_present(after, id) == (id == gainer or is_present(before, id))
  }

  prove every id: Id {
    is_one_piece(after, id) and is_present(after, id) == (id == gainer or is_present(before, id))
  } by {
    // Only the loser needs an argument. A fence that misses the others now missed them before.
    if before.owner(spot) == id { losing_a_cell(before, after, spot, id) }
  }
}
