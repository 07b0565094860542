// Why a flood finds a whole piece, and why the cells that it leaves are still joined.
part of halves

// Whether a flood is joined, and has gone on from all of its cells but `edge` and `current`.
spec fn is_flooding(cells: Cells, piece: Cells, edge: [Spot], current: Spot?) -> Bool {
  are_joined(piece)
    and every a in edge { piece.has(a) }
    and every a: Spot {
      if piece.has(a) { cells.has(a) }
    }
    and every a: Spot, b: Spot {
      if are_side_by_side(a, b) and piece.has(a) and cells.has(b) {
        piece.has(b) or edge.has(a) or a == current
      }
    }
}

proof fn growing(before: Cells, after: Cells, near: Spot, added: Spot) {
  require are_joined(before), before.has(near), are_side_by_side(near, added)
  require every spot: Spot { after.has(spot) == (before.has(spot) or spot == added) }
  claim are_joined(after)
}

proof fn being_the_only_piece(piece: Cells, cells: Cells) {
  require is_piece_of(piece, cells), piece.is_empty() == cells.is_empty()
  claim if are_joined(cells) {
    every spot: Spot { piece.has(spot) == cells.has(spot) }
  }

  // A fence around the piece misses the cells.
  prove fence_misses(cells, SpecSet.of(piece.keys()))
}

// Without one of the pieces that hang on a core, the rest are still joined through that core.
proof fn hanging_on(whole: Cells, core: Cells, others: Cells, piece: Cells, rest: Cells) {
  require are_joined(core), not core.is_empty(), is_piece_of(piece, others)
  require every spot: Spot {
    (whole.has(spot) or not core.has(spot))
      and others.has(spot) == (whole.has(spot) and not core.has(spot))
      and rest.has(spot) == (whole.has(spot) and not piece.has(spot))
  }

  claim if are_joined(whole) { are_joined(rest) }

  spec hub = core.keys()[0]
  spec around = SpecSet.of(piece.keys())
  prove every pen: SpecSet<Spot> {
    if are_joined(whole) and fence_misses(rest, pen) { is_on_one_side(rest, pen) }
  } by {
    // The piece touches only the core. So with the piece moved to the core's side, the fence
    // misses the whole.
    prove fence_misses(core, pen)
    moved = if pen.has(hub) { pen.union(around) } else { pen.difference(around) }
    prove fence_misses(whole, moved)
  }
}

// A bubble is in one piece just when its cells are joined.
pub proof fn being_a_bubble(cells: Grid, id: Id, spots: Cells) {
  require every spot: Spot { spots.has(spot) == (cells.owner(spot) == id) }
  claim are_joined(spots) == pieces.is_one_piece(cells, id)
}

pub proof fn splitting(before: Grid, after: Grid, id: Id, new_id: Id, half: Cells) {
  require pieces.all_in_one_piece(before), not pieces.is_present(before, new_id)
  require is_half(before, id, half)
  require every spot: Spot {
    after.owner(spot) == if half.has(spot) { some(new_id) } else { before.owner(spot) }
  }

  claim pieces.all_in_one_piece(after)
  claim every other: Id {
    pieces.is_present(after, other) == (other == new_id or pieces.is_present(before, other))
  }

  prove every rest: Cells {
    if are_halves(before, id, half, rest) {
      pieces.is_one_piece(after, new_id)
        and pieces.is_one_piece(after, id)
        and pieces.is_present(after, new_id)
        and pieces.is_present(after, id)
    }
  } by {
    // Each half is joined, so each bubble is in one piece.
    being_a_bubble(after, new_id, half)
    being_a_bubble(after, id, rest)
  }

  prove every other: Id { pieces.is_one_piece(after, other) } by {
    if other != id and other != new_id { pieces.keeping_its_cells(before, after, other) }
  }
}

proof fn adding_up(whole: Cells, first: Cells, second: Cells) {
  require every spot: Spot {
    Int(first.has(spot)) + Int(second.has(spot)) == Int(whole.has(spot))
  }

  claim first.size + second.size == whole.size

  spec both = first.keys() + second.keys()
  pigeonhole(both, spot => spot, whole.keys())
  pigeonhole(whole.keys(), spot => spot, both)
}

proof fn being_the_same(first: Cells, second: Cells) {
  require every spot: Spot { first.has(spot) == second.has(spot) }
  claim first.size == second.size and are_joined(first) == are_joined(second)
}
